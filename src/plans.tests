import server/scenarios { run_command }
import ./commands { expect_order, order_heading, short_log, with_tool, write_order }
import ./depths { Length }
import ./sketches { sketch }

fn wanting(length: Length, count: Count? = none) -> Request {
  Request { line: 2, name: "A", length, count }
}

fn tops(core: Core, requests: [Request], kerf: Depth = 0) -> List<List<Int>> {
  cut_order(core, requests, kerf).map(found => found.map(specimen => Int(specimen.top)))
}

test "a request for all of any rock is cut as --length would be" {
  core = sketch("aaAabbxb a")
  length = each(1, 49, 100, 201)
  kerf = each(0, 3, 150)
  expect cut_order(core, [wanting(length)], kerf) == [specimens.propose(core, length, kerf)]
}

test "a request keeps to its rock and its depths, and may touch either limit" {
  expect tops(sketch("abab"), [Request { ..wanting(100), rock: "b" }]) == [[100, 300]]
  expect tops(sketch("aaaa"), [Request { ..wanting(50), from: 120, to: 223 }], 3) == [[120, 173]]
  expect tops(sketch("aaaa"), [Request { ..wanting(50), from: 120, to: 222 }], 3) == [[120]]
}

test "the shortest stretches are used first, and the shallower on a tie" {
  expect tops(sketch("aaaAaxb"), [wanting(30, 4), wanting(300, 1)]) == [[400, 430, 460, 600], [0]]
}

test "a stretch is measured within the request's depths" {
  expect tops(sketch("abbb"), [Request { ..wanting(50, 1), to: 199 }]) == [[100]]
}

test "a stretch is measured in full, even if its first specimen starts lower" {
  expect tops(sketch("ab"), [wanting(45, 1)], 10) == [[0]]
}

test "a specimen stays where it was laid out, and one that's dropped uses no rock" {
  expect tops(sketch("aab"), [wanting(95, 1), wanting(195)], 5) == [[200], [0]]
  expect tops(sketch("aab"), [wanting(64, 1), wanting(200)], 4) == [[204], [0]]
}

test "a saw's width is left on both sides of a specimen, even across other rock or a gap" {
  middle = Request { ..wanting(100, 1), rock: "b" }
  expect tops(sketch("abc"), [middle, wanting(98), wanting(97)], 3) == [[100], [], [0, 203]]
  expect tops(sketch("acbxa"), [middle, wanting(51), wanting(50)], 150) == [[200], [], [0, 450]]
}

test "a few specimens are chosen from trillions without listing the rest" {
  expect tops(sketch("aab", 1_000_000_000_000), [wanting(1, 2)])
    == [[2_000_000_000_000, 2_000_000_000_001]]
}

test "the largest numbers don't overflow" {
  requests = [wanting(1 << 56), wanting(1, Int.max_value()), wanting(1)]
  expect tops(sketch("ab", 1 << 55), requests, 1 << 56) == [[], [0], []]
}

test "a request is short below its count, or with none for all" {
  expect is_short(wanting(1, 3), 2) and not is_short(wanting(1, 3), 3)
  expect is_short(wanting(1), 0) and not is_short(wanting(1), 1)
}

test "an order saves long pieces for later requests" with scenarios {
  log = """
    Scale: 100 mm per row
    Depth | Rock | Fractures | Missing | Description
    1.0   | SST  |           |         |
          | SST  |           |         |
          | SST  |           |         |
          | SST  |     /     |         |
          | SST  |           |         |
          |      |           |    X    |
          | SHL  |           |         |
    """
  tables = """
    Order
    Test  Rock   Length (mm)  Wanted  Found
    Disc  (any)           30       4      4
    UCS   (any)          300       1      1

    5 specimens
    Label   Top (m)  Bottom (m)  Length (mm)  Rock
    UCS-1     1.000       1.300          300  SST
    Disc-1    1.400       1.430           30  SST
    Disc-2    1.430       1.460           30  SST
    Disc-3    1.460       1.490           30  SST
    Disc-4    1.600       1.630           30  SHL
    """
  order = "{order_heading}Disc,30,4,,,\nUCS,300,1,,,\n"
  expect_order(log, order, 0, tables)
}

test "a request is cut on both sides of an earlier one's specimen" with scenarios {
  log = """
    Scale: 100 mm per row
    Depth | Rock | Fractures | Missing | Description
    2.0   | SST  |           |         |
          | SST  |           |         |
          | SST  |           |         |
          | SST  |           |         |
          | SST  |           |         |
          | SST  |           |         |
    """
  tables = """
    Order
    Test  Rock   Length (mm)  Wanted  Found
    UCS   SST            140       1      1
    Disc  (any)           97     all      4

    5 specimens, allowing 3 mm for each saw cut
    Label   Top (m)  Bottom (m)  Length (mm)  Rock
    Disc-1    2.000       2.097           97  SST
    Disc-2    2.100       2.197           97  SST
    UCS-1     2.200       2.340          140  SST
    Disc-3    2.343       2.440           97  SST
    Disc-4    2.443       2.540           97  SST
    """
  order = "{order_heading}UCS,140,1,SST,2.2,2.34\nDisc,97,all,,,2.54\n"
  expect_order(log, order, 3, tables)
}

test "a short request keeps what it found, and later ones are still served" with scenarios {
  log = """
    Scale: 100 mm per row
    Depth | Rock | Fractures | Missing | Description
    1.0   | SST  |           |         |
          | SHL  |           |         |
          | LST  |           |         |
          | LST  |           |         |
    """
  tables = """
    Order
    Test   Rock   Length (mm)  Wanted  Found
    Shear  SHL            100       1      1
    UCS    (any)          100       3      1
    Disc   SST             97       1      1

    3 specimens, allowing 3 mm for each saw cut
    Label    Top (m)  Bottom (m)  Length (mm)  Rock
    Disc-1     1.000       1.097           97  SST
    Shear-1    1.100       1.200          100  SHL
    UCS-1      1.203       1.303          100  LST
    """
  order = "{order_heading}Shear,100,1,SHL,,\nUCS,100,3,,,\nDisc,97,1,SST,,\n"
  expect_order(log, order, 3, tables, ["line 3: found 1 specimen of the 3 wanted"])
}

test "requests that share a name are numbered together, down the hole" with scenarios {
  log = """
    Key: Sandstone, fine = ::
    Key: Shale = --
    Scale: 100 mm per row
    Depth | Rock | Fractures | Missing | Description
    5.0   | ::   |           |         |
          | ::   |           |         |
          | --   |           |         |
          | --   |           |         |
          | --   |           |         |
    """
  tables = """
    Order
    Test        Rock             Length (mm)  Wanted  Found
    UCS         Shale                    120       1      1
    UCS         Sandstone, fine          100       2      2
    Point load  (any)                     60     all      1

    4 specimens
    Label         Top (m)  Bottom (m)  Length (mm)  Rock
    UCS-1           5.000       5.100          100  Sandstone, fine
    UCS-2           5.100       5.200          100  Sandstone, fine
    UCS-3           5.200       5.320          120  Shale
    Point load-1    5.400       5.460           60  Shale
    """
  order = "\u{feff}Test,Length,Count,Rock,From,To\r\nUCS, 120 ,1,Shale,,\r\n,,,,,\r\n\r\nUCS,100,2,\"Sandstone, fine\",,\r\nPoint load,60,all,,5.4,\r\n"
  expect_order(log, order, 0, tables)
}

test "Test names that differ only by a no-break space are numbered separately" with scenarios {
  tables = """
    Order
    Test        Rock   Length (mm)  Wanted  Found
    Point load  (any)          100       1      1
    Point\u{a0}load  (any)          100       1      1

    2 specimens
    Label         Top (m)  Bottom (m)  Length (mm)  Rock
    Point\u{a0}load-1    1.000       1.100          100  SST
    Point load-1    1.400       1.500          100  SHL
    """
  order = "{order_heading}Point load,100,1,,,\nPoint\u{a0}load,100,1,,,\n"
  expect_order(short_log, order, 0, tables)
}

test "an order may find nothing" with scenarios {
  log = """
    Scale: 100 mm per row
    Depth | Rock | Fractures | Missing | Description
    1.0   | SST  |           |         |
          | SST  |     /     |         |
          |      |           |    X    |
          | SST  |           |         |
    """
  tables = """
    Order
    Test      Rock   Length (mm)  Wanted  Found
    UCS       sst             50       2      0
    Triaxial  (any)          101     all      0

    No specimens
    """
  order = "{order_heading}UCS,50,2,sst,,\nTriaxial,101,all,,,\n"
  expect_order(log, order, 3, tables, [
    "line 2: found 0 specimens of the 2 wanted, as the log has no such rock: sst",
    "line 3: found 0 specimens",
  ])
}

test "the log has a rock if it's listed, even if it's all fractured" with scenarios {
  log = """
    Key: Coal = ##
    Key: Shale = --
    Depth | Rock | Fractures | Missing | Description
    1.0   | --   |     /     |         |
    1.1   | LST  |           |    X    |
    """
  rock = each("Shale", "--", "Coal", "LST", "(missing core)")
  with_tool(() => {
    write_order("UCS,1,all,{rock},,\n")
    result = run_command("--order order.csv", input: log)
    expect result.stderr.contains("line 2: found 0 specimens")
    expect result.stderr.contains("no such rock") == (rock != "Shale")
  })
}
