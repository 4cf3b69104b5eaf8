// Tests of descriptions around skipped depth, where a page may have been lost.
import server/scenarios
import ./commands { expect_report }
import ./samples { described, read_lines }
import ./strips { Bed, Few, strips_of }

test "text that may be left from a lost page is in doubt" {
  log = read_lines([
    "#",
    "0    |SST |         |       |",
    "1    |SST |         |       | * Pale,",
    "#",
    "8    |SHL |         |       |   and coarse",
    "9    |SHL |         |       |",
  ])

  expect described(log) == [(0, "Pale,", false), (2, "and coarse", true)]
}

test "text is split at skipped depth, even if blank rows account for that depth" {
  log = read_lines([
    "#",
    "0    |SST |         |       | * Pale,",
    "1    |    |         |       |",
    "#",
    "2    |SHL |         |       |   and coarse",
    "3    |SHL |         |       |",
  ])

  expect described(log) == [(0, "Pale,", false), (2, "and coarse", true)]
}

test "a note on skipped depth that goes to the layer above is in doubt, wherever the page ends" {
  var lines: List<Str> = [
    "#",
    "0    |SST |         |       | * Pale",
    "1    |SST |         |       |",
    "2    |    |         |       | * Not cored",
    "3    |    |         |       |",
    "4    |SHL |         |       |",
    "5    |SHL |         |       | * Dark",
  ]

  expect described(read_lines(lines))
    == [(0, "Pale", false), (1, "Not cored", false), (2, "Dark", false)]
  page_starts: List<Int> = each([3], [5], [5, 3])
  for at in page_starts { lines.insert(at, "#") }
  expect described(read_lines(lines))
    == [(0, "Pale", false), (0, "Not cored", true), (2, "Dark", false)]
}

test "a description that may be about a lost page's layer is in doubt" {
  log = read_lines([
    "#",
    "0    |SST |         |       | * Pale,",
    "1    |COA |         |       |   fine",
    "#",
    "8    |LST |         |       | * Dark shale",
    "9    |LST |         |       | * Gray",
  ])

  expect described(log) == [(0, "Pale, fine", false), (1, "Dark shale", true), (3, "Gray", false)]
}

test "a note that's pushed below a page's drawing, above skipped depth, is in doubt"
    with scenarios {
  log = """
    Depth | Rock | Fractures | Missing | Description
    1.0   | SST  |           |         | * Pale sandstone.
    1.1   | SST  |           |         |
          |      |           |         | * Not cored.

    Depth | Rock | Fractures | Missing | Description
    1.5   | SHL  |           |         |
    1.6   | SHL  |           |         | * Dark shale.
    """
  report = """
    Layers and gaps
    Top (m)  Bottom (m)  Length (mm)  Material      Description
      1.000       1.200          200  SST           Pale sandstone.
                                                    (?) Not cored.
      1.200       1.500          300  (not logged)
      1.500       1.700          200  SHL           Dark shale.

    No fractures

    """
  expect_report(log, report, [4])
}

test "a description that may be from a lost page is in doubt, if its run has one to spare"
    with scenarios {
  log = """
    Depth | Rock | Fractures | Missing | Description
    1.0   | SST  |           |         | * Pale sandstone.
    1.1   | SST  |           |         |
          | SST  |           |         |

    Depth | Rock | Fractures | Missing | Description
    1.6   | SHL  |           |         | * Bright coal.
    1.7   | SHL  |           |         | * Dark shale.
          | SHL  |           |         |
    """
  report = """
    Layers and gaps
    Top (m)  Bottom (m)  Length (mm)  Material      Description
      1.000       1.300          300  SST           Pale sandstone.
      1.300       1.600          300  (not logged)
      1.600       1.900          300  SHL           (?) Bright coal.
                                                    (?) Dark shale.

    No fractures

    """
  expect_report(log, report, [7, 8])
}

test "a run after skipped depth is unmarked with none to spare, or from below the second drawn row"
    with scenarios {
  log = """
    Depth | Rock | Fractures | Missing | Description
    1.0   | SST  |           |         | * Pale sandstone.
    1.1   | SST  |           |         |
          | SST  |           |         |

    Depth | Rock | Fractures | Missing | Description
    1.6   | SHL  |           |         | * Dark shale.
    1.7   | COAL |           |         | * Bright coal.
          | COAL |           |         |
          | COAL |           |         |

    Depth | Rock | Fractures | Missing | Description
    3.0   | LST  |           |         |
    3.1   | LST  |           |         |
          | LST  |           |         | * Gray limestone.
          | LST  |           |         | * Calcite vein.
          | LST  |           |         |
          | LST  |           |         |

    Depth | Rock | Fractures | Missing | Description
    5.0   | MDST |           |         |
    5.1   | MDST |           |         | * Soft clay.
          | MDST |           |         | * Red mudstone.
    """
  report = """
    Layers and gaps
    Top (m)  Bottom (m)  Length (mm)  Material      Description
      1.000       1.300          300  SST           Pale sandstone.
      1.300       1.600          300  (not logged)
      1.600       1.700          100  SHL           Dark shale.
      1.700       2.000          300  COAL          Bright coal.
      2.000       3.000         1000  (not logged)
      3.000       3.600          600  LST           Gray limestone.
                                                    Calcite vein.
      3.600       5.000         1400  (not logged)
      5.000       5.300          300  MDST          (?) Soft clay.
                                                    (?) Red mudstone.

    No fractures

    """
  expect_report(log, report, [22, 23])
}

// Returns the marks of a page that follows skipped depth, with room above it.
fn marks_after_skip(rows: [Str]) -> List<Bool> {
  above: List<Str> = [
    "#",
    "0    |SST |         |       |",
    "1    |SST |         |       |",
    "Scale: 1 m per row",
    "#",
  ]

  read_lines(above + rows).links.map(link => link.is_doubtful)
}

test "below skipped depth, the marks go from a run's first description to its last spare" {
  (opening, is_marked) = each(("* Coal", true), ("coal", true), ("* @8 Shale", false))
  expect marks_after_skip([
    "8    |SHL |         |       | {opening}",
    "     |SHL |         |       | * Dark",
    "     |SHL |         |       | * Joint",
    "     |LST |         |       | * Gray",
  ]) == [is_marked, is_marked, is_marked, false]
}

test "a blank row doesn't count towards a page's second drawn row" {
  (second, is_marked) = each(("    |         |       ", true), ("    |         |   X   ", false))
  expect marks_after_skip([
    "8    |COA |         |       |",
    "     |{second}|",
    "     |SHL |         |       | * Coal",
    "     |SHL |         |       | * Dark",
  ]) == [is_marked, is_marked]
}

test "a run carries on through text that spills over skipped depth" {
  log = read_lines([
    "#",
    "0    |SST |    /    |       | * Pale",
    "1    |SHL |         |       | * Joint",
    "     |COA |         |       | * Dark",
    "#",
    "8    |LST |         |       |   shale",
    "9    |LST |         |       | * Bright coal",
    "     |LST |         |       | * Gray",
  ])

  expect described(log) == [
    (0, "Pale", false),
    (1, "Joint", true),
    (2, "Dark", true),
    (4, "shale", true),
    (4, "Bright coal", true),
    (4, "Gray", true),
  ]
}

type Layers = all_layers | above_the_lost_page

// Loses each middle page in turn, and expects each description on these layers to be right or
// marked.
fn expect_lost_pages_are_noticed(beds: [Bed], page_rows: Few, is_spaced: Bool, checked: Layers) {
  strips = strips_of(beds, is_spaced)

  // Only a page with drawn rows both above and below it can be missed.
  for lost_page in 1..(strips.drawing.size - 1) / page_rows {
    log = strips.read(page_rows, lost_page)
    for link in log.links.filter(link => not link.is_doubtful) {
      interval = log.intervals[link.interval]
      if checked is :all_layers or interval.top < lost_page * page_rows * 1000 {
        number = link.description.text.words().get(1) else panic("a description names its bed")
        expect interval.material == :rock("R{number}")
      }
    }
  }
}

test "no layer above a lost page takes another's description without a mark" (
  upper: Bed,
  rest: List<Bed>,
  page_rows: Few,
  is_spaced: Bool,
) {
  beds = [upper] + rest.first_items(6)
  expect_lost_pages_are_noticed(beds, page_rows, is_spaced, :above_the_lost_page)
}

// A spill can only be seen to reach a page's second row if the page has one.
type Several = Few where it >= 2

test "with no lost core, no layer below a lost page takes another's description without a mark" (
  beds: List<(Few, Few)>,
  page_rows: Several,
  is_spaced: Bool,
) {
  unbroken = beds.first_items(7).map(((thickness, description_lines)) => {
    Bed { thickness, description_lines, has_gap_below: false }
  })

  expect_lost_pages_are_noticed(unbroken, page_rows, is_spaced, :all_layers)
}

// Random logs would only sample these. There's room below the first bed's description.
test "whatever two beds spill from a lost page, no wrong link goes unmarked" {
  page_rows: Few = each(2, 3)
  is_spaced = each(false, true)
  thick = Bed { thickness: page_rows + 1, description_lines: 1, has_gap_below: false }
  for upper_lines in 1..=4 {
    for lower_lines in 1..=4 {
      for thickness in 1..=2 {
        upper = Bed { ..thick, thickness, description_lines: upper_lines }
        lower = Bed { ..thick, thickness: 1, description_lines: lower_lines }
        for top in [Bed { ..thick, thickness: page_rows }, thick] {
          beds = [top, upper, lower, thick, thick]
          expect_lost_pages_are_noticed(beds, page_rows, is_spaced, :all_layers)
        }
      }
    }
  }
}
