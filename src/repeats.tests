// Tests of --skip-repeats. model.tests also compares it with a slow model.
import server/scenarios { CommandResult, run_command }
import ./commands { expect_refusal, expect_report, with_tool, write_order }
import ./problems { Problem }
import ./samples { heading, spans }

test "a repeat is skipped only with the option, and its label counts if its page has no other"
    with scenarios {
  log = """
    Key: Sandstone = ::::
    Key: Shale = ----

    Scale: 100 mm per row
    Depth | Rock | Fractures | Missing | Description
    5.0   | ---- |           |         | * Dark gray.
          | :::: |           |         | * Pale yellow.
          | :::: |           |         |

    Scale: 100 mm per row
    Depth | Rock | Fractures | Missing | Description
    5.2   | :::: |           |         |
          | :::: |           |         |
          | :::: |     /     |         |
          | :::: |           |         |
    """
  report = """
    Layers and gaps
    Top (m)  Bottom (m)  Length (mm)  Material   Description
      5.000       5.100          100  Shale      Dark gray.
      5.100       5.600          500  Sandstone  Pale yellow.

    Fractures
    Top (m)  Bottom (m)  Length (mm)
      5.400       5.500          100

    1 specimen of 250 mm
    No.  Top (m)  Bottom (m)  Rock
      1    5.100       5.350  Sandstone

    """
  expect_report(log, report, [], "--skip-repeats --length 250")
  expect_refusal(
    log,
    "--length 250",
    "line 12: this row starts at 5.200 m, but the log has already reached 5.300 m",
  )
}

test "a repeat's text and fracture are listed once" with scenarios {
  log = """
    Key: Sandstone = ::::
    Key: Shale = ----

    Depth | Rock | Fractures | Missing | Description
    8.0   | :::: |           |         | * Fine, with mica
          | :::: |           |         |   on the bedding
    8.2   | :::: |     /     |         |   planes, and

    Depth | Rock | Fractures | Missing | Description
    8.2   | :::: |     /     |         |   planes, and
          | :::: |           |         |   some pyrite.
          | :::: |           |         |
          | :::: |           |         |
    8.6   | ---- |           |         | * Laminated.
    """
  report = """
    Layers and gaps
    Top (m)  Bottom (m)  Length (mm)  Material   Description
      8.000       8.600          600  Sandstone  Fine, with mica on the bedding planes, and some pyrite.
      8.600       8.700          100  Shale      Laminated.

    Fractures
    Top (m)  Bottom (m)  Length (mm)
      8.200       8.300          100

    3 specimens of 140 mm, allowing 3 mm for each saw cut
    No.  Top (m)  Bottom (m)  Rock
      1    8.000       8.140  Sandstone
      2    8.300       8.440  Sandstone
      3    8.443       8.583  Sandstone

    """
  expect_report(log, report, [], "--skip-repeats --length 140 --kerf 3")
}

test "a description with no star runs on past a repeat, which is still a line of the file"
    with scenarios {
  log = """
    Key: Sandstone = ::::
    Key: Shale = ----

    Scale: 100 mm per row
    Depth | Rock | Fractures | Missing | Description
    2.0   | :::: |           |         | Coarse, with
          | :::: |           |         | pebbles near

    Scale: 100 mm per row
    Depth | Rock | Fractures | Missing | Description
    2.1   | :::: |           |         |
          | :::: |           |         | the base.
          | :::: |           |         |
          | :::: |           |         |

    Scale: 100 mm per row
    Depth | Rock | Fractures | Missing | Description
    3.0   | ---- |           |         | and fissile.
          | ---- |           |         |
    """
  report = """
    Layers and gaps
    Top (m)  Bottom (m)  Length (mm)  Material      Description
      2.000       2.500          500  Sandstone     Coarse, with pebbles near the base.
      2.500       3.000          500  (not logged)
      3.000       3.200          200  Shale         (?) and fissile.

    No fractures

    """
  expect_report(log, report, [18], "--skip-repeats")
}

test "an order is cut from a log where only some pages begin with a repeat" with scenarios {
  log = """
    Key: Sandstone = ::::
    Key: Shale = ----

    Scale: 100 mm per row
    Depth | Rock | Fractures | Missing | Description
    10.0  | :::: |           |         | * Red.
          | :::: |           |         |
          |      |           |   XXX   | * Washed out.

    Scale: 100 mm per row
    Depth | Rock | Fractures | Missing | Description
    10.2  |      |           |   XXX   | * Washed out.
          | ---- |           |         | * Green.

    Scale: 50 mm per row
    Depth | Rock | Fractures | Missing | Description
    10.4  | ---- |           |         |
          | ---- |           |         |

    Scale: 50 mm per row
    Depth | Rock | Fractures | Missing | Description
    10.45 | ---- |           |         |
          | ---- |           |         |
          | ---- |           |         |
    """
  report = """
    Layers and gaps
    Top (m)  Bottom (m)  Length (mm)  Material        Description
     10.000      10.200          200  Sandstone       Red.
     10.200      10.300          100  (missing core)  Washed out.
     10.300      10.600          300  Shale           Green.

    No fractures

    Order
    Test  Rock   Length (mm)  Wanted  Found
    UCS   Shale          140       2      2
    Disc  (any)           27       2      2

    4 specimens, allowing 3 mm for each saw cut
    Label   Top (m)  Bottom (m)  Length (mm)  Rock
    Disc-1   10.000      10.027           27  Sandstone
    Disc-2   10.030      10.057           27  Sandstone
    UCS-1    10.300      10.440          140  Shale
    UCS-2    10.443      10.583          140  Shale

    """
  expect_report(log, report, [], "--skip-repeats --kerf 3", "UCS,140,2,Shale,,\nDisc,27,2,,,\n")
}

table Drawn   | strips: Str {
  sand        | "SST |         |       "
  shale       | "SHL |         |       "
  broken_sand | "SST |    /    |       "
  lost        | "    |         |   X   "
  blank       | "    |         |       "
}

table Written | text: Str {
  nothing     | ""
  words       | "Row"
  star        | "* Row"
}

// How a page begins: with none of the last row before it, or with that row's drawing and more.
type Opening = no_repeat | drawing | drawing_and_text | whole_row
type Body = List<(Drawn, Written)> where it.size <= 3
type Inked = Drawn where it is not :blank
data Leaf { opening: Opening, body: Body, foot: (Inked, Written) }

// Prints pages that follow straight on, with three rows to `millimeters`, each labeled on its first
// row to the nearest millimeter. A page has a title if it has no repeat, so no other line moves.
fn print_leaves(leaves: [Leaf], millimeters: Int, has_repeats: Bool) -> Text {
  var text = "", number = 0, last_strips = "", last_text = ""
  for leaf in leaves {
    top = "Scale: {millimeters} mm per 3 rows\n{heading}\n"
    if has_repeats and number > 0 and leaf.opening is not :no_repeat {
      is_labeled = leaf.opening is :whole_row
      label = if is_labeled { meters(((number - 1) * millimeters + 1) / 3) } else { "     " }
      text.add(
        "\n{top}{label}|{last_strips}|{if leaf.opening is :drawing { "" } else { last_text }}\n"
      )
    } else {
      text.add("\nA title\n{top}")
    }

    foot: (Drawn, Written) = (leaf.foot.0, leaf.foot.1)
    for row, (drawn, written) in leaf.body + [foot] {
      label = if row == 0 { meters((number * millimeters + 1) / 3) } else { "     " }
      last_strips = drawn.strips
      last_text = if written is :nothing { "" } else { "{written.text} {number}" }
      text.add("{label}|{last_strips}|{last_text}\n")
      number += 1
    }
  }

  text
}

test "copying a page's last row to the top of the next changes nothing" (
  first: Leaf,
  rest: List<Leaf>,
) {
  leaves = [first] + rest.first_items(5)
  for millimeters in [3, 10, 300, 1000] {
    plain = read(print_leaves(leaves, millimeters, has_repeats: false))
    for repeats in [Repeats.skip_for_listing, :skip_for_cutting] {
      log = read(print_leaves(leaves, millimeters, has_repeats: true), repeats)
      expect log.core.rows == plain.core.rows and log.links == plain.links
    }
  }
}

test "a repeat's label may be rounded, even if it's the page's only one" with scenarios {
  log = """
    Key: Sandstone = ::::
    Key: Shale = ----

    Scale: 1 m per 3 rows
    Depth | Rock | Fractures | Missing | Description
    0.000 | :::: |           |         |
          | :::: |           |         |
          | :::: |           |         |

    Scale: 1 m per 3 rows
    Depth | Rock | Fractures | Missing | Description
    0.667 | :::: |           |         |
          | :::: |           |         |
          | ---- |           |         |
    """
  report = """
    Layers and gaps
    Top (m)  Bottom (m)  Length (mm)  Material   Description
      0.000       1.333         1333  Sandstone
      1.333       1.667          334  Shale

    No fractures

    3 specimens of 400 mm
    No.  Top (m)  Bottom (m)  Rock
      1    0.000       0.400  Sandstone
      2    0.400       0.800  Sandstone
      3    0.800       1.200  Sandstone

    """
  expect_report(log, report, [], "--skip-repeats --length 400")
}

test "a repeat's rounded label costs no specimen" with scenarios {
  log = """
    Scale: 1 m per 3 rows
    Depth | Rock | Fractures | Missing | Description
    0.000 | SST  |           |         |
          | SST  |           |         |
    0.667 | SST  |           |         |

    Scale: 1 m per 3 rows
    Depth | Rock | Fractures | Missing | Description
    0.667 | SST  |           |         |
    1.000 | SHL  |           |         |
          | SHL  |           |         |
          | SHL  |           |         |
          | LST  |           |         |
          | LST  |           |         |
          | LST  |           |         |
    """
  report = """
    Layers and gaps
    Top (m)  Bottom (m)  Length (mm)  Material  Description
      0.000       1.000         1000  SST
      1.000       2.000         1000  SHL
      2.000       3.000         1000  LST

    No fractures

    3 specimens of 1000 mm
    No.  Top (m)  Bottom (m)  Rock
      1    0.000       1.000  SST
      2    1.000       2.000  SHL
      3    2.000       3.000  LST

    """
  expect_report(log, report, [], "--skip-repeats --length 1000")
}

// Line 7 repeats line 3, and is followed by rows with these labels.
fn log_with_labels(scale: Str, labels: [Str]) -> Text {
  rows = labels.map(label => "{label.pad_end(5)}|SST |         |       |\n")
  "Scale: 1 m per 3 rows\n{heading}\n1.000|SST |         |       |\n\n{scale}\n{heading}\n{rows.join("")}"
}

test "a repeat's label has to be its row's depth, even where the page doesn't need it"
    with scenarios {
  label = each("0.999", "1.001", "1.333", "7.000")
  expect_refusal(
    log_with_labels(each("Scale: 1 m per 3 rows", ""), [label, "1.333", "", "", "2.333"]),
    "--skip-repeats",
    "line 7: this row repeats line 3, but is labeled {label} m, which isn't that row's depth",
  )
}

test "with no Scale line, a repeat's label counts only if the page has just one other"
    with scenarios {
  with_tool(() => {
    needed = run_command("--skip-repeats", input: log_with_labels("", ["1.000", "", "", "2.000"]))
    expect needed.stdout.contains("1.000       2.333         1333  SST\n")

    // By the other two alone, the copy is 3 mm out of line, and so is the rest of the page.
    labels: List<Str> = ["1.000", "", "", "", "", "", "", "", "", "4.000", "4.333"]
    spare = run_command("--skip-repeats", input: log_with_labels("", labels))
    expect spare == run_command("", input: log_with_labels("", labels[1..]))
    expect spare.stdout.contains("1.333       1.336            3  (not logged)\n")
  })
}

test "two rows that are drawn again are still refused" with scenarios {
  log = """
    Key: Sandstone = ::::
    Key: Shale = ----

    Scale: 100 mm per row
    Depth | Rock | Fractures | Missing | Description
    5.0   | :::: |           |         |
          | :::: |           |         |
          | :::: |           |         |

    Scale: 100 mm per row
    Depth | Rock | Fractures | Missing | Description
    5.1   | :::: |           |         |
          | :::: |           |         |
          | :::: |           |         |
    """
  expect_refusal(
    log,
    "--skip-repeats",
    "line 12: this row starts at 5.100 m, but the log has already reached 5.300 m",
  )
}

test "a first row that's half as tall isn't a repeat" with scenarios {
  log = """
    Key: Sandstone = ::::
    Key: Shale = ----

    Scale: 100 mm per row
    Depth | Rock | Fractures | Missing | Description
    5.0   | :::: |           |         |
          | :::: |           |         |
          | :::: |           |         |

    Scale: 50 mm per row
    Depth | Rock | Fractures | Missing | Description
    5.2   | :::: |           |         |
          | :::: |           |         |
          | :::: |           |         |
    """
  expect_refusal(
    log,
    "--skip-repeats",
    "line 12: this row starts at 5.200 m, but the log has already reached 5.300 m",
  )
}

test "a repeat of the hole's first row is skipped, even if rounding puts it above 0 m" {
  page = "Scale: 1 m per 3 rows\n{heading}\n"
  text = "{page}0    |SST |         |       |\n{page}     |SST |         |       |\n0.333|SHL |         |       |"
  expect spans(read(text, :skip_for_cutting)) == [(0, 333, :rock("SST")), (333, 666, :rock("SHL"))]
}

test "only one row of a page is a repeat, and a label on it has to fit the scale" {
  page = "Scale: 1 m per row\n{heading}\n4    |SST |         |       |\n"
  expect spans(read(page.repeat(3), :skip_for_cutting)) == [(4000, 5000, :rock("SST"))]
  expect read("{page}{page}4    |SST |         |       |", :skip_for_cutting) fails Problem {
    line: 7,
    ..,
  }
}

// Line 9 repeats line 5, and each has the given strips.
fn log_with_repeat(original: Str, repeat: Str) -> Text {
  """
    Key: SST = ::::
    Scale: 100 mm per row
    {heading}
    1.0  |SST |         |       |
         |{original}

    Scale: 100 mm per row
    {heading}
    1.1  |{repeat}
         |SST |         |       |
    """
}

const sound_row = "SST |         |       |* Pale sand"

test "a repeat is refused if skipping it would lose a fracture or some text" with scenarios {
  (repeat, added) = each(
    ("SST |    /    |       |", "a fracture that isn't marked there"),
    ("SST |         |       |  with mica", "text that isn't there"),
    ("SST |         |       |* Pale sand, wet", "text that isn't there"),
  )

  expect_refusal(
    log_with_repeat(sound_row, repeat),
    "--skip-repeats {each("", "--length 300")}",
    "line 9: this row repeats line 5, but shows {added}",
  )
}

test "a repeat is refused if it adds a star that would begin a description" with scenarios {
  log = log_with_repeat("SST |         |       |", "SST |         |       |*")
  expect_refusal(
    log,
    "--skip-repeats",
    "line 9: this row repeats line 5, but shows text that isn't there",
  )
}

test "rock that a repeat disputes is listed as it was first drawn, but never cut" with scenarios {
  (repeat, added) = each(
    ("SST |         |   X   |", "missing core that isn't marked there"),
    ("SHL |         |       |", "another rock"),
  )

  log = log_with_repeat(sound_row, repeat)
  cutting = each("--length 300", "--order order.csv")
  with_tool(() => {
    listing = run_command("--skip-repeats", input: log)
    expect listing == run_command("--skip-repeats", input: log_with_repeat(sound_row, sound_row))
    expect listing.exit_code == 0

    write_order("UCS,300,1,,,\n")
    expect run_command("--skip-repeats {cutting}", input: log) == CommandResult {
      exit_code: 1,
      stderr: "striplog: line 9: this row repeats line 5, but shows {added}\n",
    }
  })
}

test "a repeat may differ in any way that's safe to lose" with scenarios {
  (original, repeat) = each(
    (sound_row, "::::|         |       |"),
    (sound_row, "SST |         |       |Pale   sand"),
    ("SST |    /    |       |", "SST |         |       |"),
    ("SST |    /    |       |", "SHL |         |   X   |"),
    ("    |         |   X   |", "SST |    /    |       |"),
  )

  arguments = "--skip-repeats --length 100"
  with_tool(() => {
    result = run_command(arguments, input: log_with_repeat(original, repeat))
    expect result == run_command(arguments, input: log_with_repeat(original, original))
    expect result is CommandResult { exit_code: 0, stderr: "", .. }
  })
}

// Line 8 is the first of `rows`, and repeats line 4.
fn log_ending_with(rows: [Str]) -> Text {
  """
    Scale: 100 mm per row
    Depth | Rock | Fractures | Missing | Description
    1.0   | SST  |           |         |
          | SST  |           |         |

    Scale: 100 mm per row
    Depth | Rock | Fractures | Missing | Description
    {rows.join("\n")}
    """
}

test "a page that's all of another rock is listed from below its repeat, but not cut"
    with scenarios {
  log = log_ending_with([
    "1.1   | SHL  |           |         |",
    "      | SHL  |           |         |",
  ])
  report = """
    Layers and gaps
    Top (m)  Bottom (m)  Length (mm)  Material  Description
      1.000       1.200          200  SST
      1.200       1.300          100  SHL

    No fractures

    """
  expect_report(log, report, [], "--skip-repeats")
  expect_refusal(
    log,
    "--skip-repeats --length 200",
    "line 8: this row repeats line 4, but shows another rock",
  )
}

test "a repeat with a new fracture, or a label that's 1 mm out, is refused in a mere listing"
    with scenarios {
  (repeat, next_label, fault) = each(
    ("1.1   | SST  | /         |         |", "   ", "shows a fracture that isn't marked there"),
    (
      "1.101 | SST  |           |         |",
      "1.2",
      "is labeled 1.101 m, which isn't that row's depth",
    ),
  )

  log = log_ending_with([repeat, "{next_label}   | SST  |           |         |"])
  expect_refusal(log, "--skip-repeats", "line 8: this row repeats line 4, but {fault}")
}
