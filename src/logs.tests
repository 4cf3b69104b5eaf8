import server/scenarios
import ./commands { expect_report }
import ./problems { Problem }
import ./samples { heading, read_lines, spans }
import ./specimens

test "a layer carries on over a change of scale" {
  log = read_lines([
    "#",
    "2.0  |SST |         |       |",
    "2.5  |SHL |         |       |",
    "Scale: 20 mm per row",
    "#",
    "     |SHL |         |       |",
    "3.02 |SHL |         |   X   |",
  ])

  expect spans(log)
    == [(2000, 2500, :rock("SST")), (2500, 3020, :rock("SHL")), (3020, 3040, :missing)]
}

test "blank rows and skipped depth are gaps, but only between drawn rows" {
  log = read_lines([
    "#",
    "0    |    |         |       |",
    "1    |SST |         |       |",
    "     |    |         |       |",
    "     |SST |         |       |",
    "#",
    "7    |SST |         |       |",
    "8    |    |         |       |",
    "#",
    "     |    |         |       |",
  ])

  expect spans(log) == [
    (1000, 2000, :rock("SST")),
    (2000, 3000, :not_logged),
    (3000, 4000, :rock("SST")),
    (4000, 7000, :not_logged),
    (7000, 8000, :rock("SST")),
  ]
}

test "a blank row is a gap even if it covers no millimeter in full" {
  log = read_lines([
    "Scale: 4 mm per 3 rows",
    "#",
    "0    |SST |         |       |",
    "     |    |         |       |",
    "     |SST |         |       |",
  ])

  expect spans(log) == [(0, 1, :rock("SST")), (1, 2, :not_logged), (2, 4, :rock("SST"))]
  expect specimens.propose(log.core, 1, 0).map(specimen => specimen.top) == [0, 3]
}

test "pages that overlap are refused" {
  page = "Scale: 1 m per row\n{heading}\n4    |SST |         |       |\n"
  expect read(page + page) fails Problem {
    line: 6,
    message: "this row starts at 4.000 m, but the log has already reached 5.000 m",
  }
}

test "a page doesn't borrow the scale of the one before" {
  expect read_lines([
    "Scale: 1 m per row",
    "#",
    "0    |SST |         |       |",
    "#",
    "1    |SST |         |       |",
  ]) fails Problem { line: 5, .. }
}

test "rock above the top of the hole is refused" {
  expect read_lines([
    "#",
    "     |SST |         |       |",
    "0    |SST |         |       |",
    "1    |SST |         |       |",
  ]) fails Problem { line: 2, .. }
}

test "a row or a label that's too deep to count is refused" {
  scale = "Scale: {1 << 56} mm per row"
  rock = "1    |SST |         |       |"
  expect read_lines([scale, "#", rock]) fails Problem { line: 3, .. }
  expect read_lines([scale, "#", rock, "2    |    |         |       |"]) fails Problem {
    line: 4,
    ..,
  }
}

test "a page's first label is taken as exact, even if it was rounded" {
  rows = [
    "0.333|SST |         |       |",
    "0.667|SST |         |       |",
    "1.000|SHL |         |       |",
  ]
  page: List<Str> = ["Scale: 1 m per 3 rows", "#"]
  expect spans(read_lines(page + rows)) == [(333, 999, :rock("SST")), (999, 1333, :rock("SHL"))]
  expect read_lines(page + ["     |SST |         |       |"] + rows) fails Problem { line: 3, .. }
}

test "a rounded last label's error grows down the page, unless there's a Scale line" {
  var page: List<Str> = ["#", "0.000|SST |         |       |", "0.333|SST |         |       |"]
  page.grow_by(58, "     |SST |         |       |")
  page.push("     |SST |    /    |       |")
  expect intervals.fracture_zones(read_lines(page).core)[0].top == 19_980
  page.insert(0, "Scale: 1 m per 3 rows")
  expect intervals.fracture_zones(read_lines(page).core)[0].top == 20_000
}

test "a log with no core is refused" {
  expect read_lines([each("", "A title", "#")]) fails Problem { line: 1, .. }
}

test "the key names rocks throughout the log, and joins patterns that share a name" {
  log = read_lines([
    "Key: Limestone = _|__",
    "#",
    "0    |_|__|         |       |",
    "1    |__|_|         |       |",
    "     |SST |         |       |",
    "Key: Limestone = __|_",
  ])

  expect spans(log) == [(0, 2000, :rock("Limestone")), (2000, 3000, :rock("SST"))]
}

const example: [u8] = embed "../examples/bh7.txt"

test "a damaged log is read or refused, and never panics" (damage: List<(u16, u8)>, end: u16?) {
  marks = "0159.|*@ \n\u{c}-X:="
  var input = copy example
  for (position, mark) in damage.first_items(4) {
    input[Int(position) * 37 % input.size] = marks[Int(mark) % marks.size]
  }

  if end is some(size) { input.truncate(Int(size) * 37 % input.size) }
  for repeats in Repeats.all {
    _ = read(input.utf8_lossy(), repeats) catch _ { continue }
  }
}

test "a fracture at a scale of thirds rules out each millimeter that it touches" with scenarios {
  log = """
    Scale: 1 m per 3 rows
    Depth | Rock | Fractures | Missing | Description
    0.000 | SST  |           |         |
          | SST  | /         |         |
          | SST  |           |         |
    1.000 | SHL  |           | X       |
    """
  report = """
    Layers and gaps
    Top (m)  Bottom (m)  Length (mm)  Material        Description
      0.000       1.000         1000  SST
      1.000       1.333          333  (missing core)

    Fractures
    Top (m)  Bottom (m)  Length (mm)
      0.333       0.667          334

    2 specimens of 333 mm
    No.  Top (m)  Bottom (m)  Rock
      1    0.000       0.333  SST
      2    0.667       1.000  SST

    """
  expect_report(log, report, [], "--length 333")
}
