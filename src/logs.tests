import ./problems { Problem }

// Reads a log in which a line that's just # stands for the heading.
fn read_lines(lines: [Str]) -> StripLog {
  heading = "Depth|Rock|Fractures|Missing|Description"
  read(lines.map(line => Text(if line == "#" { heading } else { line })).join("\n"))
}

fn spans(log: StripLog) -> List<(Int, Int, Material)> {
  log.intervals.map(interval => (Int(interval.top), Int(interval.bottom), interval.material))
}

test "a layer carries on over a change of scale" {
  log = read_lines([
    "#",
    "2.0  |SST |         |       |",
    "2.5  |SHL |         |       |",
    "Scale: 20 mm per row",
    "#",
    "     |SHL |         |       |",
    "3.02 |SHL |         |   X   |",
  ])

  expect spans(log)
    == [(2000, 2500, :rock("SST")), (2500, 3020, :rock("SHL")), (3020, 3040, :missing)]
}

test "blank rows and skipped depth are gaps, but only between drawn rows" {
  log = read_lines([
    "#",
    "0    |    |         |       |",
    "1    |SST |         |       |",
    "     |    |         |       |",
    "     |SST |         |       |",
    "#",
    "7    |SST |         |       |",
    "8    |    |         |       |",
    "#",
    "     |    |         |       |",
  ])

  expect spans(log) == [
    (1000, 2000, :rock("SST")),
    (2000, 3000, :not_logged),
    (3000, 4000, :rock("SST")),
    (4000, 7000, :not_logged),
    (7000, 8000, :rock("SST")),
  ]
}

test "pages that overlap are refused" {
  page =
    "Scale: 1 m per row\nDepth|Rock|Fractures|Missing|Description\n4    |SST |         |       |\n"
  expect read(page + page) fails Problem {
    line: 6,
    message: "this row starts at 4.000 m, but the log has already reached 5.000 m",
  }
}

test "a page doesn't borrow the scale of the one before" {
  expect read_lines([
    "Scale: 1 m per row",
    "#",
    "0    |SST |         |       |",
    "#",
    "1    |SST |         |       |",
  ]) fails Problem { line: 5, .. }
}

test "rock above the top of the hole is refused" {
  expect read_lines([
    "#",
    "     |SST |         |       |",
    "0    |SST |         |       |",
    "1    |SST |         |       |",
  ]) fails Problem { line: 2, .. }
}

test "a log with no core is refused" {
  expect read_lines([each("", "A title", "#")]) fails Problem { line: 1, .. }
}

test "the key names rocks throughout the log, and joins patterns that share a name" {
  log = read_lines([
    "Key: Limestone = _|__",
    "#",
    "0    |_|__|         |       |",
    "1    |__|_|         |       |",
    "     |SST |         |       |",
    "Key: Limestone = __|_",
  ])

  expect spans(log) == [(0, 2000, :rock("Limestone")), (2000, 3000, :rock("SST"))]
}

fn described(log: StripLog) -> List<(Int, Text, Bool)> {
  log.links.map(link => (Int(link.interval), link.description.text, link.is_doubtful))
}

test "descriptions spill over a page's end, and below the end of the hole" {
  log = read_lines([
    "#",
    "0    |SST |         |       | * Pale,",
    "     |SHL |         |       |   fine",
    "2    |    |         |       |",
    "#",
    "2    |COA |         |       |   sand",
    "3    |    |         |       | * Dark",
    "#",
    "     |    |         |       |   mud",
    "     |    |         |       | * Bright",
  ])

  expect described(log)
    == [(0, "Pale, fine sand", false), (1, "Dark mud", false), (2, "Bright", false)]
}

test "a description beside blank rows belongs to their gap" {
  log = read_lines([
    "#",
    "0    |SST |         |       |",
    "1    |    |         |       | Not cored",
    "     |SST |         |       |",
  ])

  expect described(log) == [(1, "Not cored", false)]
}

test "text that may be left from a lost page is in doubt" {
  log = read_lines([
    "#",
    "0    |SST |         |       |",
    "1    |SST |         |       | * Pale,",
    "#",
    "8    |SHL |         |       |   and coarse",
    "9    |SHL |         |       |",
  ])

  expect described(log) == [(0, "Pale,", false), (2, "and coarse", true)]
}
