import ./problems { Problem }

// The rows are 100 mm apart, from the top of the hole.
fn cells(texts: [Str]) -> List<Cell> {
  List.filled_by(texts.size, i => Cell { line: i + 1, text: texts[i], depth: i * 100 })
}

// Each description's text and depth, what places it, and whether it's pushed down.
fn summary(strip: [Cell]) -> List<(Text, Depth, PlacedBy, Bool)> {
  gather(strip, 0).map(found => (found.text, found.depth, found.placed_by, found.is_pushed_down))
}

test "a description runs on until a star or an empty row" {
  expect summary(cells(["* Shale,", "gray", "*", "Coal", "", "Clay", "", "", "Sand"])) == [
    ("Shale, gray", 0, :position, false),
    ("Coal", 200, :position, true),
    ("Clay", 500, :position, true),
    ("Sand", 800, :position, false),
  ]
}

test "a description can state its depth" {
  expect summary(cells(["* @1.25 Shale, dipping", "@ 45 degrees"]))
    == [("Shale, dipping @ 45 degrees", 0, :stated(1250), false)]
  expect summary(cells(["", "* @deep Shale"])) fails Problem { line: 2, .. }
}

test "only a space ends a stated depth, and the text after it is left as it's written" {
  expect summary(cells(["* @1.25\u{a0}Dark\u{a0}sh\u{200b}ale"]))
    == [("Dark\u{a0}sh\u{200b}ale", 0, :stated(1250), false)]
  expect summary(cells([each("* @1\u{200b}.25 Shale", "* @\u{a0}1.25")])) fails Problem {
    line: 1,
    ..,
  }
}

test "nothing places text below the drawn rows, unless it spilled there" {
  var strip = cells(["* Shale,", "gray", "* Coal", "", "", "End of hole"])
  for edit cell in strip[1..] { cell.depth = none }
  expect summary(strip) == [
    ("Shale, gray", 0, :position, false),
    ("Coal", 0, :position, true),
    ("End of hole", 0, :nothing, false),
  ]
}

test "the end of a description from a lost page isn't joined to another" {
  var strip = cells(["* Shale,", "and coarse"])
  strip[1].may_end_lost_text = true
  expect summary(strip) == [("Shale,", 0, :position, false), ("and coarse", 100, :nothing, true)]
  expect summary(strip[1..]) == [("and coarse", 100, :nothing, false)]
}

test "a depth is read on the line below a star that stands alone" {
  expect summary(cells(["*", "@1.25 Shale"])) == [("Shale", 0, :stated(1250), false)]
}

test "a description reads the same wherever its lines break" {
  words = each("* Dark shale", "* @1.25 Dark shale", "* Dips @ 45", "* @1.25 @ 45", "* @1.25")
  var wrapped = ""
  for index, word in words.words().list() {
    if index > 0 { wrapped.add(each(" ", "\n")) }
    wrapped.add(word)
  }

  expect summary(cells(wrapped.lines())) == summary(cells([words]))
}
