import ./problems { Problem }

// The rows are 100 mm apart, from the top of the hole.
fn cells(texts: [Str]) -> List<Cell> {
  List.filled_by(texts.size, i => Cell { line: i + 1, text: texts[i], depth: i * 100 })
}

fn summary(strip: [Cell]) -> List<(Text, Depth, Position)> {
  gather(strip, 0).map(description => (description.text, description.depth, description.position))
}

test "a description runs on until a star or an empty row" {
  expect summary(cells(["* Shale,", "gray", "*", "Coal", "", "Clay", "", "", "Sand"])) == [
    ("Shale, gray", 0, :free),
    ("Coal", 200, :crowded),
    ("Clay", 500, :crowded),
    ("Sand", 800, :free),
  ]
}

test "a description can state its depth" {
  expect summary(cells(["* @1.25 Shale, dipping", "@ 45 degrees"]))
    == [("Shale, dipping @ 45 degrees", 0, :stated(1250, false))]
  expect summary(cells(["", "* @deep Shale"])) fails Problem { line: 2, .. }
}

test "only a space ends a stated depth, and the text after it is left as it's written" {
  expect summary(cells(["* @1.25\u{a0}Dark\u{a0}sh\u{200b}ale"]))
    == [("Dark\u{a0}sh\u{200b}ale", 0, :stated(1250, false))]
  expect summary(cells([each("* @1\u{200b}.25 Shale", "* @\u{a0}1.25")])) fails Problem {
    line: 1,
    ..,
  }
}

test "text below the drawn rows is adrift, unless it spilled there" {
  var strip = cells(["* Shale,", "gray", "* Coal", "", "", "End of hole"])
  for edit cell in strip[1..] { cell.depth = none }
  expect summary(strip)
    == [("Shale, gray", 0, :free), ("Coal", 0, :crowded), ("End of hole", 0, :adrift)]
}

test "the end of a description from a lost page isn't joined to another" {
  var strip = cells(["* Shale,", "and coarse"])
  strip[1].follows_skipped_depth = true
  expect summary(strip) == [("Shale,", 0, :free), ("and coarse", 100, :fragment)]
  expect summary(strip[1..]) == [("and coarse", 100, :adrift)]
}

test "a depth is read on the line below a star that stands alone" {
  expect summary(cells(["*", "@1.25 Shale"])) == [("Shale", 0, :stated(1250, false))]
}

test "a description reads the same wherever its lines break" {
  words = each("* Dark shale", "* @1.25 Dark shale", "* Dips @ 45", "* @1.25 @ 45", "* @1.25")
  var wrapped = ""
  for index, word in words.words().list() {
    if index > 0 { wrapped.add(each(" ", "\n")) }
    wrapped.add(word)
  }

  expect summary(cells(wrapped.lines())) == summary(cells([words]))
}
