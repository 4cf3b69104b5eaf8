import ./descriptions { Position }
import ./problems { Problem }
import ./sketches { sketch }

// Gives the index of each description's interval, with a ? if it's in doubt.
fn linked(letters: Str, starts: [(Depth, Position)]) -> Text {
  written = starts.map(((depth, position)) => Description { line: 7, depth, text: "", position })
  link(written, intervals.layers_and_gaps(sketch(letters)))
    .map(found => if found.is_doubtful { "{found.interval}?" } else { "{found.interval}" })
    .join(" ")
}

test "a description with room belongs to what's beside it" {
  expect linked("aabxcc", [(100, :free), (300, :free), (400, :free), (500, :free)]) == "0 2 3 3"
}

test "crowded descriptions go to the layers that were passed over, in order" {
  expect linked("abcdddd", [(0, :free), (300, :crowded), (400, :crowded), (600, :crowded)])
    == "0 1 2 3"
}

test "gaps, and a rock that resumes below one, aren't waiting for a description" {
  expect linked("axabbb", [(0, :free), (400, :crowded)]) == "0 3"
}

test "a stated depth wins, and a boundary belongs to the layer below it" {
  expect linked("abc", [
    (0, :stated(200, false)),
    (100, :stated(99, false)),
    (200, :stated(100, false)),
  ]) == "2 0 1"
}

test "a depth stated further down doesn't make the layers above it lose their turn" {
  expect linked("abccd", [(0, :free), (100, :stated(400, true)), (200, :crowded), (300, :crowded)])
    == "0 3 1 2"
}

test "a stated depth outside the log is refused" {
  expect linked(" ab", [(100, :stated(each(99, 300), false))]) fails Problem { line: 7, .. }
}

test "too few crowded descriptions are all in doubt" {
  expect linked("abcddd", [(0, :free), (300, :crowded), (400, :crowded)]) == "0 1? 2?"
}

test "a fragment doesn't make up for a description that's lacking" {
  expect linked("abcc", [(0, :free), (200, :crowded), (300, :crowded)]) == "0 1 2"
  expect linked("abcc", [(0, :free), (200, :crowded), (300, :fragment)]) == "0 1? 2?"
}

test "the count goes on past a stated depth only if that's pushed down too" {
  (position, expected) =
    each((Position.stated(0, true), "0 1 0 2"), (:stated(0, false), "0 1? 0 2"))

  expect linked("abcccc", [(0, :free), (200, :crowded), (400, position), (500, :crowded)])
    == expected
}

test "a stated depth makes up for a description that's lacking only from above" {
  expect linked("abcc", [(0, :free), (100, :stated(200, true)), (200, :crowded)]) == "0 2 1"
  expect linked("abcc", [(0, :free), (200, :crowded), (300, :stated(200, true))]) == "0 1? 2"
}

test "one too many is in doubt, and so is the one that may be about a gap" {
  expect linked("axbbb", [(0, :free), (200, :crowded), (300, :crowded)]) == "0 2? 2?"
}

test "a run's doubt ends at its last spare description" {
  expect linked("abbccd", [(0, :free), (100, :crowded), (200, :crowded), (300, :crowded)])
    == "0 1? 1? 2"
  expect linked("abbccd", [(0, :free)] + List.filled_by(5, i => (Depth(i * 100 + 100), :crowded)))
    == "0 1? 1? 2? 2? 3"
}

test "a second description of a gap is spare, but its first isn't" {
  expect linked("axx", [(0, :free), (100, :crowded)]) == "0 1"
  expect linked("axx", [(0, :free), (100, :crowded), (200, :crowded)]) == "0 1? 1?"
}

test "a rock resumes below any number of gaps, but not below another rock" {
  expect linked("ax a", [(0, :free), (300, :crowded)]) == "0 3?"
  expect linked("abxa", [(0, :free), (100, :free), (300, :crowded)]) == "0 1 3"
}

test "a description that isn't pushed down begins a new run" {
  position: Position = each(:free, :stated(200, false), :stated(200, true))
  expect linked("abccdd", [
    (0, :free),
    (100, :crowded),
    (200, position),
    (400, :crowded),
    (500, :crowded),
  ]) == "0 1 2 3? 3?"
}

test "the exception goes by where the run's first description went, not where it starts" {
  expect linked("abbb", [(100, :stated(0, false)), (200, :crowded), (300, :crowded)]) == "0 1? 1?"
  expect linked("abcc", [
    (0, :free),
    (0, :stated(200, false)),
    (100, :crowded),
    (200, :crowded),
    (300, :crowded),
  ]) == "0 2 1? 2? 2?"
}

test "a description that's taken from beside a gap is in doubt" {
  expect linked("abxx", [(0, :free), (200, :crowded)]) == "0 1?"
}

test "a description that's adrift is in doubt" { expect linked("ab", [(100, :adrift)]) == "1?" }
