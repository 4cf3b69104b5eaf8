import ./descriptions { PlacedBy }
import ./problems { Problem }
import ./sketches { sketch }

// Each of these is a description that starts at `depth`.
fn starting(depth: Depth, placed_by: PlacedBy, is_pushed_down: Bool) -> Description {
  Description { line: 7, depth, text: "", placed_by, is_pushed_down }
}

fn free(depth: Depth) -> Description { starting(depth, :position, false) }
fn pushed(depth: Depth) -> Description { starting(depth, :position, true) }

// Gives the index of each description's interval, with a ? if it's in doubt.
fn linked(letters: Str, written: [Description]) -> Text {
  link(written, intervals.layers_and_gaps(sketch(letters)))
    .map(found => if found.is_doubtful { "{found.interval}?" } else { "{found.interval}" })
    .join(" ")
}

test "a description with room belongs to what's beside it" {
  expect linked("aabxcc", [free(100), free(300), free(400), free(500)]) == "0 2 3 3"
}

test "pushed-down descriptions go to the layers that were passed over, in order" {
  expect linked("abcdddd", [free(0), pushed(300), pushed(400), pushed(600)]) == "0 1 2 3"
}

test "gaps, and a rock that resumes below one, aren't waiting for a description" {
  expect linked("axabbb", [free(0), pushed(400)]) == "0 3"
}

test "a stated depth wins, and a boundary belongs to the layer below it" {
  expect linked("abc", [
    starting(0, :stated(200), false),
    starting(100, :stated(99), false),
    starting(200, :stated(100), false),
  ]) == "2 0 1"
}

test "a depth stated further down doesn't make the layers above it lose their turn" {
  expect linked("abccd", [free(0), starting(100, :stated(400), true), pushed(200), pushed(300)])
    == "0 3 1 2"
}

test "a stated depth outside the log is refused" {
  expect linked(" ab", [starting(100, :stated(each(99, 300)), false)]) fails Problem { line: 7, .. }
}

test "too few pushed-down descriptions are all in doubt" {
  expect linked("abcddd", [free(0), pushed(300), pushed(400)]) == "0 1? 2?"
}

test "a fragment doesn't make up for a description that's lacking" {
  expect linked("abcc", [free(0), pushed(200), pushed(300)]) == "0 1 2"
  expect linked("abcc", [free(0), pushed(200), starting(300, :nothing, true)]) == "0 1? 2?"
}

test "the count goes on past a stated depth only if that's pushed down too" {
  (is_pushed_down, expected) = each((true, "0 1 0 2"), (false, "0 1? 0 2"))
  note = starting(400, :stated(0), is_pushed_down)
  expect linked("abcccc", [free(0), pushed(200), note, pushed(500)]) == expected
}

test "a stated depth makes up for a description that's lacking only from above" {
  expect linked("abcc", [free(0), starting(100, :stated(200), true), pushed(200)]) == "0 2 1"
  expect linked("abcc", [free(0), pushed(200), starting(300, :stated(200), true)]) == "0 1? 2"
}

test "one too many is in doubt, and so is the one that may be about a gap" {
  expect linked("axbbb", [free(0), pushed(200), pushed(300)]) == "0 2? 2?"
}

test "a run's doubt ends at its last spare description" {
  expect linked("abbccd", [free(0), pushed(100), pushed(200), pushed(300)]) == "0 1? 1? 2"
  expect linked("abbccd", [free(0)] + List.filled_by(5, i => pushed(i * 100 + 100)))
    == "0 1? 1? 2? 2? 3"
}

test "a second description of a gap is spare, but its first isn't" {
  expect linked("axx", [free(0), pushed(100)]) == "0 1"
  expect linked("axx", [free(0), pushed(100), pushed(200)]) == "0 1? 1?"
}

test "a rock resumes below any number of gaps, but not below another rock" {
  expect linked("ax a", [free(0), pushed(300)]) == "0 3?"
  expect linked("abxa", [free(0), free(100), pushed(300)]) == "0 1 3"
}

test "a description that isn't pushed down begins a new run" {
  third = each(free(200), starting(200, :stated(200), false), starting(200, :stated(200), true))
  expect linked("abccdd", [free(0), pushed(100), third, pushed(400), pushed(500)]) == "0 1 2 3? 3?"
}

test "the exception goes by where the run's first description went, not where it starts" {
  expect linked("abbb", [starting(100, :stated(0), false), pushed(200), pushed(300)]) == "0 1? 1?"
  expect linked("abcc", [
    free(0),
    starting(0, :stated(200), false),
    pushed(100),
    pushed(200),
    pushed(300),
  ]) == "0 2 1? 2? 2?"
}

test "a description that's taken from beside a gap is in doubt" {
  expect linked("abxx", [free(0), pushed(200)]) == "0 1?"
}

test "a description that nothing places is in doubt" {
  expect linked("ab", [starting(100, :nothing, false)]) == "1?"
}
