import server/scenarios
import ./commands { expect_refusal }
import ./cores { Material }
import ./descriptions { PlacedBy }
import ./problems { Problem }
import ./samples { described, read_lines }
import ./sketches { sketch }
import ./strips { Bed, Few, later_lines, strips_of }

// Each of these is a description that starts at `depth`.
fn starting(depth: Depth, placed_by: PlacedBy, is_pushed_down: Bool) -> Description {
  Description { line: 7, depth, text: "", placed_by, is_pushed_down }
}

fn free(depth: Depth) -> Description { starting(depth, :position, false) }
fn pushed(depth: Depth) -> Description { starting(depth, :position, true) }

// Gives the index of each description's interval, with a ? if it's in doubt.
fn linked(letters: Str, written: [Description]) -> Text {
  link(written, intervals.layers_and_gaps(sketch(letters)))
    .map(found => if found.is_doubtful { "{found.interval}?" } else { "{found.interval}" })
    .join(" ")
}

test "a description with room belongs to what's beside it" {
  expect linked("aabxcc", [free(100), free(300), free(400), free(500)]) == "0 2 3 3"
}

test "pushed-down descriptions go to the layers that were passed over, in order" {
  expect linked("abcdddd", [free(0), pushed(300), pushed(400), pushed(600)]) == "0 1 2 3"
}

test "gaps, and a rock that resumes below one, aren't waiting for a description" {
  expect linked("axabbb", [free(0), pushed(400)]) == "0 3"
}

test "a stated depth wins, and a boundary belongs to the layer below it" {
  expect linked("abc", [
    starting(0, :stated(200), false),
    starting(100, :stated(99), false),
    starting(200, :stated(100), false),
  ]) == "2 0 1"
}

test "a depth stated further down doesn't make the layers above it lose their turn" {
  expect linked("abccd", [free(0), starting(100, :stated(400), true), pushed(200), pushed(300)])
    == "0 3 1 2"
}

test "a stated depth outside the log is refused" {
  expect linked(" ab", [starting(100, :stated(each(99, 300)), false)]) fails Problem { line: 7, .. }
}

test "an @ depth at the very end of the log is outside it" with scenarios {
  log = """
    Depth | Rock | Fractures | Missing | Description
    1.0   | SST  |           |         | * Pale sandstone.
    1.1   | SHL  |           |         | * @1.2 Dark shale.
    """
  expect_refusal(log, "", "line 3: 1.200 m isn't within the logged depth")
}

test "a description beside blank rows belongs to their gap" {
  log = read_lines([
    "#",
    "0    |SST |         |       |",
    "1    |    |         |       | Not cored",
    "     |SST |         |       |",
  ])

  expect described(log) == [(1, "Not cored", false)]
}

test "every description finds its bed, however far it's pushed down" (
  first: Bed,
  rest: List<Bed>,
  page_rows: Few,
  is_spaced: Bool,
) {
  beds = [first] + rest
  var expected = List<(Material, Text)>()
  for number, bed in beds {
    lines = [Text("bed {number}")] + later_lines(number, bed)
    expected.push((:rock("R{number}"), lines.join(" ")))
  }

  log = strips_of(beds, is_spaced).read(page_rows)
  expect log.links.map(link => (log.intervals[link.interval].material, link.description.text))
    == expected
  if not beds.any(bed => bed.has_gap_below) { expect not log.links.any(link => link.is_doubtful) }
}
