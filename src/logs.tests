import ./problems { Problem }
import ./samples { described, heading, read_lines, spans }
import ./specimens
import ./strips { Bed, Few, Strips, later_lines, strips_of }

test "a layer carries on over a change of scale" {
  log = read_lines([
    "#",
    "2.0  |SST |         |       |",
    "2.5  |SHL |         |       |",
    "Scale: 20 mm per row",
    "#",
    "     |SHL |         |       |",
    "3.02 |SHL |         |   X   |",
  ])

  expect spans(log)
    == [(2000, 2500, :rock("SST")), (2500, 3020, :rock("SHL")), (3020, 3040, :missing)]
}

test "blank rows and skipped depth are gaps, but only between drawn rows" {
  log = read_lines([
    "#",
    "0    |    |         |       |",
    "1    |SST |         |       |",
    "     |    |         |       |",
    "     |SST |         |       |",
    "#",
    "7    |SST |         |       |",
    "8    |    |         |       |",
    "#",
    "     |    |         |       |",
  ])

  expect spans(log) == [
    (1000, 2000, :rock("SST")),
    (2000, 3000, :not_logged),
    (3000, 4000, :rock("SST")),
    (4000, 7000, :not_logged),
    (7000, 8000, :rock("SST")),
  ]
}

test "a blank row is a gap even if it covers no millimeter in full" {
  log = read_lines([
    "Scale: 4 mm per 3 rows",
    "#",
    "0    |SST |         |       |",
    "     |    |         |       |",
    "     |SST |         |       |",
  ])

  expect spans(log) == [(0, 1, :rock("SST")), (1, 2, :not_logged), (2, 4, :rock("SST"))]
  expect specimens.propose(log.core, 1, 0).map(specimen => specimen.top) == [0, 3]
}

test "pages that overlap are refused" {
  page = "Scale: 1 m per row\n{heading}\n4    |SST |         |       |\n"
  expect read(page + page) fails Problem {
    line: 6,
    message: "this row starts at 4.000 m, but the log has already reached 5.000 m",
  }
}

test "a page doesn't borrow the scale of the one before" {
  expect read_lines([
    "Scale: 1 m per row",
    "#",
    "0    |SST |         |       |",
    "#",
    "1    |SST |         |       |",
  ]) fails Problem { line: 5, .. }
}

test "rock above the top of the hole is refused" {
  expect read_lines([
    "#",
    "     |SST |         |       |",
    "0    |SST |         |       |",
    "1    |SST |         |       |",
  ]) fails Problem { line: 2, .. }
}

test "a row or a label that's too deep to count is refused" {
  scale = "Scale: {1 << 56} mm per row"
  rock = "1    |SST |         |       |"
  expect read_lines([scale, "#", rock]) fails Problem { line: 3, .. }
  expect read_lines([scale, "#", rock, "2    |    |         |       |"]) fails Problem {
    line: 4,
    ..,
  }
}

test "a page's first label is taken as exact, even if it was rounded" {
  rows = [
    "0.333|SST |         |       |",
    "0.667|SST |         |       |",
    "1.000|SHL |         |       |",
  ]
  page: List<Str> = ["Scale: 1 m per 3 rows", "#"]
  expect spans(read_lines(page + rows)) == [(333, 999, :rock("SST")), (999, 1333, :rock("SHL"))]
  expect read_lines(page + ["     |SST |         |       |"] + rows) fails Problem { line: 3, .. }
}

test "a rounded last label's error grows down the page, unless there's a Scale line" {
  var page: List<Str> = ["#", "0.000|SST |         |       |", "0.333|SST |         |       |"]
  page.grow_by(58, "     |SST |         |       |")
  page.push("     |SST |    /    |       |")
  expect intervals.fracture_zones(read_lines(page).core)[0].top == 19_980
  page.insert(0, "Scale: 1 m per 3 rows")
  expect intervals.fracture_zones(read_lines(page).core)[0].top == 20_000
}

test "a log with no core is refused" {
  expect read_lines([each("", "A title", "#")]) fails Problem { line: 1, .. }
}

test "the key names rocks throughout the log, and joins patterns that share a name" {
  log = read_lines([
    "Key: Limestone = _|__",
    "#",
    "0    |_|__|         |       |",
    "1    |__|_|         |       |",
    "     |SST |         |       |",
    "Key: Limestone = __|_",
  ])

  expect spans(log) == [(0, 2000, :rock("Limestone")), (2000, 3000, :rock("SST"))]
}

test "a description beside blank rows belongs to their gap" {
  log = read_lines([
    "#",
    "0    |SST |         |       |",
    "1    |    |         |       | Not cored",
    "     |SST |         |       |",
  ])

  expect described(log) == [(1, "Not cored", false)]
}

test "the exception for spare descriptions ends once the run goes to another layer" {
  log = read_lines([
    "#",
    "0    |SST |    /    |       | * Pale,",
    "1    |SHL |         |       |   fine",
    "     |COA |         |       | * @5 Stylolite",
    "     |LST |         |       | * Joint",
    "     |LST |         |       | * Dark shale",
    "     |LST |         |       | * Bright coal",
    "     |LST |         |       | * Gray limestone",
  ])

  expect log.links.map(link => Int(link.interval)) == [0, 3, 1, 2, 3, 3]
  expect log.links.map(link => link.is_doubtful) == [false, false, true, true, true, true]
}

test "a spare description below the last row counts as beside the last layer" {
  log = read_lines([
    "#",
    "0    |SST |         |       | * Pale",
    "1    |    |         |       | * Micaceous",
  ])

  expect described(log) == [(0, "Pale", false), (0, "Micaceous", false)]
}

test "every description finds its bed, however far it's pushed down" (
  first: Bed,
  rest: List<Bed>,
  page_rows: Few,
  is_spaced: Bool,
) {
  beds = [first] + rest
  var expected = List<(Material, Text)>()
  for number, bed in beds {
    lines = [Text("bed {number}")] + later_lines(number, bed)
    expected.push((:rock("R{number}"), lines.join(" ")))
  }

  log = strips_of(beds, is_spaced).read(page_rows)
  expect log.links.map(link => (log.intervals[link.interval].material, link.description.text))
    == expected
  if not beds.any(bed => bed.has_gap_below) { expect not log.links.any(link => link.is_doubtful) }
}

// A joint is in the last bed's rock, so after lost core it's a rock that resumes.
type Feature = bed | joint | lost_core | uncored
data Stretch { feature: Feature, thickness: Few, description_lines: Few, has_note: Bool }

// Every bed is described, and a joint or a gap may have a note. The writer knows the depth that
// each is about, so this needs no rule for doubt to say which links are wrong.
test "a description on the wrong layer is marked, unless the slip ends on a gap" (
  first: Stretch,
  rest: List<Stretch>,
  page_rows: Few,
  is_spaced: Bool,
) {
  var strips = Strips {}, true_depths = List<Int>(), beds = 0
  var stretches = [Stretch { ..first, feature: :bed }] + rest

  // Blank rows are only a gap if something is drawn below them.
  if rest.last()?.feature is some(:uncored) { stretches.push(copy stretches[0]) }
  for stretch in stretches {
    if stretch.feature is :bed or stretch.has_note {
      if is_spaced and not strips.text.is_empty() { strips.text.push("") }
      strips.describe("* Text", stretch.description_lines)
      true_depths.push(strips.drawing.size * 1000)
    }

    if stretch.feature is :bed { beds += 1 }
    match stretch.feature {
      :bed => strips.draw("R{beds}", stretch.thickness)
      :joint => strips.draw("R{beds}", stretch.thickness, fracture: "/")
      :lost_core => strips.draw("", stretch.thickness, missing: "X")
      :uncored => strips.draw("", stretch.thickness)
    }
  }

  log = strips.read(page_rows)

  // Text that runs on over skipped depth is split off and marked, as it may be from a lost page.
  starred = log.links.filter(link => link.description.text.starts_with("Text"))
  expect starred.size == true_depths.size
  for link in log.links.filter(link => not link.description.text.starts_with("Text")) {
    expect link.is_doubtful and link.description.top_of_skipped_depth > 0
  }

  // A description that slips onto a gap looks like the gap's own, so it leaves none to spare.
  var ends_on_gap = false
  for index, link in reverse starred {
    interval = log.intervals[link.interval]
    is_wrong = not (interval.top <= true_depths[index] < interval.bottom)
    ends_on_gap = is_wrong and (ends_on_gap or interval.material is not :rock(_))
    if is_wrong and not ends_on_gap { expect link.is_doubtful }
  }
}

// The note on the joint is the one too many. Each bed is described, and its text names its rock.
test "a bed's description on another layer is marked, whatever depth its run opens with" (
  beds: List<(Few, Few)>,
  opening_lines: Few,
  page_rows: Few,
) {
  var strips = Strips {}
  strips.describe("* Top")
  strips.draw("Top")
  strips.describe("* Note", opening_lines)
  strips.describe("* Joint")
  strips.draw("Top", fracture: "/")
  for number, (thickness, description_lines) in beds.first_items(4) {
    // The text above runs on as far as this bed, so that there's no room to end the run.
    strips.describe("* R{number}", description_lines, filler: "more")
    strips.draw("R{number}", thickness)
  }

  for depth in 0..strips.drawing.size {
    strips.text[1] = "* @{depth} Note"
    log = strips.read(page_rows)
    for link in log.links[3..] {
      (rock, _) = link.description.text.cut(' ')
      expect link.is_doubtful or log.intervals[link.interval].material == :rock(rock)
    }
  }
}

type Band = new_rock | same_rock | lost_core
type Entry = nothing | words | star | star_and_depth

// Adds a note on each row in turn below all the text, and expects the rest to keep their marks.
fn expect_notes_keep_marks(rows: [(Band, Entry)], page_rows: Few) {
  var strips = Strips { text: ["* Top"] }, rock = "Top"
  strips.draw(rock)
  for (band, entry) in rows {
    if band is :new_rock { rock = "R{strips.drawing.size}" }
    strips.draw(rock, missing: if band is :lost_core { "X" } else { " " })
    strips.text.push(match entry {
      :nothing => ""
      :words => "more"
      :star => "* Text"
      :star_and_depth => "* @0 Text"
    })
  }

  strips.draw(rock, 3)
  before = strips.read(page_rows).links
  last = strips.text.find_last_where(text => not text.is_empty()) else panic("the top has text")
  height = strips.drawing.size
  for row in last + 1..height {
    var notes = List.filled_by(height, depth => "* @{depth} Note")
    if row > last + 2 { notes.append(["* Note", "Note"]) }
    for note in notes {
      var noted = copy strips
      noted.text.grow_to(height, "")
      noted.text[row] = note
      after = noted.read(page_rows).links
      expect after.size == before.size + 1 and after[..before.size] == before
    }
  }
}

test "a note below all other text, with a depth or with room, changes no link and no mark" (
  rows: List<(Band, Entry)>,
  page_rows: Few,
) {
  expect_notes_keep_marks(rows.first_items(8), page_rows)
}

// Random logs would only sample these.
test "a note below any three thin layers changes no link and no mark" {
  first = each(Entry.all)
  for second in Entry.all {
    for third in Entry.all {
      for page_rows in [1, 5] {
        rows = [first, second, third].map(entry => (Band.new_rock, entry))
        expect_notes_keep_marks(rows, page_rows)
      }
    }
  }
}

// Each bed is described, and its text names its rock, so there are enough to go round.
test "a note with a depth, anywhere in a spill, puts nothing in doubt" (
  beds: List<(Few, Few, Bool)>,
  page_rows: Few,
) {
  var strips = Strips { text: ["* Top"] }
  strips.draw("Top")
  for number, (thickness, description_lines, has_note) in beds.first_items(8) {
    if has_note { strips.text.push("* @0 Note") }
    strips.describe("* R{number}", description_lines)
    strips.draw("R{number}", thickness)
  }

  log = strips.read(page_rows)
  for link in log.links {
    (word, _) = link.description.text.cut(' ')
    rock = if word == "Note" { "Top" } else { word }
    expect log.intervals[link.interval].material == :rock(rock) and not link.is_doubtful
  }
}

const example: [u8] = embed "../examples/bh7.txt"

test "a damaged log is read or refused, and never panics" (damage: List<(u16, u8)>, end: u16?) {
  marks = "0159.|*@ \n\u{c}-X:="
  var input = copy example
  for (position, mark) in damage.first_items(4) {
    input[Int(position) * 37 % input.size] = marks[Int(mark) % marks.size]
  }

  if end is some(size) { input.truncate(Int(size) * 37 % input.size) }
  for repeats in Repeats.all {
    _ = read(input.utf8_lossy(), repeats) catch _ { continue }
  }
}
