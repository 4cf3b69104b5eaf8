// Tests of the marks on links. Those at skipped depth are in lost_pages.tests.
import server/scenarios { run_command }
import ./commands { expect_report, with_tool }
import ./samples { described, read_lines }
import ./strips { Few, Strips }

test "a doubtful link is marked and warned of, until its depth is stated" with scenarios {
  log = """
    Depth | Rock | Fractures | Missing | Description
    1.0   | SST  |           |         | * Pale,
    1.1   | COA  |           |         |   fine
          | SHL  |           |         | * Dark
    """
  with_tool(() => {
    doubtful = run_command("", input: log)
    expect doubtful.exit_code == 0 and doubtful.stdout.contains("COA       (?) Dark\n")
    expect doubtful.stderr.starts_with("striplog: warning: line 4: ")

    stated = run_command("", input: log.replace("Dark", "@1.2 Dark"))
    expect stated.stdout.contains("SHL       Dark\n") and stated.stderr == ""
  })
}

test "a description that nothing places is in doubt" {
  expect linked("ab", [starting(100, :nothing, false)]) == "1?"
}

// Too few descriptions to go round.

test "too few pushed-down descriptions are all in doubt" {
  expect linked("abcddd", [free(0), pushed(300), pushed(400)]) == "0 1? 2?"
}

test "a fragment doesn't make up for a description that's lacking" {
  expect linked("abcc", [free(0), pushed(200), pushed(300)]) == "0 1 2"
  expect linked("abcc", [free(0), pushed(200), starting(300, :nothing, true)]) == "0 1? 2?"
}

test "the count goes on past a stated depth only if that's pushed down too" {
  (is_pushed_down, expected) = each((true, "0 1 0 2"), (false, "0 1? 0 2"))
  note = starting(400, :stated(0), is_pushed_down)
  expect linked("abcccc", [free(0), pushed(200), note, pushed(500)]) == expected
}

test "a stated depth makes up for a description that's lacking only from above" {
  expect linked("abcc", [free(0), starting(100, :stated(200), true), pushed(200)]) == "0 2 1"
  expect linked("abcc", [free(0), pushed(200), starting(300, :stated(200), true)]) == "0 1? 2"
}

test "notes lower down don't take the marks off descriptions that have slipped" with scenarios {
  log = """
    Depth | Rock | Fractures | Missing | Description
    1.0   | SST  |           |         | * Pale sandstone.
    1.1   | CLAY |           |         |
          | COAL |           |         | * Bright coal.
          | SHL  |           |         | * Dark shale.
          | LST  |           |         | * Gray limestone.
          | LST  |           |         |
          | LST  |           |         |
          | LST  |     /     |         | * Joint, clean.
          | LST  |     /     |         | * Joint, rough.
    """
  report = """
    Layers and gaps
    Top (m)  Bottom (m)  Length (mm)  Material  Description
      1.000       1.100          100  SST       Pale sandstone.
      1.100       1.200          100  CLAY      (?) Bright coal.
      1.200       1.300          100  COAL      (?) Dark shale.
      1.300       1.400          100  SHL       (?) Gray limestone.
      1.400       1.900          500  LST       Joint, clean.
                                                Joint, rough.

    Fractures
    Top (m)  Bottom (m)  Length (mm)
      1.700       1.900          200

    """
  expect_report(log, report, [4, 5, 6])
}

test "a note with a depth neither stops the count of a spill, nor adds to it" with scenarios {
  log = """
    Depth | Rock | Fractures | Missing | Description
    1.0   | SST  |           |         | * Pale sandstone,
    1.1   | COAL |           |         |   fine.
          | SHL  |     /     |         | * Bright coal.
          | SHL  |           |         | * @1.2 Joint, clean.
          | SHL  |           |         | * Dark shale.
          | SHL  |           |         |
          | SHL  |           |         |
          | MDST |           |         | * Red mudstone.

    Depth | Rock | Fractures | Missing | Description
    1.8   | CLAY |           |         |
    1.9   | LST  |           |         | * Gray limestone.
          | LST  |     /     |         | * @2.0 Joint, rough.
    """
  report = """
    Layers and gaps
    Top (m)  Bottom (m)  Length (mm)  Material  Description
      1.000       1.100          100  SST       Pale sandstone, fine.
      1.100       1.200          100  COAL      Bright coal.
      1.200       1.700          500  SHL       Joint, clean.
                                                Dark shale.
      1.700       1.800          100  MDST      Red mudstone.
      1.800       1.900          100  CLAY      (?) Gray limestone.
      1.900       2.100          200  LST       Joint, rough.

    Fractures
    Top (m)  Bottom (m)  Length (mm)
      1.200       1.300          100
      2.000       2.100          100

    """
  expect_report(log, report, [13])
}

type Band = new_rock | same_rock | lost_core
type Entry = nothing | words | star | star_and_depth

// Adds a note on each row in turn below all the text, and expects the rest to keep their marks.
fn expect_notes_keep_marks(rows: [(Band, Entry)], page_rows: Few) {
  var strips = Strips { text: ["* Top"] }, rock = "Top"
  strips.draw(rock)
  for (band, entry) in rows {
    if band is :new_rock { rock = "R{strips.drawing.size}" }
    strips.draw(rock, missing: if band is :lost_core { "X" } else { " " })
    strips.text.push(match entry {
      :nothing => ""
      :words => "more"
      :star => "* Text"
      :star_and_depth => "* @0 Text"
    })
  }

  strips.draw(rock, 3)
  before = strips.read(page_rows).links
  last = strips.text.find_last_where(text => not text.is_empty()) else panic("the top has text")
  height = strips.drawing.size
  for row in last + 1..height {
    var notes = List.filled_by(height, depth => "* @{depth} Note")
    if row > last + 2 { notes.append(["* Note", "Note"]) }
    for note in notes {
      var noted = copy strips
      noted.text.grow_to(height, "")
      noted.text[row] = note
      after = noted.read(page_rows).links
      expect after.size == before.size + 1 and after[..before.size] == before
    }
  }
}

test "a note below all other text, with a depth or with room, changes no link and no mark" (
  rows: List<(Band, Entry)>,
  page_rows: Few,
) {
  expect_notes_keep_marks(rows.first_items(8), page_rows)
}

// Random logs would only sample these.
test "a note below any three thin layers changes no link and no mark" {
  first = each(Entry.all)
  for second in Entry.all {
    for third in Entry.all {
      for page_rows in [1, 5] {
        rows = [first, second, third].map(entry => (Band.new_rock, entry))
        expect_notes_keep_marks(rows, page_rows)
      }
    }
  }
}

// Each bed is described, and its text names its rock, so there are enough to go round.
test "a note with a depth, anywhere in a spill, puts nothing in doubt" (
  beds: List<(Few, Few, Bool)>,
  page_rows: Few,
) {
  var strips = Strips { text: ["* Top"] }
  strips.draw("Top")
  for number, (thickness, description_lines, has_note) in beds.first_items(8) {
    if has_note { strips.text.push("* @0 Note") }
    strips.describe("* R{number}", description_lines)
    strips.draw("R{number}", thickness)
  }

  log = strips.read(page_rows)
  for link in log.links {
    (word, _) = link.description.text.cut(' ')
    rock = if word == "Note" { "Top" } else { word }
    expect log.intervals[link.interval].material == :rock(rock) and not link.is_doubtful
  }
}

// Too many, so that one is spare.

test "one too many is in doubt, and so is the one that may be about a gap" {
  expect linked("axbbb", [free(0), pushed(200), pushed(300)]) == "0 2? 2?"
}

test "a run's doubt ends at its last spare description" {
  expect linked("abbccd", [free(0), pushed(100), pushed(200), pushed(300)]) == "0 1? 1? 2"
  expect linked("abbccd", [free(0)] + List.filled_by(5, i => pushed(i * 100 + 100)))
    == "0 1? 1? 2? 2? 3"
}

test "a second description of a gap is spare, but its first isn't" {
  expect linked("axx", [free(0), pushed(100)]) == "0 1"
  expect linked("axx", [free(0), pushed(100), pushed(200)]) == "0 1? 1?"
}

test "a rock resumes below any number of gaps, but not below another rock" {
  expect linked("ax a", [free(0), pushed(300)]) == "0 3?"
  expect linked("abxa", [free(0), free(100), pushed(300)]) == "0 1 3"
}

test "a description that isn't pushed down begins a new run" {
  third = each(free(200), starting(200, :stated(200), false), starting(200, :stated(200), true))
  expect linked("abccdd", [free(0), pushed(100), third, pushed(400), pushed(500)]) == "0 1 2 3? 3?"
}

test "the exception goes by where the run's first description went, not where it starts" {
  expect linked("abbb", [starting(100, :stated(0), false), pushed(200), pushed(300)]) == "0 1? 1?"
  expect linked("abcc", [
    free(0),
    starting(0, :stated(200), false),
    pushed(100),
    pushed(200),
    pushed(300),
  ]) == "0 2 1? 2? 2?"
}

test "a description that's taken from beside a gap is in doubt" {
  expect linked("abxx", [free(0), pushed(200)]) == "0 1?"
}

test "a note beside lost core puts the descriptions that it displaces in doubt" with scenarios {
  log = """
    Depth | Rock | Fractures | Missing | Description
    1.0   | SST  |           |         | * Pale sandstone,
    1.1   |      |           |    X    |   fine grained.
          | SHL  |           |         | * Core washed out.
          | COAL |           |         | * Dark shale.
          | LST  |           |         | * Bright coal.
          | LST  |           |         | * Gray limestone.
    """
  report = """
    Layers and gaps
    Top (m)  Bottom (m)  Length (mm)  Material        Description
      1.000       1.100          100  SST             Pale sandstone, fine grained.
      1.100       1.200          100  (missing core)
      1.200       1.300          100  SHL             (?) Core washed out.
      1.300       1.400          100  COAL            (?) Dark shale.
      1.400       1.600          200  LST             (?) Bright coal.
                                                      (?) Gray limestone.

    No fractures

    """
  expect_report(log, report, [4, 5, 6, 7])
}

test "a note that states its depth displaces nothing" with scenarios {
  log = """
    Depth | Rock | Fractures | Missing | Description
    1.0   | SST  |           |         | * Pale sandstone,
    1.1   |      |           |    X    |   fine grained.
          | SHL  |           |         | * @1.1 Core washed out.
          | COAL |           |         | * Dark shale.
          | LST  |           |         | * Bright coal.
          | LST  |           |         | * Gray limestone.
    """
  report = """
    Layers and gaps
    Top (m)  Bottom (m)  Length (mm)  Material        Description
      1.000       1.100          100  SST             Pale sandstone, fine grained.
      1.100       1.200          100  (missing core)  Core washed out.
      1.200       1.300          100  SHL             Dark shale.
      1.300       1.400          100  COAL            Bright coal.
      1.400       1.600          200  LST             Gray limestone.

    No fractures

    """
  expect_report(log, report, [])
}

test "a note on a joint is in doubt, and the specimens are still proposed" with scenarios {
  log = """
    Depth | Rock | Fractures | Missing | Description
    1.0   | SST  |           |         | * Pale sandstone,
    1.1   | SST  |     /     |         |   fine.
          | SHL  |           |         | * Joint, iron stained.
          | SHL  |           |         | * Dark shale.
          | COAL |           |         | * Bright coal.
    """
  report = """
    Layers and gaps
    Top (m)  Bottom (m)  Length (mm)  Material  Description
      1.000       1.200          200  SST       Pale sandstone, fine.
      1.200       1.400          200  SHL       (?) Joint, iron stained.
                                                (?) Dark shale.
      1.400       1.500          100  COAL      Bright coal.

    Fractures
    Top (m)  Bottom (m)  Length (mm)
      1.100       1.200          100

    4 specimens of 100 mm
    No.  Top (m)  Bottom (m)  Rock
      1    1.000       1.100  SST
      2    1.200       1.300  SHL
      3    1.300       1.400  SHL
      4    1.400       1.500  COAL

    """
  expect_report(log, report, [4, 5], "--length 100")
}

test "a note that's pushed to a rock that resumes below its gap is in doubt" with scenarios {
  log = """
    Depth | Rock | Fractures | Missing | Description
    1.0   | SST  |           |         | * Pale sandstone,
    1.1   |      |           |    X    |   fine grained.
          | SST  |           |         | * Core washed out.
          | SST  |           |         |
    """
  report = """
    Layers and gaps
    Top (m)  Bottom (m)  Length (mm)  Material        Description
      1.000       1.100          100  SST             Pale sandstone, fine grained.
      1.100       1.200          100  (missing core)
      1.200       1.400          200  SST             (?) Core washed out.

    No fractures

    """
  expect_report(log, report, [4])
}

test "notes that stay beside their run's first layer aren't in doubt" with scenarios {
  log = """
    Depth | Rock | Fractures | Missing | Description
    1.0   | SST  |           |         | * Pale sandstone.
    1.1   | SST  |     /     |         | * Joint, clean.
          | SST  |           |         | * Mica on bedding.
          | SHL  |           |         | * Dark shale.
    """
  report = """
    Layers and gaps
    Top (m)  Bottom (m)  Length (mm)  Material  Description
      1.000       1.300          300  SST       Pale sandstone.
                                                Joint, clean.
                                                Mica on bedding.
      1.300       1.400          100  SHL       Dark shale.

    Fractures
    Top (m)  Bottom (m)  Length (mm)
      1.100       1.200          100

    """
  expect_report(log, report, [])
}

test "a run carries on over a page, and ends where there's room" with scenarios {
  log = """
    Depth | Rock | Fractures | Missing | Description
    1.0   | SST  |           |         | * Pale sandstone.
    1.1   | SST  |           |         | * Mica on bedding,
          | SST  |     /     |         |   and some coal.

    Scale: 50 mm per row
    Depth | Rock | Fractures | Missing | Description
    1.3   | SHL  |           |         |
          | SHL  |           |         | * Joint, clean.
          | SHL  |           |         |
          | SHL  |           |         | * Dark shale.
          | SHL  |           |         |
          | SHL  |           |         |
          | SHL  |           |         | * Pyrite.
    """
  report = """
    Layers and gaps
    Top (m)  Bottom (m)  Length (mm)  Material  Description
      1.000       1.300          300  SST       Pale sandstone.
                                                Mica on bedding, and some coal.
      1.300       1.650          350  SHL       (?) Joint, clean.
                                                (?) Dark shale.
                                                Pyrite.

    Fractures
    Top (m)  Bottom (m)  Length (mm)
      1.200       1.300          100

    """
  expect_report(log, report, [9, 11])
}

test "a slip below a note with a depth further down is in doubt" with scenarios {
  log = """
    Depth | Rock | Fractures | Missing | Description
    1.0   | SST  |           |         | * Pale sandstone.
    1.1   | SST  |           |    X    | * @1.55 Joint in limestone,
          | SHL  |           |         |   iron stained,
          | COAL |           |         |   rough.
          | LST  |           |         | * Core washed out.
          | LST  |     /     |         | * Dark shale.
          | LST  |           |         | * Bright coal.
          | LST  |           |         | * Gray limestone.
    """
  report = """
    Layers and gaps
    Top (m)  Bottom (m)  Length (mm)  Material        Description
      1.000       1.100          100  SST             Pale sandstone.
      1.100       1.200          100  (missing core)
      1.200       1.300          100  SHL             (?) Core washed out.
      1.300       1.400          100  COAL            (?) Dark shale.
      1.400       1.800          400  LST             Joint in limestone, iron stained, rough.
                                                      (?) Bright coal.
                                                      (?) Gray limestone.

    Fractures
    Top (m)  Bottom (m)  Length (mm)
      1.500       1.600          100

    """
  expect_report(log, report, [6, 7, 8, 9])
}

test "a note with a depth further down puts nothing in doubt if none is spare" with scenarios {
  log = """
    Depth | Rock | Fractures | Missing | Description
    1.0   | SST  |           |         | * Pale sandstone.
    1.1   | SST  |           |         | * @1.45 Joint in limestone,
          | SHL  |           |         |   iron stained,
          | COAL |           |         |   rough.
          | LST  |     /     |         | * Dark shale.
          | LST  |           |         | * Bright coal.
          | LST  |           |         | * Gray limestone.
    """
  report = """
    Layers and gaps
    Top (m)  Bottom (m)  Length (mm)  Material  Description
      1.000       1.200          200  SST       Pale sandstone.
      1.200       1.300          100  SHL       Dark shale.
      1.300       1.400          100  COAL      Bright coal.
      1.400       1.700          300  LST       Joint in limestone, iron stained, rough.
                                                Gray limestone.

    Fractures
    Top (m)  Bottom (m)  Length (mm)
      1.400       1.500          100

    """
  expect_report(log, report, [])
}

test "notes that stay with the layer that their run's depth names aren't in doubt" with scenarios {
  log = """
    Depth | Rock | Fractures | Missing | Description
    1.0   | SST  |           |         | * Pale sandstone.
    1.1   | SST  |           |         | * @1.2 Gray limestone,
          | LST  |           |         |   shelly.
          | LST  |     /     |         | * Joint, clean.
          | LST  |           |         | * Calcite vein.
    """
  report = """
    Layers and gaps
    Top (m)  Bottom (m)  Length (mm)  Material  Description
      1.000       1.200          200  SST       Pale sandstone.
      1.200       1.500          300  LST       Gray limestone, shelly.
                                                Joint, clean.
                                                Calcite vein.

    Fractures
    Top (m)  Bottom (m)  Length (mm)
      1.300       1.400          100

    """
  expect_report(log, report, [])
}

test "the exception for spare descriptions ends once the run goes to another layer" {
  log = read_lines([
    "#",
    "0    |SST |    /    |       | * Pale,",
    "1    |SHL |         |       |   fine",
    "     |COA |         |       | * @5 Stylolite",
    "     |LST |         |       | * Joint",
    "     |LST |         |       | * Dark shale",
    "     |LST |         |       | * Bright coal",
    "     |LST |         |       | * Gray limestone",
  ])

  expect log.links.map(link => Int(link.interval)) == [0, 3, 1, 2, 3, 3]
  expect log.links.map(link => link.is_doubtful) == [false, false, true, true, true, true]
}

test "a spare description below the last row counts as beside the last layer" {
  log = read_lines([
    "#",
    "0    |SST |         |       | * Pale",
    "1    |    |         |       | * Micaceous",
  ])

  expect described(log) == [(0, "Pale", false), (0, "Micaceous", false)]
}

// A joint is in the last bed's rock, so after lost core it's a rock that resumes.
type Feature = bed | joint | lost_core | uncored
data Stretch { feature: Feature, thickness: Few, description_lines: Few, has_note: Bool }

// Every bed is described, and a joint or a gap may have a note. The writer knows the depth that
// each is about, so this needs no rule for doubt to say which links are wrong.
test "a description on the wrong layer is marked, unless the slip ends on a gap" (
  first: Stretch,
  rest: List<Stretch>,
  page_rows: Few,
  is_spaced: Bool,
) {
  var strips = Strips {}, true_depths = List<Int>(), beds = 0
  var stretches = [Stretch { ..first, feature: :bed }] + rest

  // Blank rows are only a gap if something is drawn below them.
  if rest.last()?.feature is some(:uncored) { stretches.push(copy stretches[0]) }
  for stretch in stretches {
    if stretch.feature is :bed or stretch.has_note {
      if is_spaced and not strips.text.is_empty() { strips.text.push("") }
      strips.describe("* Text", stretch.description_lines)
      true_depths.push(strips.drawing.size * 1000)
    }

    if stretch.feature is :bed { beds += 1 }
    match stretch.feature {
      :bed => strips.draw("R{beds}", stretch.thickness)
      :joint => strips.draw("R{beds}", stretch.thickness, fracture: "/")
      :lost_core => strips.draw("", stretch.thickness, missing: "X")
      :uncored => strips.draw("", stretch.thickness)
    }
  }

  log = strips.read(page_rows)

  // Text that runs on over skipped depth is split off and marked, as it may be from a lost page.
  starred = log.links.filter(link => link.description.text.starts_with("Text"))
  expect starred.size == true_depths.size
  for link in log.links.filter(link => not link.description.text.starts_with("Text")) {
    expect link.is_doubtful and link.description.top_of_skipped_depth > 0
  }

  // A description that slips onto a gap looks like the gap's own, so it leaves none to spare.
  var ends_on_gap = false
  for index, link in reverse starred {
    interval = log.intervals[link.interval]
    is_wrong = not (interval.top <= true_depths[index] < interval.bottom)
    ends_on_gap = is_wrong and (ends_on_gap or interval.material is not :rock(_))
    if is_wrong and not ends_on_gap { expect link.is_doubtful }
  }
}

// The note on the joint is the one too many. Each bed is described, and its text names its rock.
test "a bed's description on another layer is marked, whatever depth its run opens with" (
  beds: List<(Few, Few)>,
  opening_lines: Few,
  page_rows: Few,
) {
  var strips = Strips {}
  strips.describe("* Top")
  strips.draw("Top")
  strips.describe("* Note", opening_lines)
  strips.describe("* Joint")
  strips.draw("Top", fracture: "/")
  for number, (thickness, description_lines) in beds.first_items(4) {
    // The text above runs on as far as this bed, so that there's no room to end the run.
    strips.describe("* R{number}", description_lines, filler: "more")
    strips.draw("R{number}", thickness)
  }

  for depth in 0..strips.drawing.size {
    strips.text[1] = "* @{depth} Note"
    log = strips.read(page_rows)
    for link in log.links[3..] {
      (rock, _) = link.description.text.cut(' ')
      expect link.is_doubtful or log.intervals[link.interval].material == :rock(rock)
    }
  }
}
