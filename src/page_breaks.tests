// Tests of which text is joined or split at a page break, where no depth is skipped.
import server/scenarios
import ./commands { expect_report }
import ./logs { StripLog }
import ./samples { described, read_lines }

test "descriptions spill over a page's end, and below the end of the hole" {
  log = read_lines([
    "#",
    "0    |SST |         |       | * Pale,",
    "     |SHL |         |       |   fine",
    "2    |    |         |       |",
    "#",
    "2    |COA |         |       |   sand",
    "3    |    |         |       | * Dark",
    "#",
    "     |    |         |       |   mud",
    "     |    |         |       | * Bright",
  ])

  expect described(log)
    == [(0, "Pale, fine sand", false), (1, "Dark mud", false), (2, "Bright", false)]
}

test "a description with no star doesn't run on over an empty row at a page's foot" with scenarios {
  log = """
    Depth | Rock | Fractures | Missing | Description
    1.0   | SST  |           |         | Pale sandstone,
    1.1   | SST  |           |         | fine.
          |      |           |         |

    Depth | Rock | Fractures | Missing | Description
    1.2   | SHL  |           |         | Dark shale.
    1.3   | SHL  |           |         |
    """
  report = """
    Layers and gaps
    Top (m)  Bottom (m)  Length (mm)  Material  Description
      1.000       1.200          200  SST       Pale sandstone, fine.
      1.200       1.400          200  SHL       (?) Dark shale.

    No fractures

    2 specimens of 200 mm
    No.  Top (m)  Bottom (m)  Rock
      1    1.000       1.200  SST
      2    1.200       1.400  SHL

    """
  expect_report(log, report, [7], "--length 200")
}

test "a description with no star doesn't run on over empty rows at a page's top" with scenarios {
  log = """
    Depth | Rock | Fractures | Missing | Description
    1.0   | SST  |           |         | Pale sandstone,
    1.1   | SST  |           |         | fine, with

    Depth | Rock | Fractures | Missing | Description
          |      |           |         |
          |      |           |         |
    1.2   | SST  |           |         | mica on
    1.3   | SST  |           |         | the bedding.
    """
  report = """
    Layers and gaps
    Top (m)  Bottom (m)  Length (mm)  Material  Description
      1.000       1.400          400  SST       Pale sandstone, fine, with
                                                (?) mica on the bedding.

    No fractures

    """
  expect_report(log, report, [8])
}

test "text that's split off by an empty row goes to the depth that it begins with" with scenarios {
  log = """
    Depth | Rock | Fractures | Missing | Description
    1.0   | SST  |           |         | Pale sandstone,
    1.1   | SHL  |           |         | fine.
          |      |           |         |

    Depth | Rock | Fractures | Missing | Description
    1.2   | COAL |           |         | @1.1 Dark shale.
    1.3   | COAL |           |         |
          | COAL |           |         | Bright coal.
    """
  report = """
    Layers and gaps
    Top (m)  Bottom (m)  Length (mm)  Material  Description
      1.000       1.100          100  SST       Pale sandstone, fine.
      1.100       1.200          100  SHL       Dark shale.
      1.200       1.500          300  COAL      Bright coal.

    No fractures

    """
  expect_report(log, report, [])
}

test "text runs on to the next page if it began with a star, or crosses no empty row"
    with scenarios {
  log = """
    Depth | Rock | Fractures | Missing | Description
    1.0   | SST  |           |         | * Pale sandstone,
    1.1   | SST  |           |         |   fine, with
          |      |           |         |

    Depth | Rock | Fractures | Missing | Description
    1.2   | SST  |           |         |   mica.
    1.3   | SST  |           |         |
          | SHL  |           |         | Dark shale,

    Depth | Rock | Fractures | Missing | Description
    1.5   | SHL  |           |         | laminated.
    1.6   | SHL  |           |         |
    """
  report = """
    Layers and gaps
    Top (m)  Bottom (m)  Length (mm)  Material  Description
      1.000       1.400          400  SST       Pale sandstone, fine, with mica.
      1.400       1.700          300  SHL       Dark shale, laminated.

    No fractures

    """
  expect_report(log, report, [])
}

test "a run carries on through text that's split off by an empty row" {
  log = read_lines([
    "#",
    "0    |SST |    /    |       | Pale",
    "1    |SHL |         |       |",
    "     |COA |         |       | Joint",
    "     |    |         |       |",
    "#",
    "3    |COA |         |       | Dark shale",
    "4    |COA |         |       |",
    "     |COA |         |       | Bright coal",
  ])

  expect described(log)
    == [(0, "Pale", false), (1, "Joint", true), (2, "Dark shale", true), (2, "Bright coal", true)]
}

test "a description stays in doubt when its own end is split off beside the next layer" {
  log = read_lines([
    "#",
    "0    |SST |         |       | Pale,",
    "1    |SHL |         |       | fine",
    "     |COA |         |       |",
    "     |COA |         |       | Bright",
    "     |    |         |       |",
    "#",
    "4    |COA |         |       | coal",
    "5    |COA |         |       |",
  ])

  expect described(log) == [(0, "Pale, fine", false), (1, "Bright", true), (2, "coal", true)]
}

test "an @ depth doesn't carry a description over an empty row, as a star does" {
  log = read_lines([
    "#",
    "0    |SST |         |       | @0 Pale",
    "1    |    |         |       |",
    "#",
    "1    |SHL |         |       | Dark",
    "2    |SHL |         |       |",
  ])

  expect described(log) == [(0, "Pale", false), (1, "Dark", true)]
}

// A row may have rock, text, both or neither.
table Stroke    | has_rock: Bool | opening: Str {
  empty         | false          | ""
  rock          | true           | ""
  words         | true           | "Row"
  star          | true           | "* Row"
  spilled_words | false          | "Row"
  spilled_star  | false          | "* Row"
}

// Prints pages that skip no depth. Each row has a rock of its own, and its text names that rock.
fn read_strokes(sheets: [List<Stroke>]) -> StripLog {
  var lines = List<Text>(), number = 0, depth = 0
  for sheet in sheets {
    lines.append(["Scale: 1 m per row", "#"])
    for row, stroke in sheet {
      label = if stroke.has_rock { "{depth}" } else { "" }
      rock = if stroke.has_rock { "{number}" } else { "" }
      text = if stroke.opening.is_empty() { "" } else { "{stroke.opening} {number}" }
      lines.push("{label.pad_end(5)}|{rock.pad_end(4)}|         |       |{text}")
      number += 1
      if sheet[..row + 1].any(above => above.has_rock)
          and sheet[row..].any(below => below.has_rock) {
        depth += 1
      }
    }
  }

  read_lines(lines.map(line => line[..]))
}

data Passage { row: Int, text: Text, has_star: Bool, is_split_off: Bool }

// Works out where each description begins and ends, from the rules alone.
fn passages_of(sheets: [List<Stroke>]) -> List<Passage> {
  var passages = List<Passage>(), number = -1

  // For each row since the last text, whether it's among the empty ones at an end of its page.
  var between = List<Bool>()
  for sheet in sheets {
    for row, stroke in sheet {
      number += 1
      if stroke.opening.is_empty() {
        between.push(
          sheet[..row + 1].all(above => above is :empty)
            or sheet[row..].all(below => below is :empty)
        )
        continue
      }

      has_star = stroke.opening.starts_with("*")
      could_run_on = not passages.is_empty() and not has_star and not between.has(false)
      if could_run_on
          and edit passages.last() is some(last)
          and (last.has_star or between.is_empty()) {
        last.text.add(" Row {number}")
      } else {
        passages.push(Passage {
          row: number,
          text: "Row {number}",
          has_star,
          is_split_off: could_run_on,
        })
      }

      between.clear()
    }
  }

  passages
}

fn expect_passages(sheets: [List<Stroke>]) {
  log = read_strokes(sheets)
  passages = passages_of(sheets)
  strokes = sheets.join([])
  expect log.links.map(link => link.description.text) == passages.map(passage => passage.text)
  for index, passage in passages {
    link = log.links[index]
    expect link.description.may_be_a_fragment() == passage.is_split_off
    if passage.is_split_off {
      beside = strokes[..passage.row + 1].find_last_where(stroke => stroke.has_rock)
        else panic("the first row has a rock")
      expect link.is_doubtful and log.intervals[link.interval].material == :rock("{beside}")
    }
  }
}

type Strokes = List<Stroke> where it.size <= 3

test "only a starred description crosses empty rows, and what's split off is marked" (
  first: Strokes,
  rest: List<Strokes>,
) {
  expect_passages([[Stroke.rock] + first] + rest.first_items(8))
}

// Random logs would only sample these.
test "two texts are joined or split as the model says, whatever two rows and breaks lie between" {
  upper: Stroke = each(:words, :star)
  lower: Stroke = each(:words, :star, :spilled_words)
  for second in Stroke.all {
    for third in Stroke.all {
      rows: List<Stroke> = [upper, second, third, lower]
      for first_break in 1..=3 {
        for second_break in first_break..=3 {
          expect_passages([
            rows[..first_break],
            rows[first_break..second_break],
            rows[second_break..],
          ])
        }
      }
    }
  }
}
