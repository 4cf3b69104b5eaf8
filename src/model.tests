// Draws logs, and compares the report with a slow model. The model uses none of the program's code:
// it lists, for each millimeter, the rows that touch it.
import server/scenarios { run_command }
import ./logs
import ./main as command
import ./orders
import ./plans
import ./reports
import ./specimens

table Mark     | pattern: Str | fracture: Str | missing: Str | material: Str {
  sand         | "::"         | " "           | " "          | "Sand"
  other_sand   | ".."         | " "           | " "          | "Sand"
  broken_sand  | "::"         | "|"           | " "          | "Sand"
  shale        | "--"         | " "           | " "          | "--"
  broken_shale | "--"         | "/"           | " "          | "--"
  lost         | "  "         | " "           | "X"          | "(missing core)"
  lost_sand    | "::"         | " "           | "X"          | "(missing core)"
  broken_lost  | "  "         | "/"           | "X"          | "(missing core)"
  blank        | "  "         | " "           | " "          | "(not logged)"
}

// Exact depths are counted in ticks. Any number of rows that a page here has divides a millimeter.
const millimeter = 840

table RowHeight    | ticks: Int | line: Str {
  one              | 840        | "Scale: 1 mm per row"
  four_thirds      | 1120       | "Scale: 4 mm per 3 rows"
  halves           | 1260       | "Scale: 3 mm per 2 rows"
  thirds           | 2800       | "Scale: 0.01 m per 3 rows"
  five             | 4200       | "Scale: 5 mm per row"
  five_by_labels   | 4200       | ""
  thirds_by_labels | 2800       | ""
}

// How far below the end of one page the next begins.
table Skip     | ticks: Int {
  nothing      | 0
  a_third      | 280
  a_half       | 420
  one          | 840
  five_thirds  | 1400
  two          | 1680
  four         | 3360
  back_a_third | -280
  back_one     | -840
  back_two     | -1680
}

// What the logger writes for a depth that isn't a whole millimeter.
type Rounding = to_nearest | down | up | no_label

type Small = Int where 0 <= it <= 4
type Marks = List<Mark> where it.size <= 8
data Sheet { skip: Skip, height: RowHeight, rounding: Rounding, unlabeled: Small, marks: Marks }
type Sheets = List<Sheet> where it.size <= 4

// `top` is where the row really was, which the log only shows by its label.
data Line { top: Int, label: Int?, mark: Mark }
data Drawing { height: RowHeight, lines: List<Line> }

fn round_down(ticks: Int) -> Int { ticks.floor_div(millimeter) }
fn round_up(ticks: Int) -> Int { ticks.ceil_div(millimeter) }
fn in_meters(millimeters: Int) -> Text { "{millimeters / 1000}.{(millimeters % 1000).zero_pad(3)}" }

fn label_for(ticks: Int, rounding: Rounding) -> Int? {
  match rounding {
    :to_nearest => round_down(ticks + millimeter / 2)
    :down => round_down(ticks)
    :up => round_up(ticks)
    :no_label => if ticks % millimeter == 0 { ticks / millimeter } else { none }
  }
}

// Each page ends with a blank row, whose label gives the bottom of the row above. The pages
// whose numbers are in `lined_up` begin a row higher, as if to repeat one.
fn draw(sheets: [Sheet], lined_up: [Small] = []) -> List<Drawing> {
  var pages = List<Drawing>(), end = 0
  for number, sheet in sheets {
    if number > 0 and lined_up.any(chosen => chosen == number) {
      end -= sheets[number - 1].height.ticks
    }

    start = max(0, end + sheet.skip.ticks)
    var lines = List<Line>()
    for row, mark in sheet.marks + [Mark.blank] {
      end = start + row * sheet.height.ticks
      is_labeled = row >= min(sheet.unlabeled, sheet.marks.size - 1)
      label = if is_labeled { label_for(end, sheet.rounding) } else { none }
      lines.push(Line { top: end, label, mark })
    }

    pages.push(Drawing { height: sheet.height, lines })
  }

  pages
}

fn print(pages: [Drawing]) -> Text {
  var text = "Key: Sand = ::\nKey: Sand = ..\n"
  for page in pages {
    text.add("{page.height.line}\nDepth|Rock|Fractures|Missing|Description\n")
    for line in page.lines {
      label = line.label.map(depth => in_meters(depth)) else "     "
      mark = line.mark
      text.add("{label}| {mark.pattern} |    {mark.fracture}    |   {mark.missing}   |\n")
    }
  }

  text
}

// A row touches the millimeters from `top` up to `bottom`. From `next` on, the row below it does.
data Touch { top: Int, next: Int, bottom: Int, mark: Mark }

fn touch(top: Int, bottom: Int, mark: Mark) -> Touch {
  Touch { top: round_down(top), next: round_down(bottom), bottom: round_up(bottom), mark }
}

// Returns the exact depth of each row's top, going by the labels alone, or none if they can't say.
fn row_tops(page: Drawing) -> List<Int>? {
  first = try page.lines.find_where(line => line.label is not none)
  last = try page.lines.find_last_where(line => line.label is not none)
  start = (try page.lines[first].label) * millimeter
  var height = page.height.ticks
  if page.height.line.is_empty() {
    if first == last { return none }
    height = ((try page.lines[last].label) * millimeter - start) / (last - first)
  }

  tops = List.filled_by(page.lines.size, row => start + (row - first) * height)
  for row, line in page.lines {
    if line.label is some(label) and (label * millimeter - tops[row]).abs() >= millimeter {
      return none
    }
  }

  tops
}

// Returns the marks that touch each millimeter, the lowest last, or none if the log is at fault. A
// none among the marks is what lies outside the log.
fn read_slowly(pages: [Drawing]) -> List<List<Mark?>>? {
  var rows = List<Touch>(), log_top: Int? = none, end = 0
  for page in pages {
    first = page.lines.find_where(line => line.mark != :blank) else continue
    last = try page.lines.find_last_where(line => line.mark != :blank)
    tops = try row_tops(page)
    start = tops[first]
    if start < 0 { return none }

    var added = List.filled_by(last + 1 - first, i => {
      touch(tops[first + i], tops[first + i + 1], page.lines[first + i].mark)
    })

    if edit rows.last() is some(above) {
      ends = [round_down(end), round_up(end)]
      starts = [round_down(start), round_up(start)]
      if ends.any(depth => starts.has(depth)) {
        // They could be the same depth, so both rows touch all that lies between the roundings.
        above.next = min(ends[0], starts[0])
        above.bottom = max(ends[1], starts[1])
        added[0].top = above.next
        if above.next <= above.top { return none }
      } else if end < start {
        rows.push(touch(end, start, :blank))
      } else {
        return none
      }
    }

    rows.append(added)
    log_top = log_top else start
    end = tops[last + 1]
  }

  var depths = List.filled(round_up(end), List<Mark?>())
  for at in 0..round_up(try log_top) { depths[at].push(none) }
  for row in rows {
    for at in row.top..row.bottom { depths[at].push(row.mark) }
  }

  for at in round_down(end)..depths.size { depths[at].push(none) }
  depths
}

// Prints a line for each run of millimeters that have the same name.
fn runs(names: [Text?]) -> List<Text> {
  var lines = List<Text>(), top = 0
  for bottom in 1..=names.size {
    if bottom < names.size and names[bottom] == names[top] { continue }
    if names[top] is some(name) {
      lines.push("{in_meters(top)} {in_meters(bottom)} {bottom - top} {name}".trim())
    }

    top = bottom
  }

  lines
}

// A millimeter is listed as whatever its lowest row shows.
fn listed_as(marks: [Mark?]) -> Text? { marks[marks.size - 1].map(mark => Text(mark.material)) }

fn expected_fractures(depths: [List<Mark?>]) -> List<Text> {
  runs(depths.map(marks => {
    is_fractured = marks.any(found => found is some(mark) and mark.fracture != " ")
    if is_fractured { some(Text("")) } else { none }
  }))
}

fn fits(depths: [List<Mark?>], top: Int, length: Int) -> Bool {
  rock = listed_as(depths[top]) else return false
  top + length <= depths.size and depths[top..top + length].all(marks => {
    marks.all(
      found => found is some(mark)
        and mark is :sand | :other_sand | :shale
        and mark.material == rock
    )
  })
}

fn expected_specimens(depths: [List<Mark?>], length: Int, kerf: Int) -> List<Text> {
  var lines = List<Text>(), top = 0
  while top < depths.size {
    if fits(depths, top, length) and listed_as(depths[top]) is some(rock) {
      lines.push("{lines.size + 1} {in_meters(top)} {in_meters(top + length)} {rock}")
      top += length + kerf
    } else {
      top += 1
    }
  }

  lines
}

// The most that any plan could give, found by trying each depth both with a specimen and without.
fn most_specimens(depths: [List<Mark?>], length: Int, kerf: Int) -> Int {
  var most_from = List.filled(depths.size + kerf + 1, 0)
  for top in reverse 0..depths.size {
    most_from[top] = most_from[top + 1]
    if fits(depths, top, length) {
      most_from[top] = max(most_from[top], 1 + most_from[top + length + kerf])
    }
  }

  most_from[0]
}

// Returns a section's lines below its title and heading, with single spaces between the columns.
fn body(section: Str) -> List<Text> {
  lines = section.lines()
  lines[min(2, lines.size)..].map(line => line.words().list().join(" "))
}

// `report` is none if the program refused the log.
fn expect_model_agrees(pages: [Drawing], length: Int, kerf: Int, report: Text?) {
  expected = read_slowly(pages)
  expect (report is none) == (expected is none)
  depths = expected else return
  [intervals, fractures, plan] =
    (report else "").split_text("\n\n").list() else panic("a report has three sections")
  expect body(intervals) == runs(depths.map(marks => listed_as(marks)))
  expect body(fractures) == expected_fractures(depths)
  expect body(plan) == expected_specimens(depths, length, kerf)
  expect body(plan).size == most_specimens(depths, length, kerf)
}

test "the report matches the model" (sheets: Sheets, size: Small, kerf: Small) with scenarios {
  pages = draw(sheets)
  length = 2 * size + 1
  scenarios.run(command.main, autostart: false, () => {
    result = run_command("--length {length} --kerf {kerf}", input: print(pages))
    is_refused = result.exit_code == 1 and result.stdout == ""
    expect is_refused or (result.exit_code == 0 and result.stderr == "")
    expect_model_agrees(pages, length, kerf, if is_refused { none } else { result.stdout })
  })
}

fn report_of(pages: [Drawing], length: Int, kerf: Int, repeats: logs.Repeats = :refuse) -> Text? {
  log = logs.read(print(pages), repeats) catch _ { return none }
  plan = specimens.propose(log.core, length, kerf)
  "{reports.listing(log)}\n{reports.length_plan(plan, length, kerf)}"
}

// Without the simulated machine, there's time for many more logs.
test "the report matches the model on many more logs, without the command" (
  sheets: Sheets,
  size: Small,
  kerf: Small,
) {
  pages = draw(sheets)
  expect_model_agrees(pages, size + 1, kerf, report_of(pages, size + 1, kerf))
}

// Random logs would only sample these. The upper page's first label is rounded unless it starts at
// 4 mm, and the lower page's is on its first row or its second. Specimens of 1 mm show which
// millimeters are sound.
test "every kind of joint matches the model" {
  upper_height = each(RowHeight.all)
  lower_height = each(RowHeight.all)
  for rounding in Rounding.all {
    for start in [Skip.four, :five_thirds] {
      for skip in Skip.all {
        for unlabeled, (above, below) in [(Mark.broken_sand, Mark.shale), (:sand, :broken_shale)] {
          upper = Sheet {
            skip: start,
            height: upper_height,
            rounding,
            unlabeled: 0,
            marks: [:sand, above],
          }

          lower = Sheet { skip, height: lower_height, rounding, unlabeled, marks: [below, :shale] }
          pages = draw([upper, lower])
          expect_model_agrees(pages, 1, 0, report_of(pages, 1, 0))
        }
      }
    }
  }
}

// A skipped row is blank, and unlabeled too if the page has enough labels without it.
fn with_row_skipped(page: Drawing, row: Int) -> Drawing {
  var lines = page.lines
  lines[row] = Line { ..lines[row], label: none, mark: :blank }
  needed = if page.height.line.is_empty() { 2 } else { 1 }
  if lines.count(line => line.label is not none) < needed {
    lines[row].label = page.lines[row].label
  }

  Drawing { ..page, lines }
}

fn lies_at(page: Drawing, row: Int, top: Int, bottom: Int) -> Bool {
  tops = row_tops(page) else return false
  (tops[row] - top).abs() < millimeter and (tops[row + 1] - bottom).abs() < millimeter
}

// Returns no pages if a repeat disputes sound rock or is wrongly labeled, or a page has no scale.
fn with_repeats_skipped(pages: [Drawing]) -> List<Drawing> {
  var kept = List<Drawing>(), above: (Int, Int, Mark)? = none
  for printed in pages {
    var page = printed
    if printed.lines.find_where(line => line.mark != :blank) is some(first)
        and above is some((top, bottom, mark))
        and (lies_at(printed, first, top, bottom)
          or lies_at(with_row_skipped(printed, first), first, top, bottom))
        and read_slowly(kept + [printed]) is none {
      repeat = printed.lines[first]
      agrees = repeat.mark.fracture == " " and repeat.mark.material == mark.material
      if mark is :sand | :other_sand | :shale and not agrees { return [] }
      if repeat.label is some(label) and (label * millimeter - top).abs() >= millimeter {
        return []
      }

      page = with_row_skipped(printed, first)
    }

    if page.lines.find_last_where(line => line.mark != :blank) is some(last) {
      tops = row_tops(page) else return []
      above = (tops[last], tops[last + 1], page.lines[last].mark)
    }

    kept.push(page)
  }

  kept
}

fn expect_repeats_agree(pages: [Drawing], length: Int, kerf: Int) {
  report = report_of(pages, length, kerf, :skip_for_cutting)
  expect_model_agrees(with_repeats_skipped(pages), length, kerf, report)

  // The option changes nothing in a log that's accepted without it.
  if report_of(pages, length, kerf) is some(plain) {
    expect report == plain and report_of(pages, length, kerf, :skip_for_listing) == plain
  }
}

test "with repeats skipped, the report matches the model" (
  sheets: Sheets,
  lined_up: List<Small>,
  size: Small,
  kerf: Small,
) {
  expect_repeats_agree(draw(sheets, lined_up), size + 1, kerf)
}

// Random logs would only sample these. The second page may have nothing but its repeat, or a blank
// row below it, and the third repeats what was drawn last.
test "every kind of repeat, and of near miss, matches the model" {
  upper_height = each(RowHeight.all)
  height = each(RowHeight.all)
  lower_marks: List<Marks> = [[:sand], [:sand, :broken_shale], [:sand, :blank, :shale]]
  for rounding in Rounding.all {
    for start in [Skip.nothing, :five_thirds] {
      for skip in Skip.all {
        for unlabeled, marks in lower_marks {
          upper = Sheet {
            skip: start,
            height: upper_height,
            rounding,
            unlabeled: 0,
            marks: [:shale, :sand],
          }

          lower = Sheet { skip, height, rounding, unlabeled, marks }
          last = Sheet { ..lower, skip: :nothing, marks: [marks[marks.size - 1], :sand] }
          expect_repeats_agree(draw([upper, lower], [1]), 1, 0)
          expect_repeats_agree(draw([upper, lower, last], [1, 2]), 1, 0)
        }
      }
    }
  }
}

// This needs no rule for what a repeat is. The lower page has two labels of its own, but a poor
// scale may put the copy too far out of line to be skipped.
test "a copied row's label, rounded either way, never moves the page that it's copied to" {
  height = each(RowHeight.thirds, :thirds_by_labels, :five, :five_by_labels)
  var accepted = 0
  for rounding in Rounding.all {
    for start in [Skip.nothing, :a_third, :a_half, :five_thirds] {
      for unlabeled in 0..=3 {
        upper = Sheet { skip: start, height, rounding, unlabeled: 0, marks: [:shale, :sand] }
        lower = Sheet { ..upper, skip: :nothing, unlabeled, marks: [:sand, :lost, :sand, :shale] }
        pages = draw([upper, lower])
        plain = report_of(pages, 1, 0) else continue
        last = pages[0].lines[1]
        for label in [round_down(last.top), round_up(last.top)] {
          copied = Drawing { height, lines: [Line { ..last, label }] + pages[1].lines }
          report = report_of([pages[0], copied], 1, 0, :skip_for_cutting) else continue
          expect report == plain
          accepted += 1
        }
      }
    }
  }

  expect accepted > 0
}

type Labeling = Rounding where it is not :no_label
type Stated = RowHeight where it is :thirds | :five

// The model goes by the labels, as the program has to. This goes by where the rows really were.
test "rounded labels open no gap between pages, and mislead the saw by under a millimeter" (
  sheets: List<(Stated, Small, Mark, Marks)>,
  rounding: Labeling,
) {
  var meeting = List<Sheet>()
  for (height, unlabeled, first, rest) in sheets.first_items(4) {
    skip: Skip = if meeting.is_empty() { :five_thirds } else { :nothing }
    marks = ([first] + rest).first_items(8).map(mark => if mark == :blank { :sand } else { mark })
    meeting.push(Sheet { skip, height, rounding, unlabeled, marks })
  }

  if meeting.is_empty() { return }
  pages = draw(meeting)
  log = logs.read(print(pages))
  expect not log.intervals.any(interval => interval.material is :not_logged)
  for specimen in specimens.propose(log.core, 2, 0) {
    for page in pages {
      for line in page.lines.filter(line => line.mark != :blank) {
        overlap = min(specimen.bottom * millimeter, line.top + page.height.ticks)
          - max(specimen.top * millimeter, line.top)
        is_sound = line.mark.material == specimen.rock and line.mark.fracture == " "
        expect is_sound or overlap < millimeter
      }
    }
  }
}

table Kind | rock: Str {
  any_rock | ""
  sand     | "Sand"
  shale    | "--"
}

type Offset = Int where 0 <= it <= 40

// The length and the count are each one more than is drawn. To is `reach` + 1 below From.
data Wish { is_disc: Bool, size: Small, extra: Small?, kind: Kind, from: Offset?, reach: Offset? }
type Wishes = List<Wish> where 1 <= it.size <= 6

fn Wish.name(self) -> Text {
  if @is_disc { "Disc" } else { "UCS" }
}

fn Wish.length(self) -> Int { @size + 1 }
fn Wish.count(self) -> Int? { @extra.map(extra => extra + 1) }
fn Wish.wanted(self) -> Text { @count().map(count => "{count}") else "all" }
fn Wish.to(self) -> Int? { @reach.map(reach => (@from else 0) + reach + 1) }

fn print_order(wishes: [Wish]) -> Text {
  var text = "Test,Length,Count,Rock,From,To\n"
  for wish in wishes {
    from = wish.from.map(depth => in_meters(depth)) else ""
    to = wish.to().map(depth => in_meters(depth)) else ""
    text.add("{wish.name()},{wish.length()},{wish.wanted()},{wish.kind.rock},{from},{to}\n")
  }

  text
}

data Cut { name: Text, top: Int, bottom: Int }

// Blanks out each millimeter that isn't the request's free rock.
fn free_rock(depths: [List<Mark?>], wish: Wish, earlier: [Cut], kerf: Int) -> List<List<Mark?>> {
  List.filled_by(depths.size, at => {
    is_free = fits(depths, at, 1)
      and (wish.kind == :any_rock or listed_as(depths[at]) == Text(wish.kind.rock))
      and (wish.from else 0) <= at < (wish.to() else depths.size)
      and not earlier.any(cut => cut.top - kerf <= at < cut.bottom + kerf)
    blank: List<Mark?> = [none]
    if is_free { depths[at] } else { blank }
  })
}

fn stretch_length(free: [List<Mark?>], at: Int) -> Int {
  var top = at, last = at
  while top > 0 and fits(free, top - 1, 2) { top -= 1 }
  while fits(free, last, 2) { last += 1 }
  last + 1 - top
}

fn expected_tops(free: [List<Mark?>], wish: Wish, kerf: Int) -> List<Int> {
  var tops = List<Int>()
  for top in 0..free.size {
    if fits(free, top, wish.length()) and tops.all(above => above + wish.length() + kerf <= top) {
      tops.push(top)
    }
  }

  tops.sort_by(top => (stretch_length(free, top), top))
  if wish.count() is some(count) { tops.truncate(count) }
  tops
}

fn expect_order_agrees(pages: [Drawing], wishes: [Wish], kerf: Int) {
  depths = read_slowly(pages) else return
  var cuts = List<Cut>(), summary = List<Text>()
  for wish in wishes {
    free = free_rock(depths, wish, cuts, kerf)
    tops = expected_tops(free, wish, kerf)
    for top in tops {
      cuts.push(Cut { name: wish.name(), top, bottom: top + wish.length() })
    }

    // What's found is counted by trying every way of cutting, and not from `tops`.
    most = most_specimens(free, wish.length(), kerf)
    found = min(most, wish.count() else most)
    rock = if wish.kind == :any_rock { "(any)" } else { wish.kind.rock }
    summary.push("{wish.name()} {rock} {wish.length()} {wish.wanted()} {found}")
  }

  listed = cuts.sorted_by(cut => cut.top).map(cut => {
    number = cuts.count(other => other.name == cut.name and other.top <= cut.top)
    span = "{in_meters(cut.top)} {in_meters(cut.bottom)} {cut.bottom - cut.top}"
    "{cut.name}-{number} {span} {listed_as(depths[cut.top]) else "?"}"
  })

  core = logs.read(print(pages)).core
  requests = orders.parse(print_order(wishes))
  plan = plans.cut_order(core, requests, kerf)
  report = reports.order_plan(requests, plan, kerf)
  expect report.split_text("\n\n").map(section => body(section)) == [summary, listed]

  // Later requests make no difference to earlier ones.
  for count in 0..requests.size {
    expect plans.cut_order(core, requests[..count], kerf) == plan[..count]
  }
}

test "an order's tables match the model" (sheets: Sheets, wishes: Wishes, kerf: Small) {
  expect_order_agrees(draw(sheets), wishes, kerf)
}

type Bed = Mark where it is :sand | :other_sand | :shale | :broken_sand
type Beds = List<(Bed, Small)> where 3 <= it.size <= 10

// Many random logs are refused, or have too little sound rock for requests to compete over.
test "an order's tables match the model on thicker beds" (beds: Beds, wishes: Wishes, kerf: Small) {
  for height in [RowHeight.one, :thirds] {
    sheets = beds.map(((bed, extra)) => {
      marks = List<Mark>.filled(extra + 1, bed)
      Sheet { skip: :nothing, height, rounding: :down, unlabeled: 0, marks }
    })

    expect read_slowly(draw(sheets)) is not none
    expect_order_agrees(draw(sheets), wishes, kerf)
  }
}
