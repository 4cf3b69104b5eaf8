// Reads a whole log, by placing each page's rows at their depths.
import ./cores { Core, Material, Row }
import ./depths { meters }
import ./intervals { Interval }
import ./pages { Page, PrintedRow }
import ./problems
import ./scales { Label, Ruler }

pub data StripLog { core: Core, intervals: List<Interval> }

pub fn read(text: Str) -> StripLog {
  document = pages.parse(text)
  var core = Core.new()
  for page in document.pages { add_page(edit core, page, document.key) }
  if core.rows.is_empty() {
    fail problems.at(1, "the log shows no rock and no missing core")
  }

  StripLog { intervals: intervals.layers_and_gaps(core), core }
}

fn add_page(edit core: Core, page: Page, key: Map<Text, Text>) {
  // A page that only finishes a description needs no scale.
  if not page.rows.any(row => row.is_drawn()) { return }

  ruler = scales.fit(page.heading_line, page.scale, labels_of(page))
  for index, printed in page.rows {
    if not printed.is_drawn() { continue }
    row = place(printed, index, ruler, key)
    core.add(row) catch overlap {
      fail problems.at(
        printed.line,
        "this row starts at {meters(row.top.above)} m, but the log has already reached {meters(overlap.bottom.below)} m",
      )
    }
  }
}

fn labels_of(page: Page) -> List<Label> {
  var labels = List<Label>()
  for row, printed in page.rows {
    if printed.label is some(depth) { labels.push(Label { line: printed.line, row, depth }) }
  }

  labels
}

fn place(printed: PrintedRow, index: Size, ruler: Ruler, key: Map<Text, Text>) -> Row {
  top = ruler.top_of(index) else fail scales.out_of_range(printed.line)
  bottom = ruler.top_of(index + 1) else fail scales.out_of_range(printed.line)

  rock = key.get(printed.pattern) else printed.pattern

  // A pattern beside a missing mark is only the logger's guess at what was lost.
  material: Material = if printed.is_missing { :missing } else { :rock(rock) }
  Row { top, bottom, material, is_fractured: printed.is_fractured }
}
