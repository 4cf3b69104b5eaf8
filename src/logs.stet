// Reads a whole log, by placing each page's rows at their depths.
part promises, repeats

import ./cells { Placement }
import ./cores { Core, Material, Row }
import ./depths { Depth, meters }
import ./descriptions
import ./drawings {
  end_of, first_label, has_marks_of, is_stacked, is_top_of, label_at, labels_agree, last_label,
  rounded_down, rounded_up, start_of,
}
import ./intervals { Interval }
import ./links { Link }
import ./pages { Document, Page, PrintedRow }
import ./problems
import ./readings { is_reading }
import ./repeat_rules { is_last_drawing, skips_a_repeat, skips_only_repeats }
import ./scales { Label, Ruler }

pub data StripLog {
  core: Core,
  intervals: List<Interval>,
  links: List<Link>,
  document: ProofOnly<Document>,  // The pages that were read, with any repeats skipped.
}

pub fn StripLog.has_rock(self, name: Str) -> Bool {
  @intervals.any(interval => interval.material is :rock(listed) and listed == name)
}

pub fn read(text: Str, repeats: Repeats = :refuse) -> StripLog {
  // The core holds what the pages draw, and nothing else.
  claim if succeeds {
    is_reading(result.core.rows, result.document.pages, result.document.key)
  }

  // Those are the text's own pages, but for their repeats if they're to be skipped.
  claim if succeeds and pages.parse(text) returns parsed {
    identical(result.document.key, parsed.key)
      and (if repeats is :refuse { result.document.pages == parsed.pages })
      and skips_only_repeats(
        result.document.pages,
        parsed.pages,
        parsed.key,
        repeats is :skip_for_cutting,
      )
  }

  claim if succeeds { result.intervals == intervals.layers_and_gaps(result.core) }

  var document = pages.parse(text)
  (core, placements) = stack_pages(edit document, repeats)
  layers_and_gaps = intervals.layers_and_gaps(core)
  top = layers_and_gaps.first()?.top
    else fail problems.at(1, "the log shows no rock and no missing core")
  written = descriptions.gather(cells.of_pages(document.pages, placements), top)
  StripLog {
    links: links.link(written, layers_and_gaps),
    intervals: layers_and_gaps,
    core,
    document: proof_only(document),
  }
}

// Returns the core, and where each page's drawing went in it. Repeats are skipped on the way, since
// a row can only be one if it doesn't fit below the core so far.
fn stack_pages(edit document: Document, repeats: Repeats) -> (Core, List<Placement?>) {
  claim if succeeds { is_reading(result.0.rows, document.pages, document.key) }
  claim if succeeds {
    identical(document.key, old document.key)
      and (if repeats is :refuse { document.pages == old document.pages })
      and skips_only_repeats(
        document.pages,
        old document.pages,
        document.key,
        repeats is :skip_for_cutting,
      )
  }

  var core = Core.new(), placements = List<Placement?>(), last_drawn: DrawnRow? = none
  spec parsed = document
  for number in 0..document.pages.size {
    // The core so far is a true reading of the pages so far.
    invariant is_reading(core.rows, document.pages[..number], document.key)

    // The pages still to come are as they were printed.
    invariant every later in number..parsed.pages.size {
      document.pages[later] == parsed.pages[later]
    }

    // In those above, only repeats have been skipped.
    invariant skips_only_repeats(
      document.pages,
      parsed.pages,
      parsed.key,
      repeats is :skip_for_cutting,
    )

    // `last_drawn` is the foot of the last page that draws.
    invariant if last_drawn is some(above) {
      repeats is not :refuse
        and is_last_drawing(document.pages, above.page_number, number)
        and is_foot_of(above, document.pages[above.page_number])
    }

    spec done = document.pages[..number]
    if last_drawn is some(above) {
      skip_repeat(edit document.pages[number], above, core, document.key, repeats)
    }

    if repeats is not :refuse {
      last_drawn = last_drawn_row(document.pages[number], number) else last_drawn
    }

    prove document.pages[..number] == done

    spec before = core.rows
    placements.push(add_page(edit core, document.pages[number], document.key))
    proof readings.one_more_page(before, core.rows, document.pages, number, document.key)
  }

  (core, placements)
}

// Returns none if the page draws nothing.
fn add_page(edit core: Core, page: Page, key: Map<Text, Text>) -> Placement? {
  // The core's last edge isn't a joint yet, so it's no wider than rounding makes it.
  proved require if core.rows.last() is some(last) { last.bottom.below <= last.bottom.above + 1 }

  claim if succeeds and not drawings.has_drawing(page) { core.rows == old core.rows }
  claim if succeeds and drawings.has_drawing(page) {
    labels_agree(page) and is_stacked(old core.rows, core.rows, page, end_of(page), key)
  }

  // A page that only finishes a description needs no scale.
  first = page.rows.find_where(row => row.is_drawn()) else return none
  last = page.rows.find_last_where(row => row.is_drawn()) else panic("a row is drawn")
  ruler = ruler_of(page)
  rows_above = core.rows.size
  var row_tops = List<Depth>()

  // Blank rows are added too. If one were skipped, it could pass for rounding between two pages.
  prove first == start_of(page) and last + 1 == end_of(page)
  for index in first..last + 1 {
    invariant if index == first {
      core.rows == old core.rows
    } else {
      is_stacked(old core.rows, core.rows, page, index, key)
    }

    add_row(edit core, place(page, index, ruler, key), page.rows[index].line)
    row_tops.push(core.rows[core.rows.size - 1].top.above)
  }

  // The core fills any skipped depth with a row of its own, above the page's first.
  added = core.rows[rows_above]
  skipped_from = if added.material is :not_logged { some(added.top.above) } else { none }
  Placement { first_row: first, row_tops, skipped_from }
}

fn add_row(edit core: Core, row: Row, line: Int) {
  core.add(row) catch overlap {
    start = meters(row.top.above)
    reached = meters(overlap.bottom.below)
    fail problems.at(
      line,
      "this row starts at {start} m, but the log has already reached {reached} m",
    )
  }
}

spec fn is_ruler_of(ruler: Ruler, page: Page) -> Bool {
  ruler.anchor.row == first_label(page)
    and ruler.anchor.depth == label_at(page, first_label(page))
    and ruler.scale.millimeters == drawings.scale_millimeters(page)
    and ruler.scale.rows == drawings.scale_rows(page)
}

// The ruler and the claims round a row's exact depth in the same way.
proof fn rounds_alike(ruler: Ruler, page: Page, index: Int) {
  require is_ruler_of(ruler, page)

  spec exact = scales.scaled_top(ruler, index)
  spec rows = ruler.scale.rows
  claim rounded_down(page, index) * rows <= exact < (rounded_down(page, index) + 1) * rows
  claim (rounded_up(page, index) - 1) * rows < exact <= rounded_up(page, index) * rows
}

fn ruler_of(page: Page) -> Ruler {
  claim if succeeds { is_ruler_of(result, page) and labels_agree(page) }

  labels = labels_of(page)
  ruler = scales.fit(page.heading_line, page.scale, labels)
  prove every label in labels {
    rounded_down(page, label.row) <= label.depth <= rounded_up(page, label.row)
  } by {
    rounds_alike(ruler, page, label.row)
  }

  ruler
}

fn labels_of(page: Page) -> List<Label> {
  claim every index, printed in page.rows {
    if printed.label is some(depth) {
      any label in result { label.row == index and label.depth == depth }
    }
  }

  claim every label in result {
    label.row < page.rows.size and page.rows[label.row].label == label.depth
  }

  claim if result.size > 0 {
    result[0].row == first_label(page) and result[result.size - 1].row == last_label(page)
  }

  var labels = List<Label>()
  for row, printed in page.rows {
    if printed.label is some(depth) { labels.push(Label { line: printed.line, row, depth }) }
  }

  labels
}

fn place(page: Page, index: Size, ruler: Ruler, key: Map<Text, Text>) -> Row {
  require index < page.rows.size
  proved require is_ruler_of(ruler, page)
  claim if succeeds { has_marks_of(result, page.rows[index], key) }
  claim if succeeds {
    is_top_of(result.top, page, index) and is_top_of(result.bottom, page, index + 1)
  }

  proof rounds_alike(ruler, page, index)
  proof rounds_alike(ruler, page, index + 1)
  printed = page.rows[index]
  top = ruler.top_of(index) else fail scales.out_of_range(printed.line)
  bottom = ruler.top_of(index + 1) else fail scales.out_of_range(printed.line)

  // A pattern beside a missing mark is only the logger's guess at what was lost.
  material: Material = if printed.is_missing {
    :missing
  } else if printed.is_drawn() {
    :rock(rock_of(printed, key))
  } else {
    :not_logged
  }

  Row { top, bottom, material, is_fractured: printed.is_fractured }
}

fn rock_of(printed: PrintedRow, key: Map<Text, Text>) -> Text {
  key.get(printed.pattern) else printed.pattern
}
