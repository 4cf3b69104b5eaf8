// What a page's rows say, for the claims that tie the core to them. Nothing here is built, and it
// calls none of the code that it checks.
import ./cores { Material, Row }
import ./depths { Edge }
import ./pages { Page, PrintedRow }

pub spec fn is_drawn(printed: PrintedRow) -> Bool { printed.is_missing or printed.pattern.size > 0 }

// A page's drawing runs from its first row with rock or missing core to just past its last.
pub spec fn start_of(page: Page) -> Int { page.rows.find_where(row => is_drawn(row)) else 0 }

pub spec fn end_of(page: Page) -> Int {
  (page.rows.find_last_where(row => is_drawn(row)) else -1) + 1
}

pub spec fn first_label(page: Page) -> Int {
  page.rows.find_where(row => row.label is not none) else 0
}

pub spec fn last_label(page: Page) -> Int {
  page.rows.find_last_where(row => row.label is not none) else 0
}

pub spec fn label_at(page: Page, index: Int) -> Int { page.rows.get(index)?.label else 0 }

// The page's scale is `scale_millimeters` to `scale_rows`. It's the stated one, or else the one
// between its first and last labels.
pub spec fn scale_millimeters(page: Page) -> Int {
  if page.scale is some(scale) { return scale.millimeters }
  label_at(page, last_label(page)) - label_at(page, first_label(page))
}

pub spec fn scale_rows(page: Page) -> Int {
  if page.scale is some(scale) { scale.rows } else { last_label(page) - first_label(page) }
}

// The depth of a row's top, measured from the page's first label, and rounded each way.
pub spec fn rounded_down(page: Page, index: Int) -> Int {
  opaque
  offset = (index - first_label(page)) * scale_millimeters(page)
  label_at(page, first_label(page)) + offset.floor_div(max(scale_rows(page), 1))
}

pub spec fn rounded_up(page: Page, index: Int) -> Int {
  opaque

  claim rounded_down(page, index) <= result <= rounded_down(page, index) + 1

  offset = (index - first_label(page)) * scale_millimeters(page)
  label_at(page, first_label(page)) + offset.ceil_div(max(scale_rows(page), 1))
}

// Whether the page has a label and a scale, and each label is its row's depth, rounded either way.
pub spec fn labels_agree(page: Page) -> Bool {
  (any printed in page.rows { printed.label is not none })
    and 1 <= scale_rows(page) <= scale_millimeters(page)
    and every index, printed in page.rows {
      if printed.label is some(depth) {
        rounded_down(page, index) <= depth <= rounded_up(page, index)
      }
    }
}

// Whether `edge` is exactly the top of the row at `index`.
pub spec fn is_top_of(edge: Edge, page: Page, index: Int) -> Bool {
  edge.above == rounded_down(page, index) and edge.below == rounded_up(page, index)
}

// A pattern that isn't in the key is the name of its own rock.
pub spec fn rock_by_key(printed: PrintedRow, key: Map<Text, Text>) -> Text {
  key.get(printed.pattern) else printed.pattern
}

pub spec fn is_material_of(material: Material, printed: PrintedRow, key: Map<Text, Text>) -> Bool {
  match material {
    :missing => printed.is_missing
    :not_logged => not is_drawn(printed)
    :rock(name) =>
      is_drawn(printed) and not printed.is_missing and name == rock_by_key(printed, key)
  }
}

// Whether the row has the printed row's rock, by the key, and its marks.
pub spec fn has_marks_of(row: Row, printed: PrintedRow, key: Map<Text, Text>) -> Bool {
  row.is_fractured == printed.is_fractured and is_material_of(row.material, printed, key)
}

// Whether `edge` is the top of the row at `index`. At either end of the drawing, it may also take
// in a millimeter more each way, for the joint with another page.
pub spec fn is_edge_of(edge: Edge, page: Page, index: Int) -> Bool {
  slack = if index == start_of(page) or index == end_of(page) { 1 } else { 0 }
  rounded_down(page, index) - slack <= edge.above <= rounded_down(page, index)
    and rounded_up(page, index) <= edge.below <= rounded_up(page, index) + slack
}

// Whether a row of the core is the one at `index` in this page's drawing.
pub spec fn shows(row: Row, page: Page, index: Int, key: Map<Text, Text>) -> Bool {
  0 <= start_of(page) <= index < end_of(page) <= page.rows.size
    and has_marks_of(row, page.rows[index], key)
    and is_edge_of(row.top, page, index)
    and is_edge_of(row.bottom, page, index + 1)
}

pub spec fn has_drawing(page: Page) -> Bool { start_of(page) < end_of(page) }

// Whether the last of `after` are this page's rows as far as `end`, and the rest are `before`, with
// a joint or a gap between them.
pub spec fn is_stacked(
  before: [Row],
  after: [Row],
  page: Page,
  end: Int,
  key: Map<Text, Text>,
) -> Bool {
  start = start_of(page)
  base = after.size - (end - start)
  start < end
    and before.size <= base
    and (every i in base..after.size { shows(after[i], page, start + i - base, key) })
    and is_top_of(after[after.size - 1].bottom, page, end)
    and (every i in 0..before.size - 1 { after[i] == before[i] })
    and if before.size == 0 {
      base == 0 and is_top_of(after[0].top, page, start)
    } else {
      above = before[before.size - 1]
      kept = after[before.size - 1]
      if above.bottom.below < rounded_down(page, start) {
        base == before.size + 1
          and kept == above
          and cores.is_filler(after[base - 1])
          and is_top_of(after[base].top, page, start)
      } else {
        base == before.size
          and above.bottom.above <= rounded_up(page, start)
          and kept.top == above.top
          and kept.material == above.material
          and kept.is_fractured == above.is_fractured
          and kept.bottom == after[base].top
          and kept.bottom.above == min(above.bottom.above, rounded_down(page, start))
          and kept.bottom.below == max(above.bottom.below, rounded_up(page, start))
      }
    }
}

// A row covers at least a millimeter, so rounding can't put two edges out of order.
pub proof fn descends(page: Page, upper: Int, lower: Int) {
  require labels_agree(page)
  claim if upper < lower { rounded_up(page, upper) <= rounded_down(page, lower) }
}
