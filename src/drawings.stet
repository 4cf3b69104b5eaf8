// What a page's rows say, for the claims that tie the core to them. Nothing here is built, and it
// calls none of the code that it checks.
import ./cores { Row }
import ./depths { Edge }
import ./pages { Page, PrintedRow }

pub spec fn has_core(printed: PrintedRow) -> Bool { printed.is_missing or printed.pattern.size > 0 }

// A page's drawing runs from its first row with rock or missing core to just past its last.
pub spec fn start_of(page: Page) -> Int { page.rows.find_where(row => has_core(row)) else 0 }

pub spec fn end_of(page: Page) -> Int {
  (page.rows.find_last_where(row => has_core(row)) else -1) + 1
}

pub spec fn first_label(page: Page) -> Int {
  page.rows.find_where(row => row.label is not none) else 0
}

pub spec fn last_label(page: Page) -> Int {
  page.rows.find_last_where(row => row.label is not none) else 0
}

pub spec fn label_at(page: Page, index: Int) -> Int { page.rows.get(index)?.label else 0 }

// The page's scale is `scale_millimeters` to `scale_rows`. It's the stated one, or else the one
// between its first and last labels.
pub spec fn scale_millimeters(page: Page) -> Int {
  if page.scale is some(scale) { return scale.millimeters }
  label_at(page, last_label(page)) - label_at(page, first_label(page))
}

pub spec fn scale_rows(page: Page) -> Int {
  if page.scale is some(scale) { scale.rows } else { last_label(page) - first_label(page) }
}

// The depth of a row's top, measured from the page's first label, and rounded each way.
pub spec fn rounded_down(page: Page, index: Int) -> Int {
  opaque
  offset = (index - first_label(page)) * scale_millimeters(page)
  label_at(page, first_label(page)) + offset.floor_div(max(scale_rows(page), 1))
}

pub spec fn rounded_up(page: Page, index: Int) -> Int {
  opaque
  offset = (index - first_label(page)) * scale_millimeters(page)
  label_at(page, first_label(page)) + offset.ceil_div(max(scale_rows(page), 1))
}

// Whether the page has a label and a scale, and each label is its row's depth, rounded either way.
pub spec fn labels_agree(page: Page) -> Bool {
  (any printed in page.rows { printed.label is not none })
    and 1 <= scale_rows(page) <= scale_millimeters(page)
    and every index, printed in page.rows {
      if printed.label is some(depth) {
        rounded_down(page, index) <= depth <= rounded_up(page, index)
      }
    }
}

// Whether `edge` is exactly the top of the row at `index`.
pub spec fn is_top_of(edge: Edge, page: Page, index: Int) -> Bool {
  edge.above == rounded_down(page, index) and edge.below == rounded_up(page, index)
}

// Whether the row has the printed row's rock, by the key, and its marks.
pub spec fn has_marks_of(row: Row, printed: PrintedRow, key: Map<Text, Text>) -> Bool {
  row.is_fractured == printed.is_fractured and match row.material {
    :missing => printed.is_missing
    :not_logged => not has_core(printed)
    :rock(name) => has_core(printed)
      and not printed.is_missing
      and name == (key.get(printed.pattern) else printed.pattern)
  }
}
