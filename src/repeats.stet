// Finds the row that's drawn again at the top of a page, so that the sheets can be lined up.
part of logs

import ./cores { Core }
import ./pages { Page, PrintedRow }
import ./scales { Ruler }

// The row at `index` on the page that `ruler` measures.
data DrawnRow { ruler: Ruler, index: Size }

fn last_drawn_row(page: Page) -> DrawnRow? {
  index = try page.rows.find_last_where(row => row.is_drawn())
  DrawnRow { ruler: ruler_of(page), index }
}

// Rubs out the page's first drawn row if it repeats `above`, which is the last in the core. The row
// keeps its place and its label, so the page's scale doesn't change.
fn skip_repeat(edit page: Page, above: DrawnRow, core: Core, key: Map<Text, Text>) {
  index = page.rows.find_where(row => row.is_drawn()) else return
  ruler = ruler_of(page)
  is_level = ruler.is_level(index, above.ruler, above.index)
    and ruler.is_level(index + 1, above.ruler, above.index + 1)
  if not is_level { return }

  // A repeat of the hole's first row can't be placed if rounding has put it just above 0 m.
  is_refused = core.overlaps(place(page, index, ruler, key)) catch _ { true }
  if not is_refused { return }
  page.rows[index] = PrintedRow {
    ..page.rows[index],
    pattern: "",
    is_fractured: false,
    is_missing: false,
    description: "",
    is_repeat: true,
  }
}
