// What it means for a core to be a true reading of a log's pages. Nothing here is built.
import ./cores { Row, is_filler }
import ./drawings {
  end_of, has_drawing, is_stacked, is_top_of, labels_agree, rounded_down, rounded_up, shows,
  start_of,
}
import ./pages { Page }

pub spec fn is_reading(rows: [Row], pages: [Page], key: Map<Text, Text>) -> Bool {
  loses_nothing(rows, pages, key)
    and invents_nothing(rows, pages, key)
    and bridges_nothing(rows, pages)
    and spans_the_drawings(rows, pages, key)
    and depths_agree(pages)
}

// Whether `rows[at]` is the row at `index` in the page's drawing. The core's last row has no joint
// below it, so it has to end exactly where its drawing does.
pub spec fn is_at(rows: [Row], at: Int, page: Page, index: Int, key: Map<Text, Text>) -> Bool {
  0 <= at < rows.size
    and shows(rows[at], page, index, key)
    and (at < rows.size - 1
      or (index + 1 == end_of(page) and is_top_of(rows[at].bottom, page, index + 1)))
}

// Whether each row of each drawing is in the core.
pub spec fn loses_nothing(rows: [Row], pages: [Page], key: Map<Text, Text>) -> Bool {
  every page in pages {
    every index in start_of(page)..end_of(page) {
      any at in 0..rows.size { is_at(rows, at, page, index, key) }
    }
  }
}

// Whether each row of the core was drawn, or else only says that its depth wasn't logged.
pub spec fn invents_nothing(rows: [Row], pages: [Page], key: Map<Text, Text>) -> Bool {
  every at in 0..rows.size {
    is_filler(rows[at]) or any page in pages {
      any index in start_of(page)..end_of(page) { is_at(rows, at, page, index, key) }
    }
  }
}

// Whether some page's drawing touches the millimeter that begins at `depth`.
pub spec fn is_reached(pages: [Page], depth: Int) -> Bool {
  any page in pages {
    has_drawing(page)
      and rounded_down(page, start_of(page)) <= depth < rounded_up(page, end_of(page))
  }
}

// Whether no joint has stretched a row over a millimeter that no page reaches.
pub spec fn bridges_nothing(rows: [Row], pages: [Page]) -> Bool {
  every row in rows {
    is_filler(row) or every depth in row.top.above..row.bottom.below { is_reached(pages, depth) }
  }
}

// Whether the core starts and ends with a drawing, and no drawing ends below it.
pub spec fn spans_the_drawings(rows: [Row], pages: [Page], key: Map<Text, Text>) -> Bool {
  (if rows.size > 0 {
    (any page in pages {
      has_drawing(page) and is_top_of(rows[0].top, page, start_of(page))
    }) and any page in pages { is_at(rows, rows.size - 1, page, end_of(page) - 1, key) }
  })
    and every page in pages {
      if has_drawing(page) {
        rows.size > 0 and rounded_down(page, end_of(page)) <= rows[rows.size - 1].bottom.above
      }
    }
}

// Whether each page's labels fit its scale, and it starts no higher than any before it ends, but
// for rounding.
pub spec fn depths_agree(pages: [Page]) -> Bool {
  every number, page in pages {
    if has_drawing(page) {
      labels_agree(page) and every above in pages[..number] {
        if has_drawing(above) {
          rounded_down(above, end_of(above)) <= rounded_up(page, start_of(page))
        }
      }
    }
  }
}

// A reading of some pages, with the next page stacked below it, is a reading of them all.
pub proof fn one_more_page(
  before: [Row],
  after: [Row],
  pages: [Page],
  count: Int,
  key: Map<Text, Text>,
) {
  require 0 <= count < pages.size, is_reading(before, pages[..count], key)

  spec page = pages[count]

  require if has_drawing(page) {
    labels_agree(page) and is_stacked(before, after, page, end_of(page), key)
  } else {
    after == before
  }

  claim is_reading(after, pages[..count + 1], key)

  if has_drawing(page) {
    spec done = pages[..count]
    spec now = pages[..count + 1]
    spec base = after.size - (end_of(page) - start_of(page))

    // The new rows are in place, and the joint leaves each earlier one where it was.
    prove every index in start_of(page)..end_of(page) {
      is_at(after, base + index - start_of(page), page, index, key)
    }

    prove every earlier in done {
      every at in 0..before.size {
        every index in start_of(earlier)..end_of(earlier) {
          if is_at(before, at, earlier, index, key) { is_at(after, at, earlier, index, key) }
        }
      }
    }

    // The page's rows lie between its two ends.
    prove every index in start_of(page)..end_of(page) + 1 {
      rounded_down(page, start_of(page)) <= rounded_down(page, index)
        and rounded_up(page, index) <= rounded_up(page, end_of(page))
    } by {
      // Depth grows from the page's top to this row.
      drawings.descends(page, start_of(page), index)

      // It grows from there to the page's foot too.
      drawings.descends(page, index, end_of(page))
    }

    prove loses_nothing(after, now, key)
    prove invents_nothing(after, now, key)

    // Each millimeter of a joint is reached by the page above it or the page below.
    prove every depth: Int {
      if is_reached(done, depth) { is_reached(now, depth) }
    }

    prove if before.size > 0 {
      above = before[before.size - 1]
      above.bottom.below <= above.bottom.above + 1
        and every depth in above.top.above..above.bottom.below { is_reached(now, depth) }
    }

    prove every at in 0..after.size {
      is_filler(after[at])
        or every depth in after[at].top.above..after[at].bottom.below { is_reached(now, depth) }
    } by {
      // A row below the joint is one of this page's own, so the page reaches it.
      prove if at > base { shows(after[at], page, start_of(page) + at - base, key) }
    }
  }
}
