// What it means to skip a log's repeats, and nothing else. Nothing here is built, and it calls none
// of the code that it checks.
import ./drawings {
  end_of, first_label, has_drawing, is_drawn, label_at, rock_by_key, rounded_down, rounded_up,
  scale_millimeters, scale_rows, start_of,
}
import ./pages { Page, PrintedRow }

// The exact depth of a row's top, multiplied by the scale's rows to make it whole.
spec fn scaled_depth(page: Page, index: Int) -> Int {
  label_at(page, first_label(page)) * scale_rows(page)
    + (index - first_label(page)) * scale_millimeters(page)
}

// Whether the tops of two rows are less than a millimeter apart.
pub spec fn is_near(page: Page, index: Int, other: Page, other_index: Int) -> Bool {
  rows = scale_rows(page)
  other_rows = scale_rows(other)
  apart = scaled_depth(page, index) * other_rows - scaled_depth(other, other_index) * rows
  rows >= 1 and other_rows >= 1 and apart.abs() < rows * other_rows
}

pub proof fn rounds_nearby(page: Page, index: Int, other: Page, other_index: Int) {
  claim if is_near(page, index, other, other_index) {
    rounded_down(other, other_index) <= rounded_down(page, index) + 1
      and rounded_up(page, index) <= rounded_up(other, other_index) + 1
  }

  if is_near(page, index, other, other_index) {
    spec rows = scale_rows(page)
    spec other_rows = scale_rows(other)
    prove scaled_depth(page, index) < (rounded_down(page, index) + 1) * rows
    prove (rounded_up(page, index) - 1) * rows < scaled_depth(page, index)
    prove rounded_down(other, other_index) * other_rows <= scaled_depth(other, other_index)
    prove scaled_depth(other, other_index) <= rounded_up(other, other_index) * other_rows
  }
}

// Whether the repeat is as sound as the original, if that's sound rock.
pub spec fn is_as_sound(
  repeat: PrintedRow,
  original: PrintedRow,
  key: Map<Text, Text>,
  is_for_cutting: Bool,
) -> Bool {
  if not original.is_fractured and not original.is_missing {
    not repeat.is_fractured
      and if is_for_cutting {
        not repeat.is_missing and rock_by_key(repeat, key) == rock_by_key(original, key)
      }
  }
}

// Whether the page has enough labels for its scale, without any on the row at `index`.
spec fn has_other_labels(page: Page, index: Int) -> Bool {
  any first in 0..page.rows.size {
    first != index
      and page.rows[first].label is not none
      and (page.scale is not none or any second in first + 1..page.rows.size {
        second != index and page.rows[second].label is not none
      })
  }
}

// Whether `kept` is the page with its first drawn row skipped. That row keeps its place but draws
// nothing, and its label is left only if the page needs it.
pub spec fn skips_first_row(kept: Page, page: Page) -> Bool {
  kept.scale == page.scale
    and kept.rows.size == page.rows.size
    and every index in 0..page.rows.size {
      if index == start_of(page) {
        not is_drawn(kept.rows[index])
          and if has_other_labels(page, index) {
            kept.rows[index].label is none
          } else {
            kept.rows[index].label == page.rows[index].label
          }
      } else {
        kept.rows[index] == page.rows[index]
      }
    }
}

pub spec fn lies_on_foot(page: Page, index: Int, above: Page) -> Bool {
  is_near(page, index, above, end_of(above) - 1) and is_near(page, index + 1, above, end_of(above))
}

// Whether `kept` skips the page's first drawn row, and that repeats the last one of `above`. Its
// depth may be taken with its own label or without.
pub spec fn skips_a_repeat(
  kept: Page,
  page: Page,
  above: Page,
  key: Map<Text, Text>,
  is_for_cutting: Bool,
) -> Bool {
  has_drawing(page)
    and has_drawing(above)
    and skips_first_row(kept, page)
    and (lies_on_foot(kept, start_of(page), above) or lies_on_foot(page, start_of(page), above))
    and (if page.rows[start_of(page)].label is some(depth) {
      rounded_down(above, end_of(above) - 1) <= depth <= rounded_up(above, end_of(above) - 1)
    })
    and is_as_sound(page.rows[start_of(page)], above.rows[end_of(above) - 1], key, is_for_cutting)
}

// Whether no page after the one at `above` draws anything, until the one at `number`.
pub spec fn is_last_drawing(pages: [Page], above: Int, number: Int) -> Bool {
  0 <= above < number <= pages.size
    and every between in above + 1..number { not has_drawing(pages[between]) }
}

pub spec fn skips_only_repeats(
  kept: [Page],
  pages: [Page],
  key: Map<Text, Text>,
  is_for_cutting: Bool,
) -> Bool {
  kept.size == pages.size and every number in 0..pages.size {
    kept[number] == pages[number] or any above in 0..number {
      is_last_drawing(kept, above, number)
        and skips_a_repeat(kept[number], pages[number], kept[above], key, is_for_cutting)
    }
  }
}
