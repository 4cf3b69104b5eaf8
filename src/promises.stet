// The rules that a user relies on, stated from the log's text to the lists that are printed. They
// don't mention the core, so they hold across each step between the two. `log.document` is the
// text's pages, in which `read` claims to have skipped nothing but repeats, and only if asked to.
part of logs

import ./cores { Core }
import ./depths { Depth, Length }
import ./drawings { end_of, rock_by_key, rounded_down, rounded_up, start_of }
import ./intervals { FractureZone, Interval }
import ./orders { Request }
import ./pages { Document, Page }
import ./plans
import ./readings { is_reached }
import ./repeat_rules
import ./specimens { Piece }

// Whether the row at `index` covers any of the depth from `top` to `bottom`, however little.
spec fn touches(page: Page, index: Int, top: Int, bottom: Int) -> Bool {
  rounded_down(page, index) < bottom and top < rounded_up(page, index + 1)
}

// Whether each row beside the specimen shows its rock, with no fracture and no missing mark, and
// none of it is in depth that the pages skip.
spec fn is_drawn_sound(document: Document, specimen: Piece) -> Bool {
  (every depth in specimen.top..specimen.bottom { is_reached(document.pages, depth) })
    and every page in document.pages {
      every index, printed in page.rows {
        if start_of(page) <= index < end_of(page)
            and touches(page, index, specimen.top, specimen.bottom) {
          printed.pattern.size > 0
            and not printed.is_fractured
            and not printed.is_missing
            and specimen.rock == rock_by_key(printed, document.key)
        }
      }
    }
}

// Both ways of cutting claim that their specimens are sound in the core. This carries that back to
// the pages.
proof fn sound_rock_is_drawn_sound(core: Core, document: Document) {
  require readings.is_reading(core.rows, document.pages, document.key)
  claim every piece: Piece {
    if specimens.is_sound(core, piece) { is_drawn_sound(document, piece) }
  }

  prove every piece: Piece {
    every depth in piece.top..piece.bottom {
      if specimens.is_sound(core, piece) { is_reached(document.pages, depth) }
    }
  } by {
    cores.rows_cover(core, core.rows.size, depth)
  }
}

pub proof fn specimens_are_sound(text: Str, repeats: Repeats, length: Length, kerf: Depth) {
  claim if read(text, repeats) returns log
      and specimens.propose(log.core, length, kerf) returns plan {
    every specimen in plan { is_drawn_sound(log.document, specimen) }
  }

  if read(text, repeats) returns log { sound_rock_is_drawn_sound(log.core, log.document) }
}

pub proof fn ordered_specimens_are_sound(
  text: Str,
  repeats: Repeats,
  requests: [Request],
  kerf: Depth,
) {
  claim if read(text, repeats) returns log
      and plans.cut_order(log.core, requests, kerf) returns plan {
    every found in plan {
      every specimen in found { is_drawn_sound(log.document, specimen) }
    }
  }

  if read(text, repeats) returns log { sound_rock_is_drawn_sound(log.core, log.document) }
}

// A specimen that's sound by the rows that were read is sound by the repeats that were skipped too,
// but for the millimeter by which they may be out of line. If a repeat's label was skipped too, its
// depth is what the page gives it both with that label and without.
pub proof fn skipping_hides_no_flaw(text: Str, specimen: Piece) {
  claim if pages.parse(text) returns document
      and read(text, :skip_for_cutting) returns log
      and is_drawn_sound(log.document, specimen) {
    every number, page in document.pages {
      first = start_of(page)
      if page != log.document.pages[number]
          and touches(page, first, specimen.top + 1, specimen.bottom - 1)
          and touches(log.document.pages[number], first, specimen.top + 1, specimen.bottom - 1) {
        printed = page.rows[first]
        not printed.is_fractured
          and not printed.is_missing
          and specimen.rock == rock_by_key(printed, document.key)
      }
    }
  }

  prove every page: Page, above: Page, index: Int, above_index: Int {
    if repeat_rules.is_near(page, index, above, above_index) {
      rounded_down(above, above_index) <= rounded_down(page, index) + 1
        and rounded_up(page, index) <= rounded_up(above, above_index) + 1
    }
  } by {
    repeat_rules.rounds_nearby(page, index, above, above_index)
  }
}

// Whether each fracture mark's whole row is in a zone.
spec fn lists_each_fracture(document: Document, zones: [FractureZone]) -> Bool {
  every page in document.pages {
    every index, printed in page.rows {
      if printed.is_fractured {
        any zone in zones {
          zone.top <= rounded_down(page, index) and rounded_up(page, index + 1) <= zone.bottom
        }
      }
    }
  }
}

// Whether a fracture mark's row touches this millimeter, or one beside it, as it may at a joint.
spec fn is_near_a_fracture(document: Document, depth: Int) -> Bool {
  any page in document.pages {
    any index, printed in page.rows {
      printed.is_fractured and touches(page, index, depth - 1, depth + 2)
    }
  }
}

pub proof fn fractures_are_listed(text: Str, repeats: Repeats) {
  claim if read(text, repeats) returns log {
    zones = intervals.fracture_zones(log.core)
    lists_each_fracture(log.document, zones) and every zone in zones {
      every depth in zone.top..zone.bottom { is_near_a_fracture(log.document, depth) }
    }
  }

  if read(text, repeats) returns log {
    prove every page in log.document.pages {
      every index, printed in page.rows {
        if printed.is_fractured { start_of(page) <= index < end_of(page) }
      }
    }

    prove every row in log.core.rows {
      if row.is_fractured {
        every depth in row.top.above..row.bottom.below { is_near_a_fracture(log.document, depth) }
      }
    }
  }
}

// Whether each row of each drawing lies in an interval of its own material. A page's last row may
// lose a millimeter to the joint below it.
spec fn lists_each_row(document: Document, listed: [Interval]) -> Bool {
  every page in document.pages {
    every index in start_of(page)..end_of(page) {
      lost = if index + 1 == end_of(page) { 1 } else { 0 }
      any interval in listed {
        drawings.is_material_of(interval.material, page.rows[index], document.key)
          and interval.top <= rounded_down(page, index)
          and rounded_down(page, index + 1) - lost <= interval.bottom
      }
    }
  }
}

pub proof fn rows_are_listed(text: Str, repeats: Repeats) {
  claim if read(text, repeats) returns log { lists_each_row(log.document, log.intervals) }
}
