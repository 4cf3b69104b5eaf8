# Notes

## Open questions
- **What do the lab's real logs look like?** SPEC.md gives no sample, so the layout in README.md is
  our own. A log that doesn't fit it is refused, with the line at fault.
- **Are two beds with the same pattern a change of rock?** We take the rock strip as the only
  authority. A second description beside an unbroken pattern doesn't split the layer, so a specimen
  may cross it.
- **Is depth that the log skips an error?** We list it as a gap that's "not logged", and cut nothing
  from it. So a lost page shows as a gap, and doesn't stop the rest from being read.

## Rules that must always hold
1. Layers and gaps cover the logged depth exactly, in whole millimeters, without overlap.
2. No specimen includes a fracture, missing core or a change of rock. A fracture mark rules out the
   entire depth covered by its row.
3. Every specimen has the length that I asked for, and no two share any rock.
4. I'm offered as many specimens as the sound rock can give.
5. Each page is read at its own scale, and a log whose depths contradict each other is refused.
6. A description stays whole and goes to the layer that it describes, however far it spills. If
   that layer is in doubt, I'm told.

## Other rules
- Where a row's edge falls inside a millimeter, that millimeter is listed with the lower layer. A
  fracture on either side rules it out, and so does a gap, a change of rock or the end of the log.
- Pages whose edges differ only by that rounding are joined, with no gap.
- A row has to cover at least a millimeter, and no depth is above 0 m.
- A page never takes its scale from an earlier one. A `Scale:` line with no page below it is refused.
- A row that's marked missing is a gap, even if it shows a rock.
- A fracture on a row with no rock and no missing mark is refused.
- A key applies to the whole log, and can't give one pattern to two rocks.
- A description counts as pushed down if there's at most one empty row between it and the one above.
- A rock that resumes below a gap is listed as a new layer, and doesn't repeat the description.
- Text is in doubt if it starts above or below a page's drawn rows without having been pushed there,
  or has no star and opens a page that follows skipped depth. A doubt doesn't change the exit code.
- Specimens start at the top of each unbroken piece. The saw's width is left between specimens, but
  not beside a fracture or a gap.
- A log has to be UTF-8.
