# Notes

## Open questions
- **What do the lab's real logs look like?** SPEC.md gives no sample, so the layout in README.md is
  our own. A log that doesn't fit it is refused, with the line at fault.
- **Are two beds with the same pattern a change of rock?** We take the rock strip as the only
  authority. A second description beside an unbroken pattern doesn't split the layer, so a specimen
  may cross it.
- **Is depth that the log skips an error?** We list it as a gap that's "not logged", and cut nothing
  from it. So a lost page shows as a gap, and doesn't stop the rest from being read.

## Rules that must always hold
1. Layers and gaps cover the logged depth exactly, in whole millimeters, without overlap.
2. No specimen includes a fracture, missing core or a change of rock. A fracture mark rules out the
   entire depth covered by its row.
3. Every specimen has the length that I asked for, and no two share any rock.
4. I'm offered as many specimens as the sound rock can give.
5. Each page is read at its own scale, and a log whose depths contradict each other is refused.
6. A description stays whole and goes to the layer that it describes, however far it spills. If
   that layer is in doubt, I'm told.
