# Notes

There are no open questions.

## Rules that must always hold
In every rule, a row's depth is the one that its page's labels and scale give. Those labels are taken
as exact, even if they were rounded, as README.md describes.

1. Layers and gaps cover the logged depth exactly, in whole millimeters, without overlap.
2. Each page is read at its own scale, and a log whose depths contradict each other is refused. With
   `--skip-repeats`, a repeat isn't a contradiction.
3. Every specimen has the length, rock and depths that I asked for, includes no fracture, gap or change
   of rock, and is at least a saw's width from every other. A fracture mark rules out the entire depth
   covered by its row.
4. I'm offered as many specimens as any way of cutting the sound rock could give. In an order, that's
   the rock that earlier requests left, and a request never gets more than its count.
5. Adding a request at the end never moves or removes an earlier one's specimens.
6. A description goes to the layer that it describes, however far it spills. If that layer is in
   doubt, I'm told. So where a spill leaves a description to spare, I'm told of each one that it may
   have displaced, whatever its run opens with, and of the run's first if it may be from a lost page.
7. A description stays whole, except at skipped depth, and except that text at the top of a page is
   never joined to an unstarred description across an empty row. Where it's split on a guess, I'm told.
8. A `(?)` mark never changes a link, an interval or a specimen. Adding a note below all other text,
   with an `@` depth or with room above it, never takes one off.
9. A log that's accepted without `--skip-repeats` gets the same report with it. Where a page's last
   drawn row is copied to the next as a repeat, the option gives the report that the log had before,
   even if the copy's label is rounded.
10. A character that can't be seen is never a rock or a mark.

## Other rules
**Depths and layers**
- Only the rock strip divides layers. A second description beside an unbroken pattern doesn't split
  the layer, so a specimen may cross it. A rock that resumes below a gap is listed as a new layer, and
  doesn't repeat the description.
- Where a row's edge falls inside a millimeter, that millimeter is listed with the lower layer. A
  fracture on either side rules it out, and so does a gap, a change of rock or the end of the log.
- Two pages are joined, with no gap, if their edges could round up or down to the same millimeter.
  The rows on both sides then count as touching each millimeter that either edge falls in. The log
  is refused if that leaves the upper row no millimeter to be listed with.
- A row has to cover at least a millimeter, and no depth is above 0 m.
- Labels on a page with no rock and no missing core are ignored. A `Scale:` line with no page below it
  is refused.
- A row that's marked missing is a gap, even if it shows a rock. A fracture on a row with no rock and
  no missing mark is refused.
- A key applies to the whole log, and can't give one pattern to two rocks. A code that's spelled
  like a name in the key is that rock.

**Descriptions**
- A description that starts above or below a page's drawn rows counts as beside the last drawn row
  above it, for its link and for the exception to the rule for spare descriptions. Unless it was
  pushed there, nothing places it, so it's marked.
- If a page after skipped depth has only one drawn row, all of its text counts as starting no lower
  than its second.
- Unstarred text is split off if it opens a page after skipped depth, even where blank rows account
  for that depth. So is text that empty rows at a page's foot or top part from an unstarred
  description, and a row with only a depth label counts as empty, as do those of a blank page.
- Text that's split off is a description with no star, whatever it's split from, so it may begin with
  an `@` depth. Without one, it's marked and listed with the layer that it starts beside. If that text
  is pushed down, it doesn't begin a new run, and isn't counted in telling whether there are too few
  descriptions, as it may be just the end of one.
- A log is refused if a description begins with an `@` that isn't a depth in the log.

**Characters**
- The characters that can't be seen are Unicode's spaces, controls and default ignorables, U+2800,
  U+1D159, U+FFF9 to U+FFFB and U+13430 to U+1343F.
- Inside a name, a pattern, a repeat's text, a `Scale:` line's value or a heading, U+2800 and U+1D159
  are spaces too. Any other character that can't be seen and isn't a space is ignored there, even a
  control character. One of those is also ignored at either end of the number in an `@` depth.
- Each tab inside a description counts as one space.
- A log has to be UTF-8, with lines that end in LF or CR LF. Any other line break inside a line is
  refused, except a form feed. It's inside the line even if only a control character or U+2800 lies
  beyond it.

**Specimens and orders**
- Specimens start at the top of each unbroken piece. The saw's width is only left between specimens,
  and not beside a fracture, a gap or a request's From or To. It reaches across a change of rock, and
  across a fracture or a gap that's narrower than it.
- A stretch is measured within the request's depths, and in full, even where its first specimen starts
  lower to clear the last one that was laid out above it.
- The log has a rock if it's listed under Material, even if all of it is fractured. A name that's only
  in the key, or only on rows that are marked missing, is "no such rock", and so is "(missing core)".
- Spaces around an order's value are ignored both inside and outside its quotes. A character that can't
  be seen is ignored at either end of the value itself. A quote inside an unquoted value is refused.
- In an order, a tab is a control character wherever it is, and so is a line break in quotes.
- Empty lines may come before an order's heading, and count when its lines are numbered. The first
  line at fault is the one that's named.
- A Count, like a Length, may have a plus sign or leading zeros. One above 2^63 - 1 is refused.
- An order has to be a file, and not `-`. A warning about a request names that file as well as the line.

**Repeats**
- A repeat is told by its exact depths, before they're rounded to millimeters. It's enough that it
  lines up either with its own label or without. The page is read without that label in both cases,
  if it has enough others, so it can leave a gap or be refused just as it would with no repeat.
- A repeat's text is the earlier row's if it has the same words, with a star or without.
- Blank rows just below a repeat count as being at the top of their page. A page that draws nothing
  but a repeat counts as drawing nothing, though it still needs a scale and a label.
- Rows under 3 mm tall may be drawn again and still pass for a joint between pages. Such a row isn't
  a repeat, so it's read as it would be without `--skip-repeats`.
