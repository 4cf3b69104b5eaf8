# Reviews

The bugs below are fixed, and the owner has settled each question. A repeat's rounded label is now
read only where its page needs it. The rest stay as built, and README.md gives those limits.

## 2027-01-07, at 25bef0b

### What was tried
All of it was run through the built program.
- 4,000 random logs and orders against a model written for this review, with exact fractions, changes
  of scale, skipped depth, saw widths and ties. Every specimen matched, and no word of a description
  was lost or doubled. Each log was run again with `--skip-repeats`, with and without copied rows.
  With labels that are exact, the report never changed.
- 9,000 random logs whose right links were known. Where there were no notes, every wrong link was
  marked. With notes, it found bug 1.
- Odd text in descriptions, labels and orders: bars, `Key:`, unseen and right-to-left characters,
  quotes, and the largest depth, length, count and saw width.
- A log twice over, two holes in one file, a file cut short, a link, a slow pipe, the report piped
  back in, and a full or closed output.
- Logs of 1.2 million rows or 200,000 pages, and an order of 1,000 requests. None took 4 seconds.

No panic was seen, and no fault in a layer, a gap or a specimen beyond the rounded labels below.

### Bugs
**1. A note lower down takes the marks off descriptions that have slipped.** With no options:

```
Depth | Rock | Fractures | Missing | Description
1.0   | SST  |           |         | * Pale sandstone.
1.1   | CLAY |           |         |
      | COAL |           |         | * Bright coal.
      | SHL  |           |         | * Dark shale.
      | LST  |           |         | * Gray limestone.
      | LST  |           |         |
      | LST  |           |         |
      | LST  |     /     |         | * Joint, clean.
```

Each description starts on its own layer's first row, and the thin clay has none. The program prints
this, with no `(?)`, no warning and exit code 0:

```
Top (m)  Bottom (m)  Length (mm)  Material  Description
  1.000       1.100          100  SST       Pale sandstone.
  1.100       1.200          100  CLAY      Bright coal.
  1.200       1.300          100  COAL      Dark shale.
  1.300       1.400          100  SHL       Gray limestone.
  1.400       1.800          400  LST       Joint, clean.
```

The coal's, shale's and limestone's descriptions should go to their own layers, or else be marked and
warned of. Rule 6 of NOTES.md says "If that layer is in doubt, I'm told". Delete the joint's text, and
the same three links are all marked, though that note says nothing about them. The marks are also lost
if the note has an `@` depth, as README.md advises, or is on a later page. README.md's list of what can
go unmarked doesn't cover this: the note is on its right layer, and takes no other layer's place.

**2. A repeat is refused if its text differs only by a no-break space.** This is minor, as the
refusal names both lines. With `--skip-repeats`, and U+00A0 in place of `~`:

```
Depth | Rock | Fractures | Missing | Description
1.0   | SST  |           |         | * Pale sandstone,
1.1   | SST  |           |         | fine grained,

Depth | Rock | Fractures | Missing | Description
1.1   | SST  |           |         | fine~grained,
1.2   | SST  |           |         | hard.
```

It should list one layer, "Pale sandstone, fine grained, hard.", since NOTES.md says that a repeat's
text is the earlier row's "if it has the same words, whatever its spaces". It exits with 1, and says
"line 6: this row repeats line 3, but shows text that isn't there".

### For the owner to decide
README.md or NOTES.md allows each of these, but each was seen, and could hurt a user.
1. **Should a repeat's rounded label be allowed to cost specimens?** At 1 m per 3 rows, end a page
   with the row labeled 0.667, and draw a meter each of two sound rocks on the next, from 1.000.
   `--length 1000` offers both. Copy that last row to the second page and add `--skip-repeats`, and it
   offers neither, with no warning. The ticket says that copying mustn't change the report. This is
   NOTES.md's second open question.
2. **Should a repeat that disagrees with the earlier page be refused?** One whose text is just
   "(cont.)" has the whole log refused, though the ticket says to read on as though that line weren't
   there. One that shows missing core or another rock is dropped with no warning if nothing is being
   cut. This is NOTES.md's first open question.
3. **Should text that looks like part of the log be dropped as a title?** A last page that's drawn
   with `│` (U+2502) in place of `|` vanishes, with its layers. So does the end of a description that's
   written without bars below a page's closing rule. Both exit with 0 and no warning.
4. **Should two holes in one file be read as one?** If BH-1's page ends at 1.2 m, and BH-2's starts
   there in the same rock, they make one layer, and a specimen is proposed across the two.
5. **Should a rounded label get a warning?** With only the labels 0.000 and 0.333, a fracture at
   20.000 to 20.333 m is listed at 19.980 to 20.313 m, and `--length 999` starts a specimen at 20.313 m.
   An earlier ticket settled this as built.
6. **Are README.md's unmarked wrong links acceptable?** Each of these had no mark:
   - A pushed-down note on a joint became the description of a clay that had none.
   - A pushed-down "Dark shale." went to the gap below the shale, after a note had taken its place.
   - The same slip put "Dark shale." on a coal whose own description had an `@` depth.
   - After `* @1.25 Joint.` in a shale, the pushed-down description of the coal above went to the shale.
   - An unstarred "Dark shale." at the top of a page was joined to the starred sandstone before it.
   - With the first page lost, the end of its last description went to the next page's first layer.
   - "* Dark shale," on an undrawn row at the top of the shale's page went to the page before's rock.
   - `* @45 degrees, joint.` went to the layer at 45 m, as "degrees, joint."

## 2027-01-07, a second review, at 88ae4ba

The code is as it was at 25bef0b, so the two bugs above are still open. This review looked elsewhere.

### What was tried
All of it was run through the built program.
- 30,000 random logs whose right links were known, with and without stars, `@` depths and empty rows
  at a page's foot. About 9,000 had lost a page from the middle, and those found bug 1.
- 20,000 order lines with stray quotes, commas and spaces, against a reader written for this review.
  Each was read the same, or refused by both.
- Names as they're printed against names as they're ordered, control characters in the strips, ruled
  lines of other shapes, a page with no rows, and a copied row that holds only text.
- Options that are repeated, shortened or oddly spelled, odd file names, an order from a pipe, and a
  closed input.
- A description of 400,000 lines, a line of 20 MB, 400,000 keys, 100,000 skips, 400,000 doubts and
  10,000 short requests. None took 4 seconds, and no warning was lost.

No panic was seen. README.md's account of what's proved wasn't checked again.

### Bugs
**1. A description from a lost page goes to the layer below the gap, with no warning.** With no
options, this log is read rightly, and the coal is "Bright coal":

```
Depth | Rock | Fractures | Missing | Description
1.0   | SST  |           |         | * Pale sandstone.
1.1   | SST  |           |         |
      | SST  |           |         |

Depth | Rock | Fractures | Missing | Description
1.3   | CLAY |           |         | * Soft clay,
1.4   | CLAY |           |         | with roots
      | COAL |           |         | and silt.

Depth | Rock | Fractures | Missing | Description
1.6   | SHL  |           |         | * Bright coal.
1.7   | SHL  |           |         | * Dark shale.
      | SHL  |           |         |
```

Delete the middle page, and the program prints this, with no `(?)`, no warning and exit code 0:

```
Top (m)  Bottom (m)  Length (mm)  Material      Description
  1.000       1.300          300  SST           Pale sandstone.
  1.300       1.600          300  (not logged)
  1.600       1.900          300  SHL           Bright coal.
                                                Dark shale.
```

"Bright coal." should be marked and warned of. It opens a page after skipped depth, and the shale has
a description to spare. Rule 6 of NOTES.md says "If that layer is in doubt, I'm told", and README.md
only excuses a lost page if "no depth is skipped". Write "fine." on the sandstone's second row, and
both of the shale's descriptions are marked, though that row says nothing about the lost page. It
happens in logs without stars too, where the text starts on the page's second row.

**2. Some characters that can't be seen are read as rock, and a specimen is cut from the gap.** This
is minor, as they're rare. With `--length 100`, and U+2800 (the blank braille pattern) in place of `~`:

```
Depth | Rock | Fractures | Missing | Description
1.0   | SST  |           |         |
1.1   | ~    |           |         |
1.2   | SST  |           |         |
```

1.100 to 1.200 m should be "(not logged)", with two specimens in all, as it is with a zero-width space.
NOTES.md says that a character that can't be seen is "never a rock or a mark by itself". The program
lists a rock whose name looks empty, and proposes a third specimen there, with no warning. A NUL, DEL
or ESC that's added to the blank strip does the same, and is listed as U+FFFD. Under Fractures, U+2800
is a fracture.

**3. A rock that's ordered exactly as it's listed can be "no such rock".** This is minor, as there's
a warning. The log has U+200E in place of `~`, a direction mark that's common in Hebrew and Arabic text:

```
Key: Shale~ 2 = SHL
Depth | Rock | Fractures | Missing | Description
1.0   | SHL  |           |         |
1.1   | SHL  |           |         |
```

Material lists `Shale 2`, without the mark. The request `UCS,100,1,Shale 2,,` should find a specimen,
since README.md says that Rock is "a name exactly as it's listed under Material". It finds none, and
warns that "the log has no such rock: Shale 2". A name with a tab in it fails too when it's copied
from the list, and an order can't hold the tab itself.

### For the owner to decide
Each of these was seen, and could hurt a user, but could be what you want.
1. **Should loss or a fracture that's drawn in the rock strip be cut?** With `Key: Core loss = XXXX`,
   a row of `XXXX` under Rock gives a specimen of "Core loss". With `Key: Fracture = /`, a row of
   `:/::` among `::::` is a sound rock of its own, and gives one too. There's no warning.
2. **Should a second `--order` be refused?** `--order a.csv --order b.csv` cuts only b.csv, with no
   warning, so its specimens may take the rock that a.csv needs.
3. **Should a copied row that holds only text be skipped?** If a page's last row has nothing drawn and
   says "with no", and it's copied to the next page, `--skip-repeats` prints "with no with no mica."
   with no warning. It isn't a drawn row, so it's no repeat, and rule 14 wins over rule 13.
4. **Should text that's split off at a page break cost the layers above it their turn?** Without stars,
   let a sandstone's text run past a thin clay to a coal on the next page, with the clay's, coal's and
   shale's pushed down after it. All are linked rightly. Add one empty row at the first page's foot, and
   all three go to the shale. They're marked, but README.md sends each to "the first layer that was
   passed over without one".
5. **Should a ruled line that leaves the depth strip blank be a row?** Under the first heading,
   `      |------|-----------|---------|-----` is listed as fractured missing core above the log's
   real top, and its dashes open the first description. There's no warning.
