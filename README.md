# striplog

striplog is a command for a rock testing lab. It reads a strip log, which is a text drawing of a
borehole's core, with depth going down the page. It lists the layers, gaps and fractures with their
depths, and puts each description with its layer. It also proposes where to cut unbroken specimens
for testing.

## An example
From the top of this project, build the command, and ask it for specimens that are 140 mm long, cut
with a saw that's 3 mm wide:

    stet build -o tmp/striplog
    tmp/striplog examples/bh7.txt --length 140 --kerf 3

It reads this log:

```
Borehole BH-7, North Quarry
Key: Sandstone = ::::::
Key: Shale = ------
Key: Coal = ######
Key: Limestone = _|__|_
Key: Limestone = __|__|

Depth | Rock   | Fractures | Missing | Description
------+--------+-----------+---------+--------------------------
12.0  | :::::: |           |         | * Pale yellow, fine,
      | :::::: |           |         |   cross-bedded, with
      | :::::: |           |         |   mica on the bedding
      | ###### |     /     |         |   planes.
      | ------ |           |         | * Bright, brittle.
12.5  | ------ |           |         | * Dark gray, laminated.
      |        |           |  XXXXX  | * Washed out.
      | _|__|_ |           |         | * Gray, shelly, with

Scale: 50 mm per row
Depth | Rock   | Fractures | Missing | Description
------+--------+-----------+---------+--------------------------
12.8  | __|__| |           |         |   calcite veins.
      | _|__|_ |           |         |
      | __|__| |     \     |         | * @12.9 Iron-stained joint.
      | _|__|_ |           |         |
13.0  | __|__| |           |         |
      | _|__|_ |           |         |
```

It prints this report:

```
Layers and gaps
Top (m)  Bottom (m)  Length (mm)  Material        Description
 12.000      12.300          300  Sandstone       Pale yellow, fine, cross-bedded, with mica on the bedding planes.
 12.300      12.400          100  Coal            Bright, brittle.
 12.400      12.600          200  Shale           Dark gray, laminated.
 12.600      12.700          100  (missing core)  Washed out.
 12.700      13.100          400  Limestone       Gray, shelly, with calcite veins.
                                                  Iron-stained joint.

Fractures
Top (m)  Bottom (m)  Length (mm)
 12.300      12.400          100
 12.900      12.950           50

5 specimens of 140 mm, allowing 3 mm for each saw cut
No.  Top (m)  Bottom (m)  Rock
  1   12.000      12.140  Sandstone
  2   12.143      12.283  Sandstone
  3   12.400      12.540  Shale
  4   12.700      12.840  Limestone
  5   12.950      13.090  Limestone
```

The coal's description was pushed down beside the shale by the long one above it, and is listed with
the coal all the same. Where such a link is in doubt, the report marks it `(?)`, and you get a warning.

## What's proved, and what's only tested
The compiler proves these rules for any log that's accepted, starting from its rows as they were read:
- The layers and gaps cover the logged depth exactly, in whole millimeters, and never overlap.
- The whole row of each fracture mark is listed as fractured.
- No specimen includes a fracture, a gap or a change of rock.
- Each specimen has the length that you asked for, and is at least a saw's width from every other.
- With `--length`, no other way of cutting the core gives more specimens.

Reading the text and printing the report are only tested, and so is that a good log is accepted. It's
also only tested that a description goes to the right layer, or else is marked, and there are known
cases in which a wrong one isn't.

The proofs go by the depths that each page's labels and scale give, so a rounded label can still put
part of a fracture in a specimen. With `--skip-repeats`, they're about the rows that aren't skipped.

That's enough to start with. The rest of this page is the fine print, which includes the
[limits](#limits) and [the proofs and tests in full](#the-proofs-and-tests-in-full).

## Options and exit codes
The command reads the log from the file that you name, or from standard input if you name none.
- `--length MM` proposes specimens of that length.
- `--order FILE` cuts a whole lab order in its place. With neither, you just get the layers, gaps and
  fractures.
- `--kerf MM` is the width of the saw's cut, and is 0 unless you give it.
- `--skip-repeats` is for logs whose pages begin with the last row of the page before.

The exit code is 1 for a fault in the log, whose line is named. It's 2 for a bad option, a bad order
or an unreadable file, and 3 if the output couldn't be written. A warning leaves it at 0.

## Cutting an order
An order asks for several kinds of specimen at once:

    tmp/striplog examples/bh7.txt --order examples/order.csv --kerf 3

That reads the same log, and this order:

```
Test,Length,Count,Rock,From,To
UCS,140,2,Sandstone,,
Triaxial,110,1,Limestone,,
Disc,27,3,,,
```

After the layers, gaps and fractures, it prints:

```
Order
Test      Rock       Length (mm)  Wanted  Found
UCS       Sandstone          140       2      2
Triaxial  Limestone          110       1      1
Disc      (any)               27       3      3

6 specimens, allowing 3 mm for each saw cut
Label       Top (m)  Bottom (m)  Length (mm)  Rock
UCS-1        12.000      12.140          140  Sandstone
UCS-2        12.143      12.283          140  Sandstone
Disc-1       12.400      12.427           27  Shale
Disc-2       12.430      12.457           27  Shale
Triaxial-1   12.950      13.060          110  Limestone
Disc-3       13.063      13.090           27  Limestone
```

An order is CSV as a spreadsheet saves it, in UTF-8, with exactly that heading. Spaces around values
and lines whose fields are all empty are ignored. Each further line is a request:
- **Test** is a name, which requests may share. Specimens with one name are numbered down the hole.
- **Length** is in millimeters.
- **Count** is a whole number from 1, or `all`.
- **Rock** is a name as it's listed under Material, or empty for any rock. Its spaces may be of any
  kind but a tab, and zero-width characters are ignored.
- **From** and **To** are depths in meters, and From has to be less than To. The whole specimen lies
  between them, and may touch either. An empty one sets no limit.

The order is checked before the log. One that breaks these rules, has a control character in a value
or has no request is refused, and the file and any line at fault are named.

Requests are served in the file's order, so put the most important first. Each one's free rock is the
unbroken rock of its kind, within its depths, less earlier specimens and a saw's width above and
below each. As many specimens as fit are laid out in that, from the top down. If that's more than
Count, those in the shortest stretches are kept, shallower first on a tie, which saves long pieces
for later requests. They stay where they were laid out, and the others use no rock.

A request is short if it finds fewer than Count, or none for `all`. It keeps what it found, and gets
a warning that names its line, and says "no such rock" if the log has none of that name. Later
requests are still served.

## How a log is drawn
- **A page** begins with the heading above, and ends at a blank line, a ruled line, a form feed or
  the next heading. Each row needs four bars, in line with the heading's. Other text between pages,
  such as a title, is ignored if it has no bar.
- **Depth** is in meters, and a label gives the top of its row. A page needs two labels, or one label
  and a line above its heading such as `Scale: 50 mm per row` or `Scale: 1 m per 3 rows`. It never
  takes its scale from an earlier page. Every label has to be less than a millimeter from where the
  scale puts it, and pages mustn't overlap, except by a repeat that's skipped.
- **A rounded label** moves the rows, since a page's first label is taken as exact, and so is its last
  if there's no `Scale:` line. With that line, every row is off by as much as the first label is.
  Without it, the scale is off too, so the error grows with each row beyond the labels. At 1 m per 3
  rows, with only the labels 0.000 and 0.333, a fracture 60 rows down is listed 20 mm too high, and a
  specimen may take in part of it. To avoid that, give each page a `Scale:` line and a first label
  that's exact.
- **Rock** is drawn on every row, as a pattern or a code. A different pattern is a different rock,
  unless `Key:` lines give both the same name. In names and patterns, each space of any kind counts as
  a plain one, and direction marks and other zero-width characters are ignored. Names that differ only
  so are one rock, which is listed with plain spaces.
- **Any mark** under Fractures or Missing applies to the whole row. Depth that's skipped or left
  blank between drawn rows is listed as a gap that's "not logged", however fine the scale.
- **A character that can't be seen** counts as blank at either end of a line, a strip or a name, so
  it's never a rock or a mark. That includes a zero-width space, the blank braille pattern (U+2800) and
  control characters. But a stray line break inside a line is refused.
- **A description** begins at a `*` or after an empty row, and carries on down the strip, even onto the
  next page or below the last layer. It belongs to the layer or gap that it starts beside, unless it's
  pushed down.
- **A description is pushed down** if there's at most one empty row between it and the one above, not
  counting rows with nothing drawn or written at a page's top or foot. It then goes to the first layer
  that was passed over without one, if there is such a layer.
- **An `@` depth** settles where a description goes. Begin it with a depth in its layer, as in
  `* @12.35 Bright, brittle.` Any kind of space may follow the depth. Do that for a description that's
  marked `(?)`, and for a note on a joint or a gap, if it's pushed down.
- **At the foot or top of a page,** only a description that begins with a star carries on over rows with
  nothing drawn or written. Where one with no star would have, the text after those rows is split off.
  It's listed with the layer that it starts beside, and is marked `(?)` unless it begins with an `@`
  depth. With no such row between them, text carries on from one page to the next, star or no star,
  and there's no warning. So give a star to a new description at the top of a page.

## Skipping repeats
Some contractors begin a page by drawing the last row of the page before again, so that the sheets
can be lined up. `--skip-repeats` reads such a log, alone or with any of the other options.

Where a page would be refused for overlapping, its first drawn row is a **repeat** if its top and its
bottom are each less than a millimeter from those of the last row drawn before it. Some pages may
have one and others not. Any other overlap is still refused, such as two rows that are drawn again,
or a first row that starts at the same depth but is half as tall.
- The log is read as though that line weren't there, with no warning. Its depth is listed once, as
  the earlier page draws it. Lines are still numbered as in the file.
- It keeps its place on its page's scale. Its label, if it has one, has to be less than a millimeter
  from the top of the row that it repeats.
- Where the page has enough labels without the repeat's, it's read by those alone. That takes two,
  or one and a `Scale:` line.
- Where the page needs the repeat's label, it counts like any other. If it's rounded, it then moves
  the page, which can cost specimens with no warning. Give the page another label that's exact.
- It isn't an empty row. A description carries on past it, star or no star, and its text isn't printed
  twice.

A repeat may leave out the earlier row's text and marks. But the log is refused, and both lines are
named, if skipping it would lose something that matters:
- text that isn't the earlier row's, whatever its spaces and zero-width characters
- a fracture mark, where the earlier page draws sound rock
- with `--length` or `--order`, missing core or another rock, where the earlier page draws sound rock.

So a repeat that only says "(cont.)" is refused. With neither `--length` nor `--order`, one that shows
missing core or another rock is skipped with no warning.

Only a drawn row can be a repeat. If a row that holds nothing but text is copied, that text is printed
twice, with no warning.

## When a link is in doubt
A link from a description to its layer is marked `(?)`, and gets a warning, by any of five rules.
src/doubts.stet has the code for them.

**Nothing places it.** Such text is always marked. It may be the end of a description from a lost page.

**There are too few descriptions to go round.** One that's pushed past a whole layer or gap can be
marked if a layer is left with none. In that count, a later description is included only if it has no
`@` depth, and it and all between are pushed down. An `@` note in the middle of a spill doesn't stop
the count.

**There are too many.** One that's pushed past a whole layer or gap can also be marked if a later one
is left over.

**It crosses skipped depth.** A pushed-down description is marked if it goes to anything above depth
that the pages skip, and starts below the last row that's drawn above that gap. It may be a note on
the gap, or be about a layer on a page that was lost.

**A spare description may have displaced it.** A note that's pushed down can take a layer's place, so
that each description after it slips by one.
- **A run** is a description and all that are pushed down after it, one after another, over pages
  too. One that has an `@` depth, or isn't pushed down, begins a new run.
- A pushed-down description is **spare** if it goes to the same layer or gap as the one before it, or
  to a rock that resumes below a gap.
- A spare one is marked, and so is every pushed-down one above it in its run. The exception is any
  that starts beside the layer or gap that the run's first description went to, so long as it and all
  before it in the run went there too.
- A run may have **begun on a lost page** if its first description has no `@` depth, and starts no
  lower than the second drawn row of a page after skipped depth. Each of its spare descriptions is
  marked, and so are all above them in the run, the first too, with no exception.

A wrong link can still go unmarked:
- if a note takes the place of a layer that has no description of its own, so that none is spare
- if a layer has no description, but there seem to be enough to go round, because of a pushed-down
  note in the same spill, or an earlier `@` note on the layer that's left short
- if an `@` note in its spill comes between it and the place where there are too few descriptions
- if the slip ends with a description on a gap, where it looks like the gap's own
- if an `@` depth or more than one empty row ends the run before it reaches a spare description
- if it comes under the exception above, but is about something higher than its run's first
- if it has no star and opens a page, and is joined to a description that ends the page before,
  because that one has a star or there's no empty row between them
- if a page is lost and no depth is skipped, as when it's the first or the last that's drawn
- if it's from a lost page, but its run has none to spare, or starts below the second drawn row of
  the page after the gap, or on a later page
- if it's pushed down from a layer above the one that an `@` note before it went to, since that layer
  has then lost its turn
- if it starts on an undrawn row at the top of its page, and so counts as beside the page before
- if it wasn't pushed down, but was written beside the wrong layer or given the wrong depth. That
  includes `* @45 degrees, joint.`, which goes to the layer at 45 m.

Text that's split off at a page break also costs the layers above it their turn, so the descriptions
that are pushed down after it can go to a lower layer than their own.

## Limits
None of these gives a warning.
- **A file holds one hole.** Titles are ignored, so a second hole's pages are read as more of the first,
  unless they overlap it. A layer, and a specimen, can then reach from one hole into the other.
- **Text between pages is dropped if it has no `|`.** That includes a whole page that's drawn with
  `│` (U+2502) in its place, and the end of a description that's written below a page's closing rule.
- **Whatever is drawn under Rock is rock,** and may be cut. That includes a pattern that the key calls
  "Core loss", and a row with a `/` in its pattern. Mark those under Missing and Fractures.
- **A ruled line has to cross the depth strip.** One that leaves it blank is read as a row of fractured,
  missing core.
- **A rounded label is taken as exact,** as "How a log is drawn" describes.
- **Only one order is cut at a time.** A second `--order` replaces the first, so put all the requests
  in one file.
- **An order's Test names are compared exactly.** Two that differ only by a no-break space are numbered
  separately, so two labels can look the same.

## The proofs and tests in full
The proofs begin once the log has been split into pages and rows, and the options and any order have
been read. They end at the lists that are then printed. So the rules for characters that can't be
seen, and for text that looks the same, are only tested. src/promises.stet states the rules on layers,
fractures and specimens in terms of the log's rows.

**Layers, gaps and fractures.** For any log that's accepted:
- Each drawn row keeps its rock, by the key, and its marks. Its depth is rounded by less than a
  millimeter. Where two pages meet, its edge may take in one millimeter more.
- Layers and gaps go from the top of the first row to the bottom of the last, in whole millimeters,
  with no hole and no overlap. Each shows what its rows show.
- A blank row between drawn ones on a page is listed as "not logged". So is a millimeter between pages
  that neither touches.
- Each fracture mark's whole row is in the list of fractures. Nothing else is, but for that rounding.
- Each drawn page's labels agree with its scale, and pages overlap only by rounding, which is less
  than 2 mm. That's checked on every call, and it's proved that no log is accepted otherwise.

**Specimens,** with `--length` or among all of an order's requests:
- A specimen lies inside the log, and takes in nothing that's "not logged". Every row that it touches,
  by however little, is of the specimen's own rock, with no fracture and no missing mark.
- Each has the requested length, and any two are at least a saw's width apart.
- With `--length`, no other plan that keeps those rules has more specimens.
- In an order, each is of its request's rock, and within its depths.
- A request never gets more than its count. If it gets fewer, or is for `all`, no other way of
  cutting what earlier requests left would give it more.
- Adding requests at the end never moves or removes an earlier one's specimens.

In judging whether more specimens could be cut, a millimeter that's in doubt where two pages meet
counts as touched by the rows on both sides. That an order keeps the specimens in the shortest
stretches, how it labels them, and which requests get a warning are only tested.

**Repeats.** With `--skip-repeats`, the rules above hold for the rows that aren't skipped, and:
- A skipped row is its page's first drawn one. Its top and bottom are each less than a millimeter
  from those of the last row drawn before it, going by its page's labels either with its own or
  without. Its own is less than a millimeter from that row's top.
- Its page keeps its `Scale:` line and its other rows, and keeps that label only if it needs it.
- No log is accepted if a skipped row has a fracture mark where the earlier page draws sound rock.
  That's checked on every call.
- No specimen reaches more than a millimeter into a skipped row that shows a fracture, missing core or
  another rock. If its label isn't needed, that's the depth that the row covers both with the label
  and without. This needs the stricter check which `--length` and `--order` turn on, and turning it on
  is only tested.

It's only tested that every repeat is skipped, that none of its text is lost or printed twice, and
that the option changes nothing in a log that's accepted without it. So is that copying a row to the
next page as a repeat doesn't change the report, even if its label is rounded.

**Descriptions.** It isn't proved that a pushed-down description goes to the right layer, or that
it's marked whenever it doesn't. Gathering lines into descriptions and reading their `@` depths are
only tested. So is telling where each starts, and whether it's pushed down, has nothing to place it,
or lies below skipped depth, and by how many rows. From there on, these are proved:
- Linking descriptions to layers doesn't drop, repeat or alter any.
- One with an `@` depth goes to the layer or gap at that depth. Any other goes to the one that it
  starts beside, or if it's pushed down, perhaps to a layer above that no earlier one went to.
- Text that nothing places is marked, and one with an `@` depth never is. Any other that isn't pushed
  down is marked only if it opens a run that may have begun on a lost page, and has one to spare.
- A spare description is marked, and so are the pushed-down ones above it in its run, but for the
  exception under "When a link is in doubt". That exception never covers one that has moved from where
  it starts, or gone to another layer or gap than the description before it.
- In a run that may have begun on a lost page, a spare one and all above it are marked.
- A pushed-down description that goes back above skipped depth is marked.
- Marking a description changes nothing else about any link.

The marks for too few or too many descriptions to go round are only tested. So is that a note below
all other text, with an `@` depth or with room above it, never takes a mark off.

The tests compare the report, or the refusal, with a slow model on random logs, whose pages may meet
inside a millimeter, have rounded labels and begin with repeats. They also look for unmarked wrong
links in random logs with notes, `@` depths, skipped depth and lost pages, and compare where text is
joined or split at a page break with another model. They read a 12 km log of 1.2 million rows, with
repeats and without, which takes about a second and 350 MB. The log and the report are both held in
memory, and each specimen takes about 250 bytes more, or 430 in an order.

Random orders are compared with a slow model too, and the tests cut fifty requests from two 12 km
logs. An order's time grows with its requests times the log's unbroken pieces. Fifty take about a
second on 240,000 pieces, and under ten on 1.2 million.
