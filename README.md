# Do the Blanks Hold

Before a statistical table is released, its confidential cells are replaced by an x. The totals are still
published, though, and a reader can use them to narrow a blank down, or even to work it out. This web page
finds the smallest and the largest whole number that each blank could hold, and tells you whether any of
them is given away. It runs in the browser with no server, and your table stays in its tab.

## Run it

The page is written in Stet, whose pages are experimental, and it has been tried only in Chromium.

    stet run        # serves the page, and prints its address
    stet release    # writes the site to site/dist

## Check a table

Paste a table from a spreadsheet, or open or drop a CSV file. It needs a row and a column of totals, and an
`x` in each confidential cell. To try it, press "Paste a table", paste this, and press "Check the blanks".

```
Province, Mining, Brewing, Total
Manitoba,      x,       x,    12
Alberta,       x,       x,    30
Total,        25,      17,    42
```

The verdict is **"Yes. The totals give away none of the 4 blanks."** Each x is replaced by its *bounds*.

| | Mining | Brewing | Total |
|-|-|-|-|
| Manitoba | 0–12 | 0–12 | 12 |
| Alberta | 13–25 | 5–17 | 30 |
| Total | 25 | 17 | 42 |

Alberta has at least 13 mines, for instance, since there are 25 in all and Manitoba can't have more than 12.
Click a blank, or move to it with the arrow keys, to see three kinds of evidence for its bounds.

- **The completed tables** fill in every blank, and reach both extremes.
- **The arithmetic** shows how a reader would get there, so that you can check it by hand.
- **The network** draws the rows, the columns and up to 30 blanks, with the flow that moves this one.

Now press Edit, type 7 over Manitoba's first x, and check the blanks again. The verdict becomes **"No. The
totals give away 3 of 3 blanks."** They can only be 5, 18 and 12, so they're marked as *exposed*.

When a blank is exposed or tight, the page suggests more cells to blank. You can try those or any other
cell, undo a change, copy the revised table, and download every blank's bounds. The download has the values
of the exposed cells in it, so keep it confidential.

## How far to trust it

Any bounds that the page works out are right for the table as it was read. The search that finds them isn't
proved, but **its answers are checked on every call, and the checks are proved right.** The verdict is proved
to follow from the bounds. Reading your text is partly proved and partly tested, and what's drawn on the
screen is only tested. [What is proved and what is only tested](#what-is-proved-and-what-is-only-tested) has
the details.

The verdict covers this table alone, and says so. Another table, or a subtotal whose parts you haven't
marked, can give away a blank that holds here.

## The rules and limits

A *line* is a row or a column.

### Cells and totals

- **A cell** is an x or a whole number below a trillion, which may be grouped by commas or spaces. Anything
  else, such as an empty cell or `..`, is refused by name.
- **Numbers are exact,** with no allowance for rounding. Totals that can't be met stop the analysis, and so
  does a rounded table that doesn't add up.
- **Text around the table** is left out with a note, if it's above or below and has only one cell in each row.
  If the first row is one cell shorter than the rest, it's taken to have lost its empty corner, and a note
  says so.
- **There's one row and one column of totals,** and they may be blank too. They're never guessed, but are
  known by the names below, and the page says which it took unless the name has "Total" in it and comes first
  or last. They're shown and copied last, and the other lines keep their order.

### Names

- **The names for the totals** are these, whatever their capitals or punctuation. A table that lacks one, in
  its rows or in its columns, is refused, and the refusal says which.
  - Total, Totals, Totaux, Grand total, Overall total, and Total général.
  - Canada, Sum, All, All industries, All sectors, All businesses, All sizes, All regions, All provinces and
    territories, Ensemble, Ensemble du Canada, Ensemble des industries, and Toutes (les) industries.
  - One of each, as in "Total, all industries".
  - Any of those with a footnote of one digit. More could be a part's code, as in "Total 31-33".
- **A line with such a name is never a subtotal or a part.** A second one is refused, so an ordinary "Canada"
  above a "Total" has to be renamed.
- **A name may be a number,** such as an industry's code, if the totals are named too. Otherwise the names
  are taken to be missing, and the table is refused unless it has no names at all. Such a table has its totals
  last, and gets a note that says so. A line with no name is given one, such as "Row 3".
- **A part whose name is repeated** has its subtotal's name added wherever it's named outside the table, as
  in "Small (West)". That goes for the download too.
- **A long name is cut off** on the screen after a few lines of text, so that each table has room for three
  rows besides its totals. A code at its end stays in view. The name is whole in its tooltip, above the
  evidence for any of its cells, in Edit, and in the tables on paper. The network cuts a name shorter still.
- **Copy** puts a `'` before a name that a spreadsheet would run as a formula. It's taken off again when a
  table with tabs between its cells is read.

### Subtotals

A subtotal is a line that has parts, and it's exactly their sum. Parts may have parts. The totals add up the
lines that are part of no subtotal. The names alone say which is which, by dots or by codes.

**Dots.** A name that begins with dots is a part of the nearest line before it with fewer dots. It's refused
unless there is such a line, with just one dot fewer, and that isn't the totals. Dots may have spaces between
them, and "…" counts as three, since a spreadsheet makes it of them. The page doesn't show the dots, but Edit
and Copy keep them. This table gets "No", since Ontario's blanks can only be 21 and 9.

```
Province, Mining, Brewing, Total
Atlantic,      4,       8,    12
.NS,           x,       x,     5
.NB,           x,       x,     7
Ontario,       x,       x,    30
Total,        25,      17,    42
```

**Codes.** On a side that has no dots, a name may end in a code of two or more digits in square brackets.
It's a part of the line with the longest shorter code that begins its own, wherever that stands. A range of
two-digit codes counts as each of them. Two lines with the same code are refused. This table gets "No" too,
since Manufacturing's blank can only be 11, and Mining's can only be 3 and 19.

```
Industry,               MB, AB, Total
Food [311],              x,  x,     6
Paper [322],             x,  x,    14
Manufacturing [31-33],   9,  x,    20
Mining [21],             x,  x,    22
Total,                  12, 30,    42
```

Only footnote numbers may follow a code, as in "Food [311] 2". Those are any numbers, plain or superscript,
with spaces or commas between them. So "Food [311] a" and "Food [311] (2)" have no code, and nor is
"[311-312]" or "[33-31]" one.

**A subtotal that isn't marked can make a "Yes" wrong.** What the page does about that depends on the name.

- **A code that's passed over gets a warning,** in the verdict or the stop, and its line is an ordinary one.
  That happens whenever square brackets in a name hold two digits together and aren't read as its code, as in
  "Mfg [31-33]*". A bracket that's never closed gets no warning. The warning says that a subtotal may have
  been missed, names the first such line, rows before columns, and counts the others. If one is on a side with
  dots, it says that only the dots were followed there.
- **A name that may be a part's total is refused unless its line has parts,** and the refusal says how to
  mark them. That's "Subtotal", "Sous-total" or the like, and any other that has "Total" in it or begins with
  "All", "Tous", "Toutes" or "Ensemble", such as "Atlantic total" or "All provinces". "All other industries"
  is an ordinary line.
- **A plain name with no marked parts,** such as "Atlantic", is an ordinary line. That stops the analysis if
  the totals then disagree, but blank totals can hide it. The page warns of this in general, and says how to
  mark the parts.

Subtotals may be in the rows or in the columns. A table with both is refused, and is warned that a check
without some of them can give a wrong "Yes". A subtotal's cells may be published or blank, and a blank one is
treated like any other. Everything that the page finds follows every subtotal, and the verdict says how many
it counted.

Subtotals are bold and tinted. A row that's listed under its subtotal is indented, and any other part says
what it's a part of. In the arithmetic and the network, "the Mining column within Atlantic" is Atlantic's
parts in that column. Plain "the Mining column" counts subtotals in place of their parts, and names them.

### Shades and the verdict

A blank is shaded by how many values its bounds leave. It's *exposed* with one, *tight* with 2 or 3, *narrow*
with 4 to 10, *wide* with more, and *open* if it has no upper limit. The verdict is "No" if a confidential
blank is exposed. Otherwise it's "Only just" if one is tight, and "Yes" if none is. A table with no blanks
is only said to add up. The verdict says when it rests on blanks or edits that were made on the page, since
your own copy doesn't have them.

### Suggestions and cover

A suggestion widens one confidential blank that's exposed or tight. It avoids totals, then subtotals, then
zeros, and then hides as little as it can. A subtotal's own total counts as both a total and a subtotal. It
doesn't look for the best pattern for the whole table.

The table's own x's are *confidential*. A blank that you add on the page, by "Try it" or by hand, is *cover*
for them. A paste, or an edit that changes the text, makes every x confidential. If the table has no x of its
own, the blanks that you add are the confidential ones, and there's no cover.

- A cover blank is grey, and is called "Cover" in place of its shade. It has its bounds and its evidence like
  any other, and the dot that marks every added blank. It gets no suggestion.
- **One whose bounds meet is still marked as exposed.** It's red, with the eye, and is called "Exposed cover".
  In every other way it's cover. Every verdict then counts those blanks, and names the first in reading order.
- The legend counts cover apart from the shades, when there is any. The list and the download have it last,
  tightest first.
- "Yes", "Only just", "No" and their numbers go by the confidential blanks, all of them, and say so when
  there's cover. So a cell that has to stay secret needs an x of its own, which Edit can give it.

### The switch "No blank is 0"

Many releases never blank a zero, and their readers know it. For those, turn on this switch, which is beside
the table. It starts off, and keeps its setting when the table changes, by Undo too. The verdict always says
whether a blank may be 0.

- While it's on, every blank is at least 1, blank totals too. The bounds, shades, verdict, evidence,
  suggestions, list and download all follow it, and the download's last heading says that it was on.
- If the totals can be met only with a blank of 0, the analysis stops and says that the switch is why.
- While it's on, a published 0 is never suggested and can't be blanked, and the page says why.

### A 0 that was blanked on the page

A published 0 can still be blanked while the switch is off, or have an x typed over it in Edit. With the
switch on, it then counts as at least 1 like any blank, so the verdict or the stop warns of it. To do that,
the page follows each 0 through your edits.

- **After an edit, the page recognizes the totals, and each line that has kept its name and its numbers.**
  Dots, or a code that's added or dropped, don't change a name, and an x typed over a number doesn't change
  the number. A repeated name counts only while all the names on its side stay as they were. While they do, a
  line with a name of its own may also have its numbers corrected.
- **If a 0's row or column isn't recognized, the page doesn't guess.** It warns that the 0 may have been
  blanked, by its old names, unless no blank could be that cell, or the 0 was published and the edit changed
  only names. So this warning can come for a 0 that's still published. Later edits keep it. Undoing the edit
  clears it, and so does pasting a table afresh.
- **Three edits can lose a 0 with no warning,** since an edit is followed only by what it shows. Two lines
  that trade their names and look alike are taken to have traded places. Numbers that move under unchanged
  names are taken as corrections. A line that's deleted, and typed in again in a later edit, is a new one, and
  the page knows of no 0 in it.

### Large tables

- **A table has at most 20,000 cells,** subtotals included, and a file has at most 2 MB. The totals stay in
  view as a table scrolls, in a window that's at least 1,024 pixels wide.
- **A large table is checked in a worker, and can be canceled.** While a change to it is checked, it's shown
  with an x in each blank, and keeps the focus, the evidence and the list's search. Cancel goes back to the
  last answer that was shown, and puts the switch back as it was then.
- **Cancel after Undo can go back too far** if the same large table was pasted twice. It lands on the first
  paste, and the next change then loses the blanks that were tried in between. Redo, in place of Cancel, keeps
  them.
- **The time goes by the cells times the blanks.** A table of 920 by 13 with 3,577 blanks takes about 3
  seconds, and one with 19,600 blanks about 25. A subtotal's cells and blanks count as any others do. Most
  large tables take 1 to 2 times as long as with their subtotals taken out, and one whose subtotals double
  both its cells and its blanks can take 3.5 times as long.
- **Many blank totals make a large table much slower** than that. One of 1,400 by 13 takes about 21 seconds
  with its totals published, and 167 with 470 of them blank. Each change takes that long again.

### On paper

These marks are printed with background graphics or without.

- An exposed blank, cover or not, is black in a heavy frame, with the eye, so it stands out without color.
  The legend has the same mark, and the other shades print as they are on the screen.
- The selected cell has a dashed frame, in the completed tables too, and their captions name it.
- A table with nine or more columns, its totals included, has their names on their sides, so that 13
  provinces fit across. **A much wider one is cut off** at the edge of the paper. The verdict counts its
  exposed blanks all the same, and the download has every one.

### Nothing is sent or saved

A table leaves the tab only by Copy or Download. The compiler enforces part of that, since the limits in
package.stet rule out requests, links and the browser's storage. They don't rule out other ways, such as
cookies, though the code uses none.

The editor asks before it discards what you typed. Once anything has been typed or tried, the browser asks
before the page is closed or reloaded.

## What is proved and what is only tested

The files named here are in site/src/rules. Three limits apply to everything that's proved.

- **It's about the table as the page read it,** which lacks any subtotal that wasn't marked.
- **It's about what the page works out, and not what it draws.** That the screen shows those answers, for the
  table that's open, its cover and the switch as it's set, is only tested.
- **It doesn't promise an answer.** It says that any answer that comes is right.

A *possible table* is any way to fill in the blanks that keeps the first rule below. The completed tables that
a click shows are examples.

### The analysis

The flow search isn't proved, so **these rules are checked on every call, and the checks are proved
right.** That holds however large a blank could be, with subtotals or without, and with the switch on or
off. If a check refuses an answer, the page reports a fault and gives no verdict.

| Rule | Claims |
|-|-|
| Every completed table has nonnegative whole numbers, matches every published cell, subtotal and total, and adds up both ways. Each subtotal is the sum of its parts, and no part is more than it. With the switch on, it has no 0 in a blank. | completion.stet, extremes.stet, outline.stet |
| No possible table puts a blank outside its bounds, and the completed tables reach them. | bounds.stet, extremes.stet, argument.stet |
| A blank has "no upper limit" only if it could be larger than any number. | growth.stet, bounds.stet |
| Every blank gets bounds, and no published cell does. | audit.stet |
| A blank's bounds meet just when all possible tables agree on it. | bounds.stet, audit.stet |
| The analysis stops, with no bounds, just when there's no possible table. | audit.stet |
| The switch is blamed for a stop just when the totals could be met with it off. | audit.stet |
| Clicking a blank gives the same bounds that are in its cell. | audit.stet |
| The bounds that a suggestion promises are exact, once its cells are blanked. | repair.stet |

### Reading the table

These are proved outright, apart from what's in the last column.

| Rule | Claims | Only tested |
|-|-|-|
| Each cell stays under its own row and column when the totals are moved last, and none is lost or added. | layout.stet | Cutting the text into cells, leaving out captions, supplying a lost corner or missing names, and reading each number or x. |
| A line is taken as the totals only if it has one of the names for them. Any other line that looks like a total or a subtotal has to have parts, or the table is refused. | reading.stet, totals.stet | Which names are of each kind, and that only a table with no names is given a "Total". |
| Each line is a part of just the subtotal that its dots or its code say. No subtotal has a name for the totals, and there are never subtotals both ways. | reading.stet, nesting.stet, sheet.stet | Reading the dots and the code in a name, which codes come above it, and that moving the totals changes no line's subtotal. |
| The warning of a code that was passed over comes just when such a code is found in some line's name. Two digits together in a pair of square brackets are always found, if those brackets have no others inside. | unread_codes.stet, marks.stet | That nothing else is taken for such a code, leaving out just the one that was read, and which lines the warning names and counts. |
| Two tables with the same names, in the same order, have the same subtotals and parts. | nesting.stet | That Copy and Edit write the names so that they read back the same. |

That a good table is accepted, and what a refusal says, are only tested.

### Cover, shades, the verdict and the list

These too are proved outright, apart from what's in the last column.

| Rule | Claims | Only tested |
|-|-|-|
| Blanking more cells changes no other cell, no name, and no subtotal's parts. | sheet.stet | Which cells a click or Undo leaves blanked. |
| With the switch on, no suggestion blanks a published 0. | repair.stet | That a 0 can't be blanked by hand. The warning of one that was blanked, and following it through an edit. |
| A blank is cover just when it was added to a table with an x of its own. So such an x is never cover, and a table that has blanks has a confidential one. | cover.stet, sheet.stet | That a paste or an edit makes every x the table's own, and that cover gets no suggestion. |
| A blank is called exposed, and has that shade, just when its bounds meet, even if it's cover. | grades.stet | |
| A confidential blank is graded by how many values it could have: one, 2 or 3, 4 to 10, or more. | bounds.stet, grades.stet | That each grade but exposed gets the right word and shade, the legend, and writing the bounds as "2–16". |
| The verdict is "No" if a confidential blank has only one possible value. Otherwise it's "Only just" if one has 2 or 3, and "Yes" if all have more. Its "3 of 7" counts just those blanks, out of all the confidential ones. If it isn't "No" while any blank has only one possible value, it says that it speaks of the confidential ones. | verdict.stet, grades.stet | Its color, and the notes that go with it. |
| There's a warning of exposed cover just when some cover has only one possible value, and it counts just those blanks. | verdict.stet | Which of them it names. |
| The list has every blank once, with its own bounds and grade. The confidential ones come before the cover, and each kind is tightest first. The download has the same rows. | findings.stet | The list's pages and search, and writing the download as CSV. |
| In the list and the download, a blank has its own row's and column's names, if those don't begin with dots and aren't repeated. | findings.stet, labels.stet, sheet.stet | Taking the dots off other names, telling repeated parts apart, and the "Row 3" that stands in for a missing name. |

### Also only tested

- The search ends with an answer that passes the checks. It's compared with trying every table, on generated
  small ones with and without subtotals. test/largest_table.py and test/many_subtotals.py run up to 20,000
  cells through the built page.
- A refused answer gets a fault and no verdict. No table is known to cause one, so test/refused_check.py
  builds the page with mistakes planted in the search. It sets each off for a small table, in the worker, and
  with no worker.
- Copy and Edit write the table correctly, the worked arithmetic adds up, and the network is drawn correctly.
- A suggestion is made, avoids what it should, and widens its blank.
- A large table keeps your place, the totals stay in view, and the list fits a phone.
- Long names leave room for the rows. test/long_names.py tries them on four sizes of screen.
- The marks on paper are as described. test/printing.py reads them from the built page's styles for print.
- Undo and Cancel go back to the right table, and the page asks before work is lost.

## Working on it

A change has to pass these two commands. The scripts need Python and Chromium.

    stet prove --thorough
    stet test --thorough --scripts

| Where | What it has |
|-|-|
| site/src/rules | These are plain functions, with all of the claims. `reading` makes a `Sheet` of the text, `audit` finds its bounds, `grades` adds the cover, and `verdict` words the answer. labels.stet explains what a line is called. |
| site/src | These modules hold the page's state. `intake` takes a table in, `desk` has it and its history, `checking` runs the analysis, and `leaving` asks before the page is left. |
| site/src/views | These draw the page, with the styles in site/styles. |
| site/src/topics | These tests each follow one rule across the whole page. Every other test is beside the file that it checks, and shared steps are in helpers.tests. |
| test | These scripts drive the built page in Chromium. |

A spec function or a slow model may look just like the code that it checks. Keep them apart, so that one slip
can't change both.

### Stet's parts

Every table is extra/data_table's. The page also uses the starter's look, uploads, icons, extra/undo,
and the widgets dialog, menus, shortcuts, tabs, toasts and tooltips. It leaves these:

- data_table's `grid`, which edits and copies a record's fields, while a pasted table's columns aren't
  fields. The arrow keys use its proved `cells` rules instead.
- data_table's groups, and extra/tree_view, which put parts under a heading that folds. Here lines keep
  their pasted order, and subtotals may be columns.
- extra/zoomable, since the drawing has at most 30 blanks and fits as it is.
- extra/panes, which fill a fixed parent, while this page scrolls as a whole and stacks on a phone.
