# Do the Blanks Hold

A web page that shows how a statistical table's published totals narrow down, or give away, its
confidential cells. It runs in the browser with no server. It's written in Stet, whose pages are
experimental, and has been tried only in Chromium.

    stet run        # serves the page
    stet release    # writes the site to site/dist

## Using it

Paste a table from a spreadsheet, or open or drop a CSV file, with an `x` in each confidential cell:

    Province, Mining, Brewing, Total
    Manitoba,      x,       x,    12
    Alberta,       x,       x,    30
    Total,        25,      17,    42

Each blank is shown as the smallest and largest whole number that it could hold, and is shaded by how
many values that leaves. Click one, or move to it with the arrow keys, to see:

- **completed tables** that reach both extremes;
- **the arithmetic** by which a reader would get there, to check by hand;
- **the network** of rows, columns and blanks, with the flow that moves it.

For a confidential blank that's exposed or tight, the page suggests more cells to blank. You can try
those or any other cell, undo, copy the revised table, and download every blank's bounds. That download
has the values of the exposed cells in it, so keep it confidential. The verdict says when it rests on
blanks or edits that were made on the page, since your own copy doesn't have them.

### Cover blanks

The table's own x's are **confidential**. A blank that's added here, by "Try it" or by hand, is **cover**
for them. A paste, or an edit that changes the text, makes every x confidential. If the table has no x of
its own, the blanks that are added are the confidential ones, and there's no cover.

- A cover blank is grey, and is called "Cover" in place of its shade. It has its dot, bounds, completed
  tables, arithmetic and network like any other, and gets no suggestion.
- **One whose bounds meet is still marked as exposed,** as SPEC.md says that every such blank is. It's
  red, with the eye, and is called "Exposed cover". In every other way it's cover.
- The legend counts cover apart from the shades, when there is any. The list and the download have it
  last, tightest first.
- "Yes", "Only just", "No" and their numbers go by the confidential blanks, all of them, and say so when
  there's cover. So a cell that has to stay secret needs an x of its own, which Edit can give it.
- If any cover is exposed, every verdict says that too. It counts those blanks, and names the first in
  reading order.

### Subtotals

A subtotal is a row or a column that has parts, and it's exactly their sum. Parts may have parts. The
totals add up the lines that are part of no subtotal. The names alone say which is which:

    Province, Mining, Brewing, Total        Industry,               MB, AB, Total
    Atlantic,      4,       8,    12        Food [311],              x,  x,     6
    .NS,           x,       x,     5        Paper [322],             x,  x,    14
    .NB,           x,       x,     7        Manufacturing [31-33],   9,  x,    20
    ON,            x,       x,    30        Mining [21],             x,  x,    22
    Total,        25,      17,    42        Total,                  12, 30,    42

- **Dots.** A name that begins with dots is a part of the nearest line before it with fewer dots. It's
  refused unless there is such a line, with just one dot fewer, and that isn't the totals.
- **Codes.** On a side that has no dots, a name may end in a code of two or more digits in square
  brackets. It's a part of the line with the longest shorter code that begins its own, wherever that
  stands. A range of two-digit codes counts as each of them. Two lines with the same code are refused.
- **A code that's passed over gets a warning,** in the verdict or the stop. That's whenever square
  brackets in a line's name hold two digits together and aren't read as its code, as in "Mfg [31-33]*".
  It says that a subtotal may have been missed, names the first such line, rows before columns, and counts
  the others. If one is on a side with dots, it says that only the dots were followed there.
- Subtotals may be in the rows or in the columns. A table with both is refused, and is warned that a
  check without some of them can give a wrong "Yes".
- A subtotal's cells may be published or blank, and a blank one is treated like any other. Everything
  that the page finds follows every subtotal, and the verdict says how many it counted.
- Lines keep their order, with the totals last. Dots aren't shown in names, but Edit and Copy keep them.
- Subtotals are bold and tinted. A row that's listed under its subtotal is indented, and any other part
  says what it's a part of.
- In the arithmetic and the network, "the Mining column within Atlantic" is Atlantic's parts in that
  column. Plain "the Mining column" counts subtotals in place of their parts, and names them.

### "No blank is 0"

Many releases never blank a zero, and their readers know it. For those, turn on this switch, which is
beside the table. It starts off, and keeps its setting when the table changes, by Undo too.

- While it's on, every blank is at least 1, blank totals too. The bounds, shades, verdict, completed
  tables, arithmetic, network, suggestions, list and download all follow it.
- The verdict always says whether a blank may be 0.
- If the totals can be met only with a blank of 0, the analysis stops and says that the switch is why.
- While it's on, a published 0 is never suggested and can't be blanked, and the page says why. If one
  was blanked here earlier, or has an x typed over it in Edit, it counts as at least 1 like any blank,
  and the verdict warns of it.
- **After an edit, the page recognizes a line that has kept its name and its numbers,** and the totals.
  Dots, or a code that's added or dropped, don't change a name, and an x typed over a number doesn't change
  that. A repeated name counts only while all the names on its side stay as they were. While they do, a
  line with a name of its own may also have its numbers corrected.
- If a 0's row or column isn't recognized, the page doesn't guess. It warns that the 0 may have been
  blanked, by its old names, unless no blank could be that cell, or the 0 was published and the edit changed
  only names. Later edits keep that warning. Undoing the edit clears it, and so does pasting a table afresh.
- The download's last heading says when it was on.

### On paper

These marks are printed with background graphics or without.

- An exposed blank, cover or not, is black in a heavy frame, with the eye, so it stands out without color.
  The legend has the same mark, and the other shades print as they are on the screen.
- The selected cell has a dashed frame, in the completed tables too, and their captions name it.
- A table with nine or more columns, its totals included, has their names on their sides, so that 13
  provinces fit across. A much wider one is still cut off at the edge of the paper. The verdict counts its
  exposed blanks all the same, and the download has every one.

## The rules, and what's proved

The files named here are in site/src/rules. Three limits apply to every rule below:

- **It's about the table as the page read it.** A subtotal whose parts aren't marked, or whose code isn't
  recognized, isn't counted, and then a "Yes" may be wrong. The verdict covers this table alone, and
  says so.
- **It's about what the page works out, and not what it draws.** That the screen shows those answers, for
  the table that's open, its cover and the switch as it's set, is only tested. The faults that are
  known are under "Decisions and limits".
- **It doesn't promise an answer.** It says that any answer that comes is right.

A **possible table** is any way to fill in the blanks that keeps the first rule below. The completed
tables that a click shows are examples.

### The analysis

The flow search isn't proved, so **these rules are checked on every call, and the checks are proved
right.** That holds however large a blank could be, with subtotals or without, and with the switch on or
off. If a check refuses an answer, the page reports a fault and gives no verdict.

| Rule | Claims |
|-|-|
| Every completed table has nonnegative whole numbers, matches every published cell, subtotal and total, and adds up both ways. Each subtotal is the sum of its parts, and no part is more than it. With the switch on, it has no 0 in a blank. | completion.stet, extremes.stet, outline.stet |
| No possible table puts a blank outside its bounds, and the completed tables reach them. | bounds.stet, extremes.stet, argument.stet |
| A blank has "no upper limit" only if it could be larger than any number. | growth.stet, bounds.stet |
| Every blank gets bounds, and no published cell does. | audit.stet |
| A blank's bounds meet just when all possible tables agree on it. | bounds.stet, audit.stet |
| The analysis stops, with no bounds, just when there's no possible table. | audit.stet |
| The switch is blamed for a stop just when the totals could be met with it off. | audit.stet |
| Clicking a blank gives the same bounds that are in its cell. | audit.stet |
| The bounds that a suggestion promises are exact, once its cells are blanked. | repair.stet |

### Reading the table

These are proved outright, apart from what's in the last column.

| Rule | Claims | Only tested |
|-|-|-|
| Each cell stays under its own row and column when the totals are moved last, and none is lost or added. | layout.stet | Cutting the text into cells, leaving out captions, supplying a lost corner or missing names, and reading each number or x. |
| A line is taken as the totals only if it has one of the names for them. Any other line that looks like a total or a subtotal has to have parts, or the table is refused. | reading.stet, totals.stet | Which names are of each kind, and that only a table with no names is given a "Total". |
| Each line is a part of just the subtotal that its dots or its code say. No subtotal has a name for the totals, and there are never subtotals both ways. | reading.stet, nesting.stet, sheet.stet | Reading the dots and the code in a name, which codes come above it, and that moving the totals changes no line's subtotal. |
| The warning of a code that was passed over comes just when such a code is found in some line's name. Two digits together in a pair of square brackets are always found, if those brackets have no others inside. | unread_codes.stet, marks.stet | That nothing else is taken for such a code, leaving out just the one that was read, and which lines the warning names and counts. |
| Two tables with the same names, in the same order, have the same subtotals and parts. | nesting.stet | That Copy and Edit write the names so that they read back the same. |

That a good table is accepted, and what a refusal says, are only tested.

### Cover, shades, the verdict and the list

These too are proved outright, apart from what's in the last column.

| Rule | Claims | Only tested |
|-|-|-|
| Blanking more cells changes no other cell, no name, and no subtotal's parts. | sheet.stet | Which cells a click or Undo leaves blanked. |
| With the switch on, no suggestion blanks a published 0. | repair.stet | That a 0 can't be blanked by hand. The warning of one that was blanked, and following it through an edit. |
| A blank is cover just when it was added to a table with an x of its own. So such an x is never cover, and a table that has blanks has a confidential one. | cover.stet, sheet.stet | That a paste or an edit makes every x the table's own, and that cover gets no suggestion. |
| A blank is called exposed, and has that shade, just when its bounds meet, even if it's cover. | cover.stet | |
| A confidential blank is graded by how many values it could have: one, 2 or 3, 4 to 10, or more. | bounds.stet, cover.stet | That each grade but exposed gets the right word and shade, the legend, and writing the bounds as "2–16". |
| The verdict is "No" if a confidential blank has only one possible value. Otherwise it's "Only just" if one has 2 or 3, and "Yes" if all have more. Its "3 of 7" counts just those blanks, out of all the confidential ones. If it isn't "No" while any blank has only one possible value, it says that it speaks of the confidential ones. | verdict.stet | Its color, and the notes that go with it. |
| There's a warning of exposed cover just when some cover has only one possible value, and it counts just those blanks. | verdict.stet | Which of them it names. |
| The list has every blank once, with its own bounds and grade. The confidential ones come before the cover, and each kind is tightest first. The download has the same rows. | findings.stet | The list's pages and search, and writing the download as CSV. |
| In the list and the download, a blank has its own row's and column's names, if those don't begin with dots and aren't repeated. | findings.stet, labels.stet, sheet.stet | Taking the dots off other names, telling repeated parts apart, and the "Row 3" that stands in for a missing name. |

A table leaves the tab only by Copy or Download. The compiler enforces part of that: the limits in
package.stet rule out requests, links and the browser's storage. They don't rule out other ways, such as
cookies, though the code uses none.

### Also only tested

- That the search always ends with an answer that passes the checks. It's compared with trying every
  table, on generated small ones with and without subtotals. test/largest_table.py and
  test/many_subtotals.py run up to 20,000 cells through the built page.
- That a refused answer gets a fault and no verdict. No table is known to cause one, so
  test/refused_check.py builds the page with mistakes planted in the search. It sets each off for a
  small table, in the worker, and with no worker.
- The table that Copy and Edit write, the worked arithmetic, and the drawing of the network.
- That a suggestion is made at all, what it avoids, and that it widens its blank.
- That a large table keeps the analyst's place, that the totals stay in view, and the list on a phone.
- That long names leave room for the rows. test/long_names.py tries them on four sizes of screen.
- The marks on paper. test/printing.py reads them from the built page's styles for print.
- Undo and Cancel, and the questions before work is lost.

## Decisions and limits

- **Numbers are exact,** with no allowance for rounding. A rounded table that doesn't add up stops the
  analysis.
- **Shades** go by the values that are left: one is exposed, 2 or 3 tight, 4 to 10 narrow, and more wide.
- **Totals may be blank too.** There's one row and one column of them, and they're never guessed. Unless
  their name has "Total" in it and comes first or last, the page says which it took. They're shown and
  copied last. A table with no names at all has its totals last, and gets a note that says so.
- **The names for the totals** are these, whatever their capitals or punctuation. A table that lacks one,
  in its rows or in its columns, is refused, and the refusal says which.
  - Total, Totals, Totaux, Grand total, Overall total, and Total général.
  - Canada, Sum, All, All industries, All sectors, All businesses, All sizes, All regions, All provinces
    and territories, Ensemble, Ensemble du Canada, Ensemble des industries, and Toutes (les) industries.
  - One of each, as in "Total, all industries".
  - Any of those with a footnote of one digit. More could be a part's code, as in "Total 31-33".
- **A name** may be a number, such as an industry's code, if the totals are named too. Otherwise the
  names are taken to be missing, and the table is refused unless it has no names at all.
- **A name that may be a part's total is refused unless its line has parts,** and the refusal says how
  to mark them. That's "Subtotal", "Sous-total" or the like, and any other that has "Total" in it or
  begins with "All", "Tous", "Toutes" or "Ensemble", such as "Atlantic total" or "All provinces", though
  "All other industries" is an ordinary line.
- **Dots** may have spaces between them, and "…" counts as three, since a spreadsheet makes it of them.
- **A code** has to end its name, but for footnote numbers, as in "Food [311] 2". Those are any numbers,
  plain or superscript, with spaces or commas between them. So "Food [311] a" and "Food [311] (2)" have
  no code. Nor is "[311-312]" or "[33-31]" one. Those are ordinary lines, and get the warning.
- **A part whose name is repeated** has its subtotal's name added wherever it's named outside the table,
  as in "Small (West)". That goes for the download too.
- **A name for the whole is never a subtotal or a part.** A second one is refused, so an ordinary
  "Canada" above a "Total" has to be renamed.
- **A subtotal with a plain name and no marked parts,** such as "Atlantic", is an ordinary line. That
  stops the analysis if the totals then disagree, but blank totals can hide it, and then a "Yes" may be
  wrong. The page warns of this in general, and says how to mark the parts.
- **A cell** is an x or a whole number below a trillion, which may be grouped by commas or spaces.
  Anything else, such as an empty cell or `..`, is refused by name. Lines with only one cell, above or
  below the table, are left out with a note. If the first row is one cell shorter than the rest, it's
  taken to have lost its empty corner, and a note says so.
- **Copy** puts a `'` before a name that a spreadsheet would run as a formula. It's taken off again when
  a table with tabs between its cells is read.
- **A table** has at most 20,000 cells, subtotals included. A large one is analyzed in a worker, and can
  be canceled. In one run, 920 by 13 with 3,577 blanks took 3 seconds, and 19,600 blanks took 25.
- **The time** goes by the cells times the blanks, and a subtotal's count as any others do. Most large
  tables that were tried took 1 to 2 times as long as with their subtotals taken out. One whose
  subtotals doubled both its cells and its blanks took 3.5 times as long.
- **Many blank totals make a large table much slower** than that. One of 1,400 by 13 took 21 seconds with
  its totals published, and 167 with 470 of them blank. Each change takes that long again.
- **While a change to a large table is checked,** it's shown with an x in each blank, and keeps the
  focus, the evidence and the list's search. Cancel goes back to the last answer that was shown, and
  puts the switch back as it was then.
- **Cancel after Undo can go back too far** if the same large table was pasted twice. It lands on the first
  paste, and the next change then loses the blanks that were tried in between. Redo, in place of Cancel,
  keeps them.
- **An edit is followed only by what it shows.** Two lines that trade their names and look alike are taken
  to have traded places, and numbers that move under unchanged names are taken as corrections. A line that's
  deleted, and typed in again in a later edit, is a new one. The page then knows of no 0 in it.
- **The totals stay in view** as a table scrolls, in a window that's at least 1,024 pixels wide.
- **A long name is cut off** on the screen after a few lines, so that each table has room for three rows
  besides its totals. A code at its end stays in view. It's whole in its tooltip, above the evidence for any
  of its cells, in Edit, and on paper.
- **Nothing is saved.** So the editor asks before it discards what was typed. Once anything has been typed
  or tried, the browser asks before the page is closed or reloaded.
- **A suggestion** widens one blank. It avoids totals, then subtotals, then zeros, and then hides as
  little as it can. A subtotal's own total counts as both. It doesn't look for the best pattern for the
  whole table.

## Stet's parts

Every table is extra/data_table's. The page also uses the starter's look, uploads, icons, extra/undo,
and the widgets dialog, menus, shortcuts, tabs, toasts and tooltips. It leaves these:

- data_table's `grid`, which edits and copies a record's fields, while a pasted table's columns aren't
  fields. The arrow keys use its proved `cells` rules instead.
- data_table's groups, and extra/tree_view, which put parts under a heading that folds. Here lines keep
  their pasted order, and subtotals may be columns.
- extra/zoomable, since the drawing has at most 30 lines and fits as it is.
- extra/panes, which fill a fixed parent, while this page scrolls as a whole and stacks on a phone.
