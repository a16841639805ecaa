# Reviews

Of the bugs below, two remain, and README.md gives them as limits: the time with many blank totals, and
Cancel after Undo. The others are mended, and the owner has settled the four questions.

## 2027-01-08, of a021fd4

Three more bugs, and none gives a wrong bound or verdict. The code hasn't changed since the review below,
so its two bugs and four questions still stand.

**Tried,** on the built page in Chromium, where that review didn't look:

- 750 generated tables, many with subtotals, blank totals, the switch or a mistyped number. For the 412
  that stopped, a separate script checked the sums in "Where it goes wrong". For the rest, it checked the
  lines, labels, shades and loops in 952 drawings of the network. All were right.
- Real key presses: paste and undo, in the editor and out of it, Escape again and again, and the arrow keys
  in 900 rows. The list's sorting and search, a file dropped on the editor, and printing.
- 15 odd files, with other encodings and line endings, cut short, doubled, or with HTML or line breaks in
  their names.
- Cancel with Undo, the switch and another paste, and the time for some 30 large tables.

### Bugs

**1. Blank totals make a large table take minutes.** Paste what this Python prints. It's 1,400 industries
by 13 provinces, with an x for each count under 10, every third row's total and the territories' totals.

    shares = [2, 1, 3, 3, 22, 39, 4, 4, 13, 15, 1, 1, 1]
    rows = [[k * (1 + i * 37 % 50) // 10 for k in shares] for i in range(1400)]
    for i, row in enumerate(rows):
        print(*(n if n >= 10 else "x" for n in row), sum(row) if i % 3 else "x", sep=",")
    totals = [sum(column) for column in zip(*rows)]
    print(*totals[:10], "x", "x", "x", sum(totals), sep=",")

- **Right:** about the 21 seconds that it takes with every total published. README.md says that the time
  goes by the cells times the blanks, and the totals add only 470 blanks to 10,696.
- **Seen:** 167 seconds, in each of two runs, and 166 more after blanking one cell. With 920 rows it took
  51 seconds. Other tables with many blank row totals took 2 to 9 times as long as without them.

**2. Cancel after Undo can go back too far, and then earlier work is lost.**

1. Paste a table that's large enough to show "Checking…", such as that one with 300 rows. Blank two cells.
2. Paste the same table again, to start afresh.
3. Press Undo, and then Cancel while it's checking.
4. Blank another cell, and then press Undo twice.

- **Right:** the table with the two cover blanks comes back. It does if step 3 is Undo and then Redo, and
  Cancel should only call off the Undo.
- **Seen:** the opening example comes back, and neither Undo nor Redo reaches the two blanks again. Step 3
  shows the right table, but has gone back to the first paste and not the second.

**3. In print, an exposed blank isn't marked in the table.** Print the opening example, or save it as a PDF,
without background graphics, which is Chromium's default.

- **Right:** Nova Scotia, Brewing stands out. SPEC.md says that a blank whose bounds meet is always marked
  as exposed.
- **Seen:** it's a pale grey 4, with no red and no eye, and is the faintest number in the table. Only the
  selected cell has a box round it, so in a table with 20 exposed blanks, 19 looked like faded published
  counts. The verdict still says "No".

## 2027-01-08, of 54edf79

Two bugs, and neither is in the bounds. A slash separates the lines of a paste.

**Tried,** on the built page in Chromium:

- 249 generated tables in 1,245 states, with dots, codes, blank totals, the switch, cover, Undo and Redo.
  The bounds, verdict, legend, download, completed tables, arithmetic and suggestions all agreed with a
  separate solver.
- Some 30 odd pastes, with each that was accepted sent through Edit and Copy. Dropped and reopened files,
  double clicks, leaving the editor, Cancel, the list's filter, a phone, and sums past 2^53.
- Tall, wide and nested tables of up to 20,000 cells. One with 18,318 blanks took 36 seconds.

### Bugs

**1. An edit can lose the warning of a blanked 0, and leave a plain "Yes".**

1. Paste `Ind,MB,AB,SK,Total / Food,x,x,0,12 / Paper,x,x,9,30 / Mining,5,6,7,18 / Total,20,24,16,60`.
2. Blank Food, SK and Paper, SK by hand, and turn on "No blank is 0". The verdict warns of Food, SK, and
   says not to rely on it.
3. In one Edit, mark a subtotal as the page advises. Rename the rows `Food [311]` and `Paper [322]`, and
   put `Manufacturing [31-33],15,18,9,42` above them.

- **Right:** the warning stays, as it does if the parts are marked with dots. README.md says that the
  verdict warns of a 0 that was blanked here earlier, or has an x typed over it in Edit.
- **Seen:** "Yes. The totals give away none of the 6 blanks.", with no warning. Food [311], SK is shown as
  1–8, though it's 0. With that 0 published again, the verdict is "No", since Paper [322], SK has to be 9.
- **It can also name the wrong cell.** Paste the table with `Food,x,x,9,30 / Paper,x,x,0,12` as its first
  rows, and turn the switch on. Make the same edit, and type x over the 9 and the 0 in it. The warning
  names "Food [311], SK", which was the 9, and says to publish that again.

**2. Long column names hide every row of the completed tables.**

Paste this, with `NAME` replaced both times by the industry's full name, `Commercial and industrial
machinery and equipment (except automotive and electronic) repair and maintenance`. Then click any blank.

    Geo;Automotive [8111];Electronic [8112];NAME [8113];NAME [81131];Household [8114];Personal [812];Religious [813];Total
    MB;4;x;x;x;9;1;1;27
    AB;9;x;x;x;2;1;1;43
    Total;13;17;25;25;11;2;2;70

- **Right:** the completed tables can be read. SPEC.md says that clicking a blank shows them.
- **Seen:** each has only its headings and its totals. The MB and AB rows never come into view, however
  it's scrolled. That's so at 1366 by 768, 1440 by 900 and 1920 by 1080. Names of about that length did the
  same to a table with 1,100 industries as its columns.

### For the owner to decide

README.md allows the first three, but each can put a "Yes" over a cell that a reader can work out.

1. **Should an unmarked subtotal get more than the general warning?** `Geo,A,B,Total / Atlantic,4,8,12 /
   NS,x,3,x / NB,1,5,6 / ON,x,x,x / QC,x,x,x / Total,54,68,122` gets "Yes", though NS, A is 4 − 1. With
   `.NS` and `.NB` it gets "No".
2. **Should a code that's passed over get a note?** Call those three rows `Mfg [31-33]`, `Food [311]` and
   `Paper [322]`, and it gets "No". Each of these turns that into "Yes", with no note:
   - writing the first as `Mfg [31-33]*`, `Mfg [31-33] a`, `Mfg [31-33] (2)`, `Mfg [31-33] [2]` or
     `Mfg [31 - 33]`;
   - adding `.Toronto,x,x,x / .Rest,x,x,x` under ON, since one dot turns off every code on its side. The
     verdict still says that it counted 1 subtotal, but that's now ON.
3. **Should the verdict mention exposed cover?** In `Geo,A,B,C,Total / MB,x,x,5,17 / AB,x,x,9,39 /
   Total,25,17,14,56`, blank MB, C by hand, as an analyst might on finding that it's sensitive. It's red
   and can only be 5, but it's listed last, under "Yes. The totals give away none of the 4 blanks."
4. **Should repeated names be told apart when they're in no subtotal?** In `Geo,A,B,Total / MB,x,x,12 /
   MB,x,x,30 / Total,25,17,42`, the list has MB, A as both 0–12 and 13–25.
