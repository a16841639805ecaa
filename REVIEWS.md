# Reviews

## 2027-01-08, of 54edf79

Two bugs, and neither is in the bounds. A slash separates the lines of a paste.

**Tried,** on the built page in Chromium:

- 249 generated tables in 1,245 states, with dots, codes, blank totals, the switch, cover, Undo and Redo.
  The bounds, verdict, legend, download, completed tables, arithmetic and suggestions all agreed with a
  separate solver.
- Some 30 odd pastes, with each that was accepted sent through Edit and Copy. Dropped and reopened files,
  double clicks, leaving the editor, Cancel, the list's filter, a phone, and sums past 2^53.
- Tall, wide and nested tables of up to 20,000 cells. One with 18,318 blanks took 36 seconds.

### Bugs

**1. An edit can lose the warning of a blanked 0, and leave a plain "Yes".**

1. Paste `Ind,MB,AB,SK,Total / Food,x,x,0,12 / Paper,x,x,9,30 / Mining,5,6,7,18 / Total,20,24,16,60`.
2. Blank Food, SK and Paper, SK by hand, and turn on "No blank is 0". The verdict warns of Food, SK, and
   says not to rely on it.
3. In one Edit, mark a subtotal as the page advises. Rename the rows `Food [311]` and `Paper [322]`, and
   put `Manufacturing [31-33],15,18,9,42` above them.

- **Right:** the warning stays, as it does if the parts are marked with dots. README.md says that the
  verdict warns of a 0 that was blanked here earlier, or has an x typed over it in Edit.
- **Seen:** "Yes. The totals give away none of the 6 blanks.", with no warning. Food [311], SK is shown as
  1–8, though it's 0. With that 0 published again, the verdict is "No", since Paper [322], SK has to be 9.
- **It can also name the wrong cell.** Paste the table with `Food,x,x,9,30 / Paper,x,x,0,12` as its first
  rows, and turn the switch on. Make the same edit, and type x over the 9 and the 0 in it. The warning
  names "Food [311], SK", which was the 9, and says to publish that again.

**2. Long column names hide every row of the completed tables.**

Paste this, with `NAME` replaced both times by the industry's full name, `Commercial and industrial
machinery and equipment (except automotive and electronic) repair and maintenance`. Then click any blank.

    Geo;Automotive [8111];Electronic [8112];NAME [8113];NAME [81131];Household [8114];Personal [812];Religious [813];Total
    MB;4;x;x;x;9;1;1;27
    AB;9;x;x;x;2;1;1;43
    Total;13;17;25;25;11;2;2;70

- **Right:** the completed tables can be read. SPEC.md says that clicking a blank shows them.
- **Seen:** each has only its headings and its totals. The MB and AB rows never come into view, however
  it's scrolled. That's so at 1366 by 768, 1440 by 900 and 1920 by 1080. Names of about that length did the
  same to a table with 1,100 industries as its columns.

### For the owner to decide

README.md allows the first three, but each can put a "Yes" over a cell that a reader can work out.

1. **Should an unmarked subtotal get more than the general warning?** `Geo,A,B,Total / Atlantic,4,8,12 /
   NS,x,3,x / NB,1,5,6 / ON,x,x,x / QC,x,x,x / Total,54,68,122` gets "Yes", though NS, A is 4 − 1. With
   `.NS` and `.NB` it gets "No".
2. **Should a code that's passed over get a note?** Call those three rows `Mfg [31-33]`, `Food [311]` and
   `Paper [322]`, and it gets "No". Each of these turns that into "Yes", with no note:
   - writing the first as `Mfg [31-33]*`, `Mfg [31-33] a`, `Mfg [31-33] (2)`, `Mfg [31-33] [2]` or
     `Mfg [31 - 33]`;
   - adding `.Toronto,x,x,x / .Rest,x,x,x` under ON, since one dot turns off every code on its side. The
     verdict still says that it counted 1 subtotal, but that's now ON.
3. **Should the verdict mention exposed cover?** In `Geo,A,B,C,Total / MB,x,x,5,17 / AB,x,x,9,39 /
   Total,25,17,14,56`, blank MB, C by hand, as an analyst might on finding that it's sensitive. It's red
   and can only be 5, but it's listed last, under "Yes. The totals give away none of the 4 blanks."
4. **Should repeated names be told apart when they're in no subtotal?** In `Geo,A,B,Total / MB,x,x,12 /
   MB,x,x,30 / Total,25,17,42`, the list has MB, A as both 0–12 and 13–25.
