#!/usr/bin/env -S python3 -B
"""Pastes a table of 20,000 cells into the built page, which analyzes it in a real worker."""
from support.page import open_page, paste, text_of

ROWS, COLUMNS = 1249, 15


def is_blank(row, column):
    """Each pair of rows has a square of blanks, and the last row has one blank by itself."""
    if row == ROWS - 1:
        return column == COLUMNS - 1
    return column in (row // 2 % 14, (row // 2 + 1) % 14)


def table_text():
    counts = [[5 + (7 * r + 3 * c) % 40 for c in range(COLUMNS)] for r in range(ROWS)]
    counts[-1][-1] = 77
    rows = [
        ["x" if is_blank(r, c) else count for c, count in enumerate(row)] + [sum(row)]
        for r, row in enumerate(counts)
    ]
    rows.append([sum(column) for column in zip(*counts)] + [sum(map(sum, counts))])
    return "\n".join("\t".join(map(str, row)) for row in rows)


with open_page() as tab:
    paste(tab, table_text())

    # This cell is drawn only once the table has scrolled to it, at the far end.
    assert text_of(tab, f"#cell-{ROWS - 1}-{COLUMNS - 1}.shade-exposed") == "77"
    assert text_of(tab, "#lowest .target") == "77"
    assert text_of(tab, ".verdict h2") == "No. The totals give away 1 of 2,497 blanks."

    # No count is below 5, so ruling out 0 exposes no more.
    tab.evaluate("document.querySelector('[role=switch]').click()")
    tab.wait_for("document.querySelector('.verdict-failed')?.textContent.includes('is on')", 120)
    assert text_of(tab, ".verdict h2") == "No. The totals give away 1 of 2,497 blanks."
    assert text_of(tab, "#lowest .target") == "77"

    # A loop needs three more corners. One is a blank of the row above, which leaves two for cover.
    tab.evaluate("document.querySelector('.suggestion button').click()")
    assert text_of(tab, ".added-note") == "Counting 2 blanks that you added here as cover"
    verdict = "Yes. The totals give away none of the 2,497 confidential blanks."
    assert text_of(tab, ".verdict h2") == verdict
    assert text_of(tab, ".legend .shade-cover") == "2"
