#!/usr/bin/env -S python3 -B
"""Pastes large tables with nested subtotals into the built page, up to 20,000 cells."""
from support.page import open_page, paste, text_of


def industries(provinces):
    """There are 20 sectors of 5 subsectors of 8 industries, each with 5 in every province."""

    def row(name, count, blanks=0):
        return [name] + ["x"] * blanks + [count] * (provinces - blanks) + [count * provinces]

    rows = [["Industry"] + [f"P{p}" for p in range(provinces)] + ["Total"]]
    for sector in range(11, 31):
        rows.append(row(f"Sector [{sector}]", 200))
        for subsector in range(1, 6):
            rows.append(row(f"Subsector [{sector}{subsector}]", 40))
            for industry in range(1, 9):
                blanks = 2 if industry == 1 else 0
                rows.append(row(f"Industry [{sector}{subsector}{industry}]", 5, blanks))

    return rows + [row("Total", 4000)]


def text(rows):
    return "\n".join("\t".join(map(str, row)) for row in rows)


def check(rows):
    with open_page() as tab:
        paste(tab, text(rows))
        assert text_of(tab, ".subtotal-count").strip() == "The check counted 120 subtotals."
        assert text_of(tab, ".verdict h2") == "No. The totals give away 200 of 200 blanks."
        shown = "[...document.querySelectorAll('.published .blank')].map(cell => cell.textContent)"
        assert set(tab.wait_for(f"{shown}.length && {shown}", 60)) == {"5"}
        assert text_of(tab, "#lowest .target") == "5"


assert len(industries(13)) == 1 + 921 and industries(13)[-1][-1] == 52_000
check(industries(13))

# One more province would pass the limit, though the table would fit without its subtotals.
check(zip(*industries(20)))
with open_page() as tab:
    paste(tab, text(industries(21)))
    assert text_of(tab, ".preview") == "This page takes tables of up to 20,000 cells."
