#!/usr/bin/env -S python3 -B
"""Gives the built page's tables names of every awkward kind, and sees which rows are in view."""
import itertools
import json

from support.page import click, open_page, paste, resize, settle, text_of

WORDS = "Commercial and industrial machinery and equipment repair and maintenance "
NAMES = ["Oil and gas", WORDS, WORDS * 12, "W" * 300, "a " * 150, "製造業" * 60]
SCREENS = [(1920, 1080), (1366, 768), (1024, 600), (360, 640)]
BOXES = ["#published-table", "#lowest", "#highest"]
HEIGHT, WIDTH = 24, 5

# Scrolls a table from top to bottom. At each stop, it lists the rows that nothing covers or cuts off.
ROWS_IN_VIEW = """async id => {
    const box = document.querySelector(id), stops = [];
    const rect = selector => box.querySelector(selector).getBoundingClientRect();
    for (let top = 0; ; ) {
        box.scrollTop = top;
        await new Promise(done => requestAnimationFrame(() => requestAnimationFrame(done)));
        const end = Math.min(box.getBoundingClientRect().top + box.clientHeight, rect(".totals td").top);
        const rows = [...box.querySelectorAll("tbody tr[aria-rowindex]:not(.totals)")].filter(row => {
            const { top, bottom } = row.getBoundingClientRect();
            return top >= rect("th").bottom - 1 && bottom <= end + 1;
        });
        stops.push(rows.map(row => row.ariaRowIndex - 2));
        if (top >= box.scrollHeight - box.clientHeight) return stops;
        top += Math.max((end - rect("th").bottom) / 2, 50);
    }
}"""


def table_text(row_name, column_name, nests):
    """On the side that `nests`, the middle lines are parts of the last, so they name that too."""

    def names(name, count, has_parts):
        codes = [11] + [3110 + at for at in range(count - 2)] + [31 if has_parts else 21]
        return [f"{name.strip()} [{code}]" for code in codes] + ["Total" + " –" * (len(name) // 20)]

    rows = [[""] + names(column_name, WIDTH, nests == "columns")]
    rows += [[name] + ["x"] * (WIDTH + 1) for name in names(row_name, HEIGHT, nests == "rows")]
    rows[-1][-1] = "500"
    return "\n".join("\t".join(row) for row in rows)


with open_page() as tab:
    screens = itertools.cycle(SCREENS + SCREENS[1:2])
    for name, nests in itertools.product(NAMES, ["rows", "columns"]):
        for row_name in ["MB", name]:
            screen = next(screens)
            resize(tab, *screen)
            paste(tab, table_text(row_name, name, nests))
            settle(tab)
            click(tab, ".blank-list button.link")
            for box in BOXES:
                stops = tab.evaluate(f"({ROWS_IN_VIEW})({json.dumps(box)})")
                case = (name[:20], row_name[:20], nests, screen, box, stops)
                assert len(stops[0]) >= 3, case
                assert set(itertools.chain(*stops)) == set(range(HEIGHT)), case
