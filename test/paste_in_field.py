#!/usr/bin/env -S python3 -B
"""Pastes a spreadsheet's cell into the page's fields. A page test's paste can't have its picture."""
from support.page import open_page, paste, text_of

FIELDS = ":is(textarea, input:not([type=file], [type=checkbox], [type=radio]))"


def try_every_field(tab, within):
    """A field keeps its paste, whether that's a name, a whole table or an empty cell."""
    count = tab.evaluate(f"""[...document.querySelectorAll("{within} {FIELDS}")]
        .map((field, at) => field.dataset.field = at).length""")
    assert count > 0
    for at in range(count):
        for text in ["Manitoba", "x\t1\n1\t1\n", "\r\n"]:
            assert paste(tab, text, f"{within} [data-field='{at}']"), (within, at, text)
            assert text_of(tab, ".verdict h2") == "No. The totals give away 1 of 14 blanks."


with open_page() as tab:
    try_every_field(tab, "main")

    tab.evaluate("document.querySelector('.toolbar .primary').click()")
    text_of(tab, "dialog")
    try_every_field(tab, "dialog")
