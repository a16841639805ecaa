#!/usr/bin/env -S python3 -B
"""Checks that an answer which a check refuses gets a fault, and no verdict.

No table is known to cause that, and a page test fails at any panic. So this builds a copy of the
page with mistakes planted in its flow search, each of which is set off by the first row's name.
"""
import pathlib
import shutil
import subprocess
import tempfile

from support.page import open_page, paste, text_of

FAULT = "A fault in this page stopped the analysis, so this table has no verdict."

# A table with this many rows and columns of blanks goes to the worker.
SMALL, LARGE = 2, 18

# For each name: the file, the function, and what that returns in place of its answer.
MISTAKES = {
    "Wrong table": ("network.stet", "Network.filling", "Filling { rows: [] }"),
    "Wrong sum": ("network.stet", "Search.argument", "Argument { rows: [], columns: [] }"),
    "No floor": ("stretching.stet", "Network.lower", "none"),
    "No ceiling": ("stretching.stet", "Network.raise", "none"),
}

# The name, and how far the grand total is out. Only a table that doesn't add up is refuted.
CASES = [(name, 0) for name in MISTAKES] + [("Wrong sum", 1)]


def build_with_mistakes(folder):
    shutil.copy("package.stet", folder)
    shutil.copytree("site", folder / "site", ignore=shutil.ignore_patterns("tmp", "dist*", "node_*"))
    for name, (file, function, answer) in MISTAKES.items():
        path = folder / "site/src/rules" / file
        source = path.read_text()
        body = source.index("{\n", source.index(f"fn {function}(")) + 2
        mistake = f'  if sheet.row_names[0] == "{name}" {{ return {answer} }}\n'
        path.write_text(source[:body] + mistake + source[body:])

    subprocess.run(["stet", "build", "--dev", "-o", "built"], cwd=folder, check=True)
    return folder / "built"


def all_blank(first_name, size, error=0):
    names = [first_name] + [f"R{r}" for r in range(1, size)]
    rows = [[""] + [f"C{c}" for c in range(size)] + ["Total"]]
    rows += [[name] + ["x"] * size + ["20"] for name in names]
    rows += [["Total"] + ["20"] * size + [str(20 * size + error)]]
    return "\n".join("\t".join(row) for row in rows)


def shows(tab, text):
    tab.wait_for(f"document.querySelector('main').textContent.includes({text!r})", 60)


def try_cases(tab, size):
    """Each fault follows a verdict, which mustn't stay, and is followed by one, which has to come."""
    verdict = f"Yes. The totals give away none of the {size * size} blanks."
    paste(tab, all_blank("Sound", size))
    shows(tab, verdict)
    for name, error in CASES:
        print(f"{name}, {size} by {size}, out by {error}", flush=True)
        paste(tab, all_blank(name, size, error))
        shows(tab, FAULT)
        assert text_of(tab, "main").strip() == FAULT
        assert tab.evaluate("document.querySelectorAll('[role=alert]:not(:empty)').length") == 1

        paste(tab, all_blank("Sound", size))
        shows(tab, verdict)


with tempfile.TemporaryDirectory() as folder:
    site = build_with_mistakes(pathlib.Path(folder))
    with open_page(site) as tab:
        try_cases(tab, SMALL)
        try_cases(tab, LARGE)

    print("With no script for the worker, the page does its work", flush=True)
    [worker_script] = site.glob("assets/worker*.js")
    worker_script.unlink()
    with open_page(site) as tab:
        try_cases(tab, LARGE)
