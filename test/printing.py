#!/usr/bin/env -S python3 -B
"""Reads the built page as it's printed, with the browser's default of no background graphics."""
import json

from support.page import click, open_page, paste, resize, text_of

EXPOSED_COVER = "Geo,A,B,C,Total\nMB,x,x,5,17\nAB,x,x,9,39\nTotal,25,17,14,56"

# Its last province has exposed blanks, at the right of the sheet of paper.
PROVINCES = "\n".join(
    [",".join(["Ind"] + [f"Saskatchewan {at}" for at in range(13)] + ["Total"])]
    + [f"Industry {at} and its allied trades,{'1500,' * 12}x,19500" for at in range(2)]
    + [f"Total,{'3000,' * 13}39000"]
)

SHADES = ["exposed", "tight", "narrow", "wide", "open", "cover"]

# Chromium shrinks a page to fit Letter paper, up to about this many pixels of its content.
PAPER_WIDTH, SHRUNK_WIDTH = 739, 900

# How each match looks on paper, in black and white. A grey goes from 0 for black to 1 for white.
LOOKS = """selector => {
    const canvas = new OffscreenCanvas(1, 1).getContext("2d", { willReadFrequently: true });
    const grey = (...colors) => {
        for (const color of ["white", ...colors]) {
            canvas.fillStyle = color;
            canvas.fillRect(0, 0, 1, 1);
        }
        const [red, green, blue] = canvas.getImageData(0, 0, 1, 1).data;
        return (0.21 * red + 0.72 * green + 0.07 * blue) / 255;
    };
    const fills = element => {
        if (!element) return [];
        const style = getComputedStyle(element);
        const own = style.printColorAdjust == "exact" ? [style.backgroundColor] : [];
        return [...fills(element.parentElement), ...own];
    };
    return [...document.querySelectorAll(selector)].map(element => {
        const style = getComputedStyle(element), eye = element.querySelector("svg");
        const frame = ["borderTop", "outline"].filter(line => style[line + "Style"] != "none"
            && parseFloat(style[line + "Width"]) >= 2 && grey(style[line + "Color"]) < 0.4);
        return {
            ink: grey(style.color),
            fill: grey(...fills(element)),
            frame: frame.map(line => style[line + "Style"]),
            eye: !!eye?.checkVisibility() && grey(getComputedStyle(eye).stroke) < 0.4,
        };
    });
}"""


def printed(tab, selector):
    tab.call("Emulation.setEmulatedMedia", media="print")
    looks = tab.evaluate(f"({LOOKS})({json.dumps(selector)})")
    tab.call("Emulation.setEmulatedMedia", media="")
    return looks


def check_exposed(tab, cell):
    [exposed] = printed(tab, cell)
    [published, *_] = printed(tab, ".published .shade-none")
    assert exposed["ink"] <= published["ink"], exposed
    assert exposed["eye"] and "solid" in exposed["frame"], exposed
    for swatch in printed(tab, ".legend .shade-exposed"):
        assert swatch["eye"] and "solid" in swatch["frame"], swatch


def check_every_mark(tab):
    """Whatever a mark means, it can be read, it's like its key, and it's like no other."""
    for look in printed(tab, ".cell, .swatch, .tag"):
        assert abs(look["ink"] - look["fill"]) > 0.4, look

    keys = []
    for shade in SHADES:
        looks = printed(tab, f":is(.cell:not(.target), .swatch).shade-{shade}")
        assert all(look == looks[0] for look in looks), (shade, looks)
        keys += looks[:1]

    for kind in [".target", ".moved:not(.target)", ":not(.moved, .target)"]:
        looks = printed(tab, f".completed-tables .filled{kind}")
        assert len({(look["fill"], *look["frame"]) for look in looks}) <= 1, (kind, looks)
        assert all(look["fill"] < 0.97 or look["frame"] for look in looks), (kind, looks)

    marks = [(key["fill"], key["frame"]) for key in keys + printed(tab, "#cell-0-0.shade-none")]
    assert all(marks.count(mark) == 1 for mark in marks), marks
    for look in printed(tab, ".published .cell:not(.shade-exposed)"):
        assert not look["eye"] and "solid" not in look["frame"], look
    for look in printed(tab, ":is(.cell, .swatch, .tag).shade-exposed"):
        assert "solid" in look["frame"], look


with open_page() as tab:
    click(tab, "#cell-6-0")
    assert text_of(tab, "#highest .target") == "12"
    check_exposed(tab, "#cell-2-2")
    assert [bool(look["frame"]) for look in printed(tab, ".completed .target")] == [True, True]

    paste(tab, EXPOSED_COVER)
    click(tab, "#cell-0-2[aria-label^=MB]")
    click(tab, ".remedy button")
    text_of(tab, ".cover-warning")
    click(tab, "#cell-0-0")
    check_exposed(tab, "#cell-0-2")
    check_every_mark(tab)

    for example in range(1, 6):
        click(tab, "[aria-haspopup=menu]")
        click(tab, f"[role=menuitem]:nth-child({example})")
        check_every_mark(tab)

    paste(tab, PROVINCES)
    text_of(tab, "#cell-1-12.shade-exposed")
    resize(tab, PAPER_WIDTH, 1000)
    tab.call("Emulation.setEmulatedMedia", media="print")
    edges = "[...document.querySelectorAll('.cell')].map(cell => cell.getBoundingClientRect().right)"
    assert max(tab.evaluate(edges)) <= SHRUNK_WIDTH, tab.evaluate(edges)
