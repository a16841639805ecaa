#!/usr/bin/env python3
"""Reads the built page as it's printed, with the browser's default of no background graphics."""
import json
import os
import pathlib
import sys

sys.dont_write_bytecode = True
from support import chromium
from support.page import click, paste, text_of

EXPOSED_COVER = "Geo,A,B,C,Total\nMB,x,x,5,17\nAB,x,x,9,39\nTotal,25,17,14,56"

# How each match looks on paper, in black and white. A grey goes from 0 for black to 1 for white.
LOOKS = """selector => {
    const canvas = new OffscreenCanvas(1, 1).getContext("2d", { willReadFrequently: true });
    const grey = (...colors) => {
        for (const color of ["white", ...colors]) {
            canvas.fillStyle = color;
            canvas.fillRect(0, 0, 1, 1);
        }
        const [red, green, blue] = canvas.getImageData(0, 0, 1, 1).data;
        return (0.21 * red + 0.72 * green + 0.07 * blue) / 255;
    };
    const fills = element => {
        if (!element) return [];
        const style = getComputedStyle(element);
        const own = style.printColorAdjust == "exact" ? [style.backgroundColor] : [];
        return [...fills(element.parentElement), ...own];
    };
    return [...document.querySelectorAll(selector)].map(element => {
        const style = getComputedStyle(element), eye = element.querySelector("svg");
        const frame = ["borderTop", "outline"].filter(line => style[line + "Style"] != "none"
            && parseFloat(style[line + "Width"]) >= 2 && grey(style[line + "Color"]) < 0.4);
        return {
            ink: grey(style.color),
            fill: grey(...fills(element)),
            frame: frame.map(line => style[line + "Style"]),
            eye: !!eye?.checkVisibility() && grey(getComputedStyle(eye).stroke) < 0.4,
        };
    });
}"""


def printed(tab, selector):
    tab.call("Emulation.setEmulatedMedia", media="print")
    looks = tab.evaluate(f"({LOOKS})({json.dumps(selector)})")
    tab.call("Emulation.setEmulatedMedia", media="")
    return looks


def check_exposed(tab, cell):
    [exposed] = printed(tab, cell)
    [published, *_] = printed(tab, ".published .shade-none")
    assert exposed["ink"] <= published["ink"], exposed
    assert exposed["eye"] and "solid" in exposed["frame"], exposed
    for swatch in printed(tab, ".legend .shade-exposed"):
        assert swatch["eye"] and "solid" in swatch["frame"], swatch


if not chromium.PROGRAM:
    pathlib.Path(os.environ["SKIP_FILE"]).write_text("There's no Chromium here.")
    sys.exit()

with chromium.open_site(os.environ["SITE"]) as tab:
    click(tab, "#cell-6-0")
    assert text_of(tab, "#highest .target") == "12"
    check_exposed(tab, "#cell-2-2")
    assert [bool(look["frame"]) for look in printed(tab, ".completed .target")] == [True, True]

    paste(tab, EXPOSED_COVER)
    click(tab, "#cell-0-2[aria-label^=MB]")
    click(tab, ".remedy button")
    text_of(tab, ".cover-warning")
    click(tab, "#cell-0-0")
    check_exposed(tab, "#cell-0-2")
