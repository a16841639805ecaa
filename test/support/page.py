"""Opens the built page in Chromium, and takes steps on it.

The scripts that import this run Python with -B, so that it leaves no cache in the project.
"""
import contextlib
import json
import os
import pathlib
import sys

from . import chromium


@contextlib.contextmanager
def open_page(site=None):
    """Gives a tab that shows the opening example, or skips the script if there's no Chromium."""
    if not chromium.PROGRAM:
        pathlib.Path(os.environ["SKIP_FILE"]).write_text("There's no Chromium here.")
        sys.exit()

    with chromium.open_site(site or os.environ["SITE"]) as tab:
        text_of(tab, ".legend")
        yield tab


def paste(tab, text, selector=".toolbar button"):
    """Pastes as a spreadsheet does, with a picture of the cells beside their text.

    Returns whether the page left the browser free to put the text in a field.
    """
    return tab.evaluate(f"""{{
        const clipboardData = new DataTransfer();
        clipboardData.setData("text/plain", {json.dumps(text)});
        clipboardData.items.add(new File(["\\0"], "image.png", {{ type: "image/png" }}));
        const event = new ClipboardEvent("paste", {{ clipboardData, bubbles: true, cancelable: true }});
        document.querySelector({json.dumps(selector)}).dispatchEvent(event);
    }}""")


def text_of(tab, selector):
    return tab.wait_for(f"document.querySelector({json.dumps(selector)})?.textContent", 120)


def click(tab, selector):
    """Waits for an element, clicks it, and waits for the page to be drawn again."""
    text_of(tab, selector)
    tab.evaluate(f"document.querySelector({json.dumps(selector)}).click()")
    settle(tab)


def settle(tab):
    tab.evaluate("new Promise(done => requestAnimationFrame(() => requestAnimationFrame(done)))")


def resize(tab, width, height):
    size = {"width": width, "height": height, "deviceScaleFactor": 1, "mobile": False}
    tab.call("Emulation.setDeviceMetricsOverride", **size)
    settle(tab)
