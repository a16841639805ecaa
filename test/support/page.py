"""Steps on the page, for a tab that chromium.py has opened."""
import json


def paste(tab, text, selector=".toolbar button"):
    """Pastes as a spreadsheet does, with a picture of the cells beside their text.

    Returns whether the page left the browser free to put the text in a field.
    """
    return tab.evaluate(f"""{{
        const clipboardData = new DataTransfer();
        clipboardData.setData("text/plain", {json.dumps(text)});
        clipboardData.items.add(new File(["\\0"], "image.png", {{ type: "image/png" }}));
        const event = new ClipboardEvent("paste", {{ clipboardData, bubbles: true, cancelable: true }});
        document.querySelector({json.dumps(selector)}).dispatchEvent(event);
    }}""")


def text_of(tab, selector):
    return tab.wait_for(f"document.querySelector({json.dumps(selector)})?.textContent", 120)


def click(tab, selector):
    """Waits for an element, clicks it, and waits for the page to be drawn again."""
    text_of(tab, selector)
    tab.evaluate(f"document.querySelector({json.dumps(selector)}).click()")
    settle(tab)


def settle(tab):
    tab.evaluate("new Promise(done => requestAnimationFrame(() => requestAnimationFrame(done)))")


def resize(tab, width, height):
    size = {"width": width, "height": height, "deviceScaleFactor": 1, "mobile": False}
    tab.call("Emulation.setDeviceMetricsOverride", **size)
    settle(tab)
