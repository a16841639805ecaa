"""Steps on the page, for a tab that chromium.py has opened."""
import json


def paste(tab, text):
    """Pastes as a spreadsheet does, with a picture of the cells beside their text."""
    tab.evaluate(f"""{{
        const clipboardData = new DataTransfer();
        clipboardData.setData("text/plain", {json.dumps(text)});
        clipboardData.items.add(new File(["\\0"], "image.png", {{ type: "image/png" }}));
        const event = new ClipboardEvent("paste", {{ clipboardData, bubbles: true }});
        document.querySelector(".toolbar button").dispatchEvent(event);
    }}""")


def text_of(tab, selector):
    return tab.wait_for(f"document.querySelector({json.dumps(selector)})?.textContent", 120)
