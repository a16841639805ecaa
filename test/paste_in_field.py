#!/usr/bin/env python3
"""Pastes a spreadsheet's cell into the page's fields. A page test's paste can't have its picture."""
import os
import pathlib
import sys

sys.dont_write_bytecode = True
from support import chromium
from support.page import paste, text_of

if not chromium.PROGRAM:
    pathlib.Path(os.environ["SKIP_FILE"]).write_text("There's no Chromium here.")
    sys.exit()

with chromium.open_site(os.environ["SITE"]) as tab:
    text_of(tab, ".legend")
    assert paste(tab, "Manitoba", ".blank-list input")
