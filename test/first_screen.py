#!/usr/bin/env python3
"""Reads a building's screen as the built server draws it, before the page's script has come."""
import re
import time
import urllib.request

from helpers.server import URL, browser, call, serving


def start_box(building):
    request = urllib.request.Request(f"{URL}/buildings/{building}", headers={"accept": "text/html"})

    # A busy server leaves the drawing to the browser.
    for _ in range(30):
        if box := re.search(r"<select[^>]*>", browser.open(request, timeout=40).read().decode()):
            return box[0]
        time.sleep(1)
    raise SystemExit("the server never drew the screen")


# Only the script can bring the verdicts and the links into line with a new start.
with serving():
    assert " disabled" in start_box(call("practice/add", {})), "a start can be chosen too early"
