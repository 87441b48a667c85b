#!/usr/bin/env python3
"""Fills each text that the public can ask the guide about, and expects a prompt answer or refusal."""
import urllib.error

from helpers.server import call, serving

BUILDING_COUNT = 500
SECONDS = 5
SIZES = [200, 20_000, 600_000]
FILLERS = ["e", " ", "e ", "huduma centre ", "é "]


def valid_queries():
    for number in range(BUILDING_COUNT):
        call("buildings/add", {"details": {"name": f"Huduma Centre {number}", "town": "Nakuru"}})
    building = call("practice/add", {})
    passage = call("buildings/get", {"id": building})["plan"]["passages"][0]
    return {
        "buildings/list": {"search": "", "after": None},
        "buildings/get": {"id": building},
        "passages/get": {"id": passage["id"]},
        "reports/mine": {},
        "ways/find": {"id": building, "from": passage["from"], "to": passage["to"]},
    }


def check_is_prompt(export, arguments, field, filler, size):
    # The ending matches nothing, so that a search can't stop at a full page.
    text = (filler * size)[: size - 2] + "zz"
    try:
        call(export, arguments | {field: text}, seconds=SECONDS)
    except urllib.error.HTTPError as refusal:
        assert refusal.code == (404 if field == "id" else 400), (export, field, refusal.code)
    except TimeoutError:
        raise SystemExit(f"{export} took over {SECONDS} s for a {field} of {size} characters of {filler!r}")


with serving():
    for export, arguments in valid_queries().items():
        for field in arguments:
            for filler in FILLERS:
                for size in SIZES:
                    check_is_prompt(export, arguments, field, filler, size)
