#!/usr/bin/env python3
"""Sends the built server figures that are out of range. The page never would, but anyone can."""
import urllib.error

from helpers.server import call, serving


def refusal_of(export, arguments):
    try:
        call(export, arguments)
    except urllib.error.HTTPError as refusal:
        return refusal.read().decode()
    raise SystemExit(f"{export} saved {arguments}")


def check_width_in_millimetres():
    passages = call("buildings/get", {"id": call("practice/add", {})})["plan"]["passages"]
    [door] = [it["id"] for it in passages if it["details"]["name"] == "Office door"]
    arguments = {"id": door, "measure": "width", "change": {"was": "82", "now": "799"}}
    assert "Enter a number from 0 to 300." in refusal_of("measurements/record", arguments)


def check_steep_slope_limit():
    limits = {"narrowest_door": "80", "highest_step": "2"}
    arguments = {"change": {"was": limits, "now": limits | {"steepest_ramp": "30.1"}}}
    assert "Enter a slope from 0 to 30%." in refusal_of("my_limits/save", arguments)


with serving():
    check_width_in_millimetres()
    check_steep_slope_limit()
