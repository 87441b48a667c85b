#!/usr/bin/env python3
"""Has the built server find a way through 1,200 places in a line, entered in its slowest order."""
import time

from helpers.server import call, serving

PLACE_COUNT = 1200


def add_place(building, number):
    details = {"name": f"Ward {number}", "kind": "room" if number else "entrance"}
    return call("places/add", {"building_id": building, "details": details})


def add_door(start, end):
    door = call("passages/add", {"from": start, "to": end, "kind": "door", "details": {"name": "Door"}})
    record(door, "width", None, "90")
    record(door, "step", None, "0")
    return door


def record(door, measure, was, now):
    call("measurements/record", {"id": door, "measure": measure, "change": {"was": was, "now": now}})


def check_ways():
    building = call("buildings/add", {"details": {"name": "Referral Hospital", "town": "Eldoret"}})
    places = [add_place(building, number) for number in range(PLACE_COUNT)]
    doors = [add_door(places[i - 1], places[i]) for i in reversed(range(1, PLACE_COUNT))]
    asking = {"id": building, "from": None, "to": places[-1]}

    [listed] = call("buildings/list", {"search": "", "after": None})["buildings"]
    assert listed["usable_count"] == PLACE_COUNT - 1

    started = time.monotonic()
    way = call("ways/find", asking)["directions"]
    print(f"found the way in {time.monotonic() - started:.2f} s")
    assert (way["fit"], len(way["legs"])) == ("usable", PLACE_COUNT - 1)

    record(doors[100], "width", "90", "79.9")
    assert call("ways/find", asking)["directions"]["fit"] == "blocked"

    both = {"width": {"was": "79.9", "now": "80"}, "step": {"was": "0", "now": "2"}}
    assert call("measurements/record_all", {"id": doors[100], "corrections": both}) == ["width", "step"]
    call("reports/add", {"passage_id": doors[100], "problem": "locked", "note": ""})
    guide = call("ways/find", asking)
    assert (guide["directions"]["fit"], guide["reported"]) == ("usable", [doors[100]])


with serving():
    check_ways()
