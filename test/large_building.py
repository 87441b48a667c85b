#!/usr/bin/env python3
"""Has the built server find a way through 300 places in a line, entered in its slowest order."""
import json
import os
import subprocess
import time
import urllib.error
import urllib.request

PLACE_COUNT = 300
URL = os.environ["URL"]
ADMIN = {"email": "admin@example.com", "password": "a-long-password"}
browser = urllib.request.build_opener(urllib.request.HTTPCookieProcessor())


def call(export, arguments):
    headers = {"content-type": "application/json", "origin": URL}
    request = urllib.request.Request(f"{URL}/_calls/{export}", json.dumps(arguments).encode(), headers)
    return json.loads(browser.open(request, timeout=40).read() or "null")


def wait_until_serving():
    for _ in range(300):
        try:
            return browser.open(f"{URL}/healthz", timeout=5)
        except urllib.error.URLError:
            time.sleep(0.1)
    raise SystemExit("the server didn't start")


def add_place(building, number):
    details = {"name": f"Ward {number}", "kind": "room" if number else "entrance"}
    return call("places/add", {"building_id": building, "details": details})


def add_door(start, end):
    door = call("passages/add", {"from": start, "to": end, "kind": "door", "details": {"name": "Door"}})
    record(door, "width", None, "90")
    record(door, "step", None, "0")
    return door


def record(door, measure, was, now):
    call("measurements/record", {"id": door, "measure": measure, "change": {"was": was, "now": now}})


def check_ways():
    call("account/sign_in", ADMIN)
    call("my_limits/save", {"change": {"was": None, "now": {"narrowest_door": "80", "highest_step": "2"}}})
    building = call("buildings/add", {"details": {"name": "Referral Hospital", "town": "Eldoret"}})
    places = [add_place(building, number) for number in range(PLACE_COUNT)]
    doors = [add_door(places[i - 1], places[i]) for i in reversed(range(1, PLACE_COUNT))]
    asking = {"id": building, "from": None, "to": places[-1]}

    started = time.monotonic()
    way = call("ways/find", asking)["directions"]
    print(f"found the way in {time.monotonic() - started:.2f} s")
    assert (way["fit"], len(way["legs"])) == ("usable", PLACE_COUNT - 1)

    record(doors[100], "width", "90", "79.9")
    assert call("ways/find", asking)["directions"]["fit"] == "blocked"

    # The page would never send a width in millimetres, but anyone can.
    try:
        record(doors[100], "width", "79.9", "799")
        raise SystemExit("a width of 799 cm was saved")
    except urllib.error.HTTPError as refusal:
        assert "Enter a number from 0 to 300." in refusal.read().decode()


settings = {"ADMIN_EMAIL": ADMIN["email"], "ADMIN_PASSWORD": ADMIN["password"]}
server = subprocess.Popen([os.environ["PROGRAM"]], env=os.environ | settings, stderr=open("server.log", "w"))
try:
    wait_until_serving()
    check_ways()
finally:
    server.terminate()
    server.wait()
