"""Starts the built server for a script, and calls its exports as the first admin."""
import contextlib
import json
import os
import subprocess
import time
import urllib.error
import urllib.request

URL = os.environ["URL"]
ADMIN = {"email": "admin@example.com", "password": "a-long-password"}
browser = urllib.request.build_opener(urllib.request.HTTPCookieProcessor())


def call(export, arguments, seconds=40):
    headers = {"content-type": "application/json", "origin": URL}
    body = json.dumps(arguments, ensure_ascii=False).encode()
    request = urllib.request.Request(f"{URL}/_calls/{export}", body, headers)
    return json.loads(browser.open(request, timeout=seconds).read() or "null")


def wait_until_serving():
    for _ in range(300):
        try:
            return browser.open(f"{URL}/healthz", timeout=5)
        except urllib.error.URLError:
            time.sleep(0.1)
    raise SystemExit("the server didn't start")


@contextlib.contextmanager
def serving():
    """The admin is signed in, and needs doors of 80 cm and steps of at most 2 cm."""
    settings = {"ADMIN_EMAIL": ADMIN["email"], "ADMIN_PASSWORD": ADMIN["password"]}
    server = subprocess.Popen([os.environ["PROGRAM"]], env=os.environ | settings, stderr=open("server.log", "w"))
    try:
        wait_until_serving()
        call("account/sign_in", ADMIN)
        call("my_limits/save", {"change": {"was": None, "now": {"narrowest_door": "80", "highest_step": "2"}}})
        yield
    finally:
        server.terminate()
        server.wait()
