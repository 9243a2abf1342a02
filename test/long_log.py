#!/usr/bin/env python3
"""Flies many years' worth of cards through the built server, and checks the log after a restart."""
import contextlib
import http.cookiejar
import json
import os
import subprocess
import tempfile
import time
import urllib.request
import uuid

CARDS = 1000
EMAIL, PASSWORD = "engineer@example.com", "a-long-test-password"
cookies = urllib.request.HTTPCookieProcessor(http.cookiejar.CookieJar())
browser = urllib.request.build_opener(cookies, urllib.request.ProxyHandler({}))
site = os.environ["URL"].rstrip("/")


def call(export, **arguments):
    headers = {"content-type": "application/json", "origin": site, "idempotency-key": uuid.uuid4().hex}
    request = urllib.request.Request(f"{site}/_calls/{export}", json.dumps(arguments).encode(), headers)
    with browser.open(request, timeout=30) as reply:
        return json.loads(reply.read() or "null")


@contextlib.contextmanager
def serving(data):
    settings = {"DATA": data, "ADMIN_EMAIL": EMAIL, "ADMIN_PASSWORD": PASSWORD}
    server = subprocess.Popen([os.environ["PROGRAM"]], env=os.environ | settings, stderr=subprocess.DEVNULL)
    try:
        for _ in range(300):
            with contextlib.suppress(OSError):
                browser.open(f"{site}/healthz", timeout=5).close()
                break
            time.sleep(0.1)
        call("account/sign_in", email=EMAIL, password=PASSWORD)
        yield
    finally:
        server.kill()
        server.wait()


def fly(number, pilot):
    offers = call("field/offers", wind=1, pilot=pilot)
    point = offers[number % len(offers)]["point"]
    assert call("field/issue", point=point, wind=1, pilot=pilot) == number
    outcome = "clean" if number % 7 else "troubled"
    call("field/record", card=number, outcome=outcome, note="Flown.", screen="field")


# play.sh starts beside this script, and takes a second or two. Its clean-up can race with Chromium's
# last writes, so it gets the disk to itself first.
time.sleep(5)

with tempfile.TemporaryDirectory() as folder:
    with serving(f"{folder}/data"):
        call("example_plan/load")
        pilot = call("pilots/add", name="Pia")
        parts = {part["name"]: part["id"] for part in call("parts/list")}
        for number in range(1, CARDS + 1):
            fly(number, pilot)

    with serving(f"{folder}/data"):
        assert len(call("flight_log/list")) == CARDS
        assert [ladder["best"] for ladder in call("chart/get")["ladders"]] == [8, 3, 800]
        withdrawn = call("changes/add", part=parts["Main spar"], what="Rebuilt.")
        assert withdrawn["results"] == list(range(1, CARDS + 1))
        assert call("chart/get")["doubts"] == [{"part": "Main spar", "flights": CARDS - CARDS // 7}]

        relief = call("pilots/add", name="Noor")
        point = call("field/offers", wind=1, pilot=relief)[0]["point"]
        number = call("field/issue", point=point, wind=1, pilot=pilot)
        first = call("cards/latest")["open"]
        for to in [relief, pilot, relief]:
            number = call("field/hand_over", card=number, pilot=to)

    with serving(f"{folder}/data"):
        latest = call("cards/latest")
        assert latest["previous"]["reason"] == f"Handed over as card {CARDS + 4}."
        assert latest["open"]["pilot"] == "Noor" and latest["open"]["wind_read_at"] == first["issued_at"]
