#!/usr/bin/env python3
"""Flies many years' worth of cards through the built server, and checks the log after a restart."""
from support.server import call, data_folder, serving

CARDS = 1000


def fly(number, pilot_id):
    offers = call("field/offers", wind=1, pilot=pilot_id)
    point = offers[number % len(offers)]["point"]
    assert call("field/issue", point=point, wind=1, pilot=pilot_id) == number
    outcome = "clean" if number % 7 else "troubled"
    call("field/record", card=number, outcome=outcome, note="Flown.", screen="field")


with data_folder() as data:
    with serving(data):
        call("example_plan/load")
        pilot_id = call("pilots/add", name="Pia")
        parts = {part["name"]: part["id"] for part in call("parts/list")}
        for number in range(1, CARDS + 1):
            fly(number, pilot_id)

    with serving(data):
        assert len(call("flight_log/list")) == CARDS
        assert [ladder["best"] for ladder in call("chart/get")["ladders"]] == [8, 3, 800]
        withdrawn = call("changes/add", part=parts["Main spar"], what="Rebuilt.")
        assert withdrawn["results"] == list(range(1, CARDS + 1))
        assert call("chart/get")["doubts"] == [{"part": "Main spar", "flights": CARDS - CARDS // 7}]

        relief_id = call("pilots/add", name="Noor")
        point = call("field/offers", wind=1, pilot=relief_id)[0]["point"]
        number = call("field/issue", point=point, wind=1, pilot=pilot_id)
        first = call("cards/latest")["open"]
        for to in [relief_id, pilot_id, relief_id]:
            number = call("field/hand_over", card=number, pilot=to)

    with serving(data):
        latest = call("cards/latest")
        assert latest["previous"]["reason"] == f"Handed over as card {CARDS + 4}."
        assert latest["open"]["pilot"] == "Noor" and latest["open"]["wind_read_at"] == first["issued_at"]
