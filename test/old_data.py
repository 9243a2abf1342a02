#!/usr/bin/env python3
"""Starts the built server on data that an earlier release saved, and reads it back.

That release used the names that State and HandOver are still saved under. In it, Ann and then Bo
flew (6, 0.5, 20), Ann was renamed Anna, and Cy was retired. Card 3 was issued to Anna for
(6, 1, 20), and handed to Bo two seconds later.
"""
import pathlib
import zipfile

from support.server import call, data_folder, serving

SAVED = pathlib.Path(__file__).parent / "support" / "data_saved_by_523526d.zip"

with data_folder() as data:
    with zipfile.ZipFile(SAVED) as archive:
        archive.extractall(data)

    with serving(data):
        assert [line["pilot"] for line in call("flight_log/list")] == ["Ann", "Bo", "Anna", "Bo"]

        latest = call("cards/latest")
        card, first = latest["open"], latest["previous"]
        assert (card["number"], card["status"], card["handed_from"]) == (4, "open", 3)
        assert card["wind_read_at"] == first["issued_at"] != card["issued_at"]

        roster = [(row["pilot"]["name"], row["flights"], row["pilot"]["is_retired"]) for row in call("pilots/list")]
        assert roster == [("Anna", 1, False), ("Bo", 1, False), ("Cy", 0, True)]

        # The flight goes back to Anna, and its wind reading is still card 3's.
        assert call("field/hand_over", card=4, pilot=first["pilot_id"]) == 5

    with serving(data):
        card = call("cards/latest")["open"]
        assert (card["pilot"], card["wind_read_at"]) == ("Anna", first["issued_at"])
