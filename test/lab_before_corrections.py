#!/usr/bin/env python3
"""Opens a lab that was saved by the last build that had no corrections, and corrects a cleaning.

Rosa, a restorer, started five cleanings and finished four. Harm was then reported on the third, and
the fourth was checked.
"""
from helpers.labs import unpack_old_lab
from helpers.server import call, running_server

# What that build gave for each cleaning's place, minutes and doubt, with none marked as corrected.
AS_IT_WAS = [
    ("Left hem", 45, "needs_checking", False),
    ("Collar", 0, None, False),
    ("Cuff", 25, "harm_reported", False),
    ("Hood", 30, None, False),
    ("Sleeve", None, None, None),
]


def summary(cleaning):
    finish = cleaning.get("finish", {})
    return cleaning["place"], finish.get("minutes"), cleaning.get("doubt"), finish.get("is_corrected")


def listed(area):
    return [summary(cleaning) for cleaning in call("cleanings/in_area", area_id=area)]


unpack_old_lab("lab_before_corrections")
with running_server():
    call("account/sign_in", email="rosa@example.com", password="a-long-password")
    [painting] = call("overview/paintings")
    area = painting["areas"][0]["area"]["id"]
    assert listed(area) == AS_IT_WAS
    call("corrections/add", area_id=area, number=1, seen=0, minutes=10, reason="Saved late")

with running_server():
    assert listed(area) == [("Left hem", 10, None, True)] + AS_IT_WAS[1:]
    figures = call("inspections/of_cleaning", area_id=area, number=1)["figures"]
    assert [(it["minutes"], it["by"]) for it in figures] == [(45, "Rosa"), (10, "Rosa")]
