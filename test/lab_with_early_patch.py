#!/usr/bin/env python3
"""Opens a lab that was saved when a patch could be dated before 1900, and has one from the year 26."""
from helpers.labs import unpack_old_lab
from helpers.server import call, running_server

unpack_old_lab("lab_with_early_patch")
with running_server():
    [painting] = call("overview/paintings")
    area = painting["areas"][0]["area"]["id"]
    [patch] = call("patches/in_area", area_id=area)
    assert (patch["applied_on"], patch["minutes"], patch["note"]) == ("0026-05-01", 10, "Left hem")

    call("reports/add", area_id=area, number=1, harm="salts", description="")
    call("patches/strike_out", area_id=area, number=1, reason="The year is wrong")
    patch = call("patches/one", area_id=area, number=1)
    assert (patch["applied_on"], patch["standing_reports"]) == ("0026-05-01", 1) and patch["struck_out"]
