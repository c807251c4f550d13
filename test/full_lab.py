#!/usr/bin/env python3
"""Runs the built server with a large lab's worth of patches, cleanings and corrections, and the largest photograph allowed."""
import time
from helpers.labs import add_methods, add_signed_area
from helpers.server import add_photo, call, request, running_server

AREAS, METHODS, DURATIONS = 100, 3, [2, 5, 10, 20, 30]
CLEANINGS_PER_AREA, CORRECTIONS_OF_ONE, LONGEST_REASON = 50, 500, 2_000
LARGEST_PHOTO, LONGEST_RECIPE, LONGEST_PLACE, MOST_MINUTES = 20_000_000, 2_000, 100, 10_080


def check_lab():
    methods = add_methods(dict(name=f"Method {n}", recipe="é" * LONGEST_RECIPE) for n in range(METHODS))
    areas = [add_signed_area(f"Area {n}", methods, DURATIONS, harmful=20) for n in range(AREAS)]

    start = time.monotonic()
    [painting] = call("overview/paintings")
    print(f"The first screen's {AREAS} areas took {time.monotonic() - start:.3f} s.")
    assert [area["stage"] for area in painting["areas"]] == ["approved"] * AREAS
    assert {trial["finding"] for area in painting["areas"] for trial in area["tried"]} == {10}

    start = time.monotonic()
    assert call("treatments/ended") == []
    print(f"Confirming their treatments took {time.monotonic() - start:.3f} s.")
    return areas


def timed(export, **arguments):
    start = time.monotonic()
    result = call(export, **arguments)
    print(f"{export} took {time.monotonic() - start:.3f} s.")
    return result


def check_cleanings(areas):
    """In each area the last is left running, and every tenth stays on long enough to be recalled."""
    for area in areas:
        for n in range(1, CLEANINGS_PER_AREA + 1):
            place = str(n).rjust(LONGEST_PLACE, "é")
            assert call("cleanings/start", area_id=area, sign_off=1, place=place) == n
            if n < CLEANINGS_PER_AREA:
                minutes = MOST_MINUTES if n % 10 == 1 else 10
                call("cleanings/finish", area_id=area, number=n, minutes=minutes)

    timed("recalls/check", area_id=area, number=1, seen=[1])
    timed("reports/add_on_cleaning", area_id=area, number=11, shown_minutes=MOST_MINUTES, harm="salts", description="")
    inspection = timed("inspections/of_cleaning", area_id=area, number=1)
    assert [report["number"] for report in inspection["recalled_by"]] == [2]

    recalled = AREAS * CLEANINGS_PER_AREA // 10 - 1
    [painting] = timed("overview/paintings")
    assert sum(len(it["to_check"]) for it in painting["areas"]) == recalled
    assert sum(len(it["cleanings"]) for it in timed("queue/recalled")) == recalled
    assert timed("queue/count") == recalled
    assert len(timed("running/list", area_id=None)) == AREAS
    assert len(timed("cleanings/in_area", area_id=area)) == CLEANINGS_PER_AREA


def check_corrections(areas):
    """Each area's second cleaning is corrected upwards, and the last area's over and over."""
    recalled = call("queue/count")
    correction = dict(number=2, reason="é" * LONGEST_REASON)
    for area in areas:
        call("corrections/add", area_id=area, seen=0, minutes=MOST_MINUTES, **correction)
    for seen in range(1, CORRECTIONS_OF_ONE - 1):
        call("corrections/add", area_id=area, seen=seen, minutes=seen, **correction)

    timed("corrections/add", area_id=area, seen=CORRECTIONS_OF_ONE - 1, minutes=0, **correction)
    figures = timed("inspections/of_cleaning", area_id=area, number=2)["figures"]
    assert [it["minutes"] for it in figures] == [10, MOST_MINUTES, *range(1, CORRECTIONS_OF_ONE - 1), 0]
    assert timed("queue/count") == recalled + AREAS - 1
    assert timed("cleanings/in_area", area_id=area)[1]["finish"]["minutes"] == 0


def check_largest_photo(area):
    photo = b"\xff\xd8\xff\xe0".ljust(LARGEST_PHOTO, b"\0")
    add_photo(area, 1, "a.jpg", photo)
    [saved] = call("photos/of_patch", area_id=area, number=1)
    assert request("GET", f"/photos/{area}/1/{saved['id']}") == photo


with running_server():
    areas = check_lab()
    check_cleanings(areas)
    check_corrections(areas)
    check_largest_photo(areas[0])
