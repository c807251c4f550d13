#!/usr/bin/env python3
"""Reports harm, and waits for a halt, while photographs of 5 MB load at 2 Mbit/s over HTTP/1.1."""
import os, pathlib, random, struct, time, zlib
from helpers.browser import CHROMIUM, open_tab
from helpers.server import add_photo, call, running_server

SLOW, LONGEST_WAIT, WIDTH = 2_000_000, 5, 1_291
AGAR = dict(name="Agar", recipe="")


def png_of_5_mb():
    def chunk(kind, data):
        return struct.pack(">I", len(data)) + kind + data + struct.pack(">I", zlib.crc32(kind + data))

    rows = b"".join(b"\0" + random.randbytes(3 * WIDTH) for _ in range(WIDTH))
    header = chunk(b"IHDR", struct.pack(">IIBBBBB", WIDTH, WIDTH, 8, 2, 0, 0, 0))
    return b"\x89PNG\r\n\x1a\n" + header + chunk(b"IDAT", zlib.compress(rows, 0)) + chunk(b"IEND", b"")


def signed_area(name, method, photos):
    """It's signed off for patch 2's 10 minutes. `photos` says how many each patch has."""
    area = call("areas/add", details=dict(painting="Cycle", name=name, pigment="azurite", notes=""))
    photo = png_of_5_mb()
    for minutes, count in zip([5, 10, 20], photos):
        patch = dict(method_id=method, minutes=minutes, applied_on="2020-01-01", note="")
        number = call("patches/record", area_id=area, seen=AGAR, patch=patch)
        for n in range(count):
            add_photo(area, number, f"{n}.png", photo)
    call("ratings/rate", area_id=area, number=2, cleanliness="clean_enough")
    basis = call("review/dossier", area_id=area, method_id=method)["basis"]
    call("sign_offs/sign", area_id=area, method_id=method, opened=basis, instructions="")
    return area


def look_at_patch(tab, number):
    tab.click(f"Patch {number}")
    tab.wait_for(f"document.querySelector('h1').innerText == 'Patch {number}'", LONGEST_WAIT)
    time.sleep(1)


def go_back(tab):
    tab.run("history.back()")
    tab.wait_for("document.querySelector('.treatment')", LONGEST_WAIT)


def shown_in_full(selector):
    return f"[...document.querySelectorAll('{selector} img')].filter(it => it.naturalWidth == {WIDTH}).length"


def check_report(tab, area, count):
    tab.visit(f"/areas/{area}")
    tab.set_speed(SLOW)
    look_at_patch(tab, 2)
    tab.click("Report harm")
    tab.run("document.querySelector('[name=harm]').value = 'salts'")
    tab.click("Send report")
    tab.wait_for("document.querySelector('.reports') && !document.querySelector('dialog')", LONGEST_WAIT)
    assert call("treatments/in_area", area_id=area)[0]["standing"] == "halted"

    tab.set_speed(None)
    tab.wait_for(f"{shown_in_full('.thumbnails')} == {count}", 60)
    tab.click(f"Open {count - 1}.png")
    tab.wait_for(shown_in_full(".viewer"))


def check_halt(tab, area):
    call("cleanings/start", area_id=area, sign_off=1, place="Left hem")
    tab.visit(f"/areas/{area}")
    tab.set_speed(SLOW)
    for number in [1, 3, 2]:
        look_at_patch(tab, number)
        go_back(tab)

    assert "Not confirmed" not in tab.text()
    call("reports/add", area_id=area, number=2, harm="salts", description="")
    tab.wait_for("document.querySelector('.alarm')", LONGEST_WAIT)


if not CHROMIUM:
    pathlib.Path(os.environ["SKIP_FILE"]).write_text("There's no Chromium.")
    raise SystemExit

with running_server():
    method = call("methods/add", details=AGAR)
    for count in [6, 12]:
        with open_tab() as tab:
            check_report(tab, signed_area(f"Robe {count}", method, [0, count, 0]), count)

    mantle = signed_area("Mantle", method, [6, 6, 6])
    with open_tab() as tab:
        check_halt(tab, mantle)
