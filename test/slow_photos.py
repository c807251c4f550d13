#!/usr/bin/env python3
"""Reports harm, and waits for a halt, while photographs of 5 MB load at 2 Mbit/s over HTTP/1.1."""
import os, pathlib, random, struct, time, zlib
from helpers.browser import CHROMIUM, becomes_true, open_tab
from helpers.labs import add_methods, add_signed_area
from helpers.server import add_photo, call, running_server

SLOW, LONGEST_WAIT, WIDTH = 2_000_000, 5, 1_291


def png_of_5_mb():
    def chunk(kind, data):
        return struct.pack(">I", len(data)) + kind + data + struct.pack(">I", zlib.crc32(kind + data))

    rows = b"".join(b"\0" + random.randbytes(3 * WIDTH) for _ in range(WIDTH))
    header = chunk(b"IHDR", struct.pack(">IIBBBBB", WIDTH, WIDTH, 8, 2, 0, 0, 0))
    return b"\x89PNG\r\n\x1a\n" + header + chunk(b"IDAT", zlib.compress(rows, 0)) + chunk(b"IEND", b"")


def add_photographed_area(name, methods, photos):
    """It's signed off for patch 2's 10 minutes. `photos` says how many each of its three patches has."""
    area, photo = add_signed_area(name, methods, [5, 10, 20]), png_of_5_mb()
    for number, count in enumerate(photos, 1):
        for n in range(count):
            add_photo(area, number, f"{n}.png", photo)
    return area


def look_at_patch(tab, number):
    tab.click(f"Patch {number}")
    tab.wait_for(f"document.querySelector('h1').innerText == 'Patch {number}'", LONGEST_WAIT)
    time.sleep(1)


def go_back(tab):
    tab.run("history.back()")
    tab.wait_for("document.querySelector('.treatment')", LONGEST_WAIT)


def shown_in_full(selector):
    return f"[...document.querySelectorAll('{selector} img')].filter(it => it.naturalWidth == {WIDTH}).length"


def check_report(tab, area, count):
    tab.visit(f"/areas/{area}")
    tab.set_speed(SLOW)
    look_at_patch(tab, 2)
    tab.click("Report harm")
    tab.run("document.querySelector('[name=harm]').value = 'salts'")
    tab.click("Send report")
    tab.wait_for("document.querySelector('.reports') && !document.querySelector('dialog')", LONGEST_WAIT)
    assert call("treatments/in_area", area_id=area)[0]["standing"] == "halted"

    tab.set_speed(None)
    tab.wait_for(f"{shown_in_full('.thumbnails')} == {count}", 60)
    tab.click(f"Open {count - 1}.png")
    tab.wait_for(shown_in_full(".viewer"))


def check_halt(tab, area):
    call("cleanings/start", area_id=area, sign_off=1, place="Left hem")
    tab.visit(f"/areas/{area}")
    tab.set_speed(SLOW)
    for number in [1, 3, 2]:
        look_at_patch(tab, number)
        go_back(tab)

    assert "Not confirmed" not in tab.text()
    call("reports/add", area_id=area, number=2, harm="salts", description="")
    tab.wait_for("document.querySelector('.alarm')", LONGEST_WAIT)


def being_fetched(tab):
    """Gives the address of each request that's open, apart from the page's calls."""
    open_requests = {}
    for event in list(tab.events):
        if event["method"] == "Network.requestWillBeSent":
            open_requests[event["params"]["requestId"]] = event["params"]["request"]["url"]
        elif event["method"] in ["Network.loadingFinished", "Network.loadingFailed"]:
            open_requests.pop(event["params"]["requestId"], None)
    return [url for url in open_requests.values() if url.startswith("http") and "/_calls/" not in url]


def check_any_walk(tab, area):
    """Wherever someone goes, one connection at most is taken, for the patch that's on the screen."""
    tab.visit(f"/areas/{area}")
    tab.set_speed(SLOW)
    seed = random.randrange(1 << 32)
    rng, patch = random.Random(seed), None
    for _ in range(16):
        is_viewing = tab.run("Boolean(document.querySelector('.viewer'))")
        if patch is None:
            patch = rng.choice([1, 2, 3])
            look_at_patch(tab, patch)
        elif rng.random() < 0.3:
            go_back(tab)
            patch = None
        elif not is_viewing:
            tab.click(f"Open {rng.randrange(6)}.png")
        elif rng.random() < 0.5:
            tab.click("Close")
        else:
            tab.run("document.querySelector('.zoomable-frame').focus()")
            tab.press(rng.choice(["ArrowLeft", "ArrowRight"]))

        # The page's own code is soon fetched, but a photograph takes 20 seconds.
        time.sleep(0.3)
        expected = [] if patch is None else [f"{area}/{patch}"]
        is_right = lambda: [url.split("/photos/")[-1].rsplit("/", 1)[0] for url in being_fetched(tab)] == expected
        assert becomes_true(LONGEST_WAIT, is_right), (seed, patch, being_fetched(tab))


if not CHROMIUM:
    pathlib.Path(os.environ["SKIP_FILE"]).write_text("There's no Chromium.")
    raise SystemExit

with running_server():
    methods = add_methods([dict(name="Agar", recipe="")])
    mantle = add_photographed_area("Mantle", methods, [6, 6, 6])
    for check in [check_any_walk, check_halt]:
        with open_tab() as tab:
            check(tab, mantle)

    for count in [6, 12]:
        with open_tab() as tab:
            check_report(tab, add_photographed_area(f"Robe {count}", methods, [0, count, 0]), count)
