#!/usr/bin/env python3
"""Runs the built server with a large lab's worth of patches, and the largest photograph allowed."""
import http.client, json, os, subprocess, time, uuid

AREAS, METHODS, DURATIONS = 100, 3, [2, 5, 10, 20, 30]
LARGEST_PHOTO, LONGEST_RECIPE = 20_000_000, 2_000
headers = {}


def request(method, path, body=None, more_headers={}):
    connection = http.client.HTTPConnection("127.0.0.1", int(os.environ["PORT"]), timeout=60)
    connection.request(method, path, body, {**headers, **more_headers})
    reply = connection.getresponse()
    data = reply.read()
    assert reply.status < 300, (path, reply.status, data[:300])
    if cookie := reply.getheader("set-cookie"):
        headers["Cookie"] = cookie.split(";")[0]
    return data


def call_headers(content_type):
    return {"Content-Type": content_type, "Idempotency-Key": str(uuid.uuid4())}


def call(export, **arguments):
    body = json.dumps(arguments)
    reply = request("POST", "/_calls/" + export, body, call_headers("application/json"))
    return json.loads(reply or "null")


def wait_for_server():
    for _ in range(300):
        try:
            return request("GET", "/healthz")
        except ConnectionError:
            time.sleep(0.1)
    raise TimeoutError("the server didn't start")


def add_signed_area(name, methods):
    """Every method cleans from 10 minutes, and harms at 20."""
    area = call("areas/add", details=dict(painting="Cycle", name=name, pigment="azurite", notes=""))
    for method, details in methods.items():
        for minutes in DURATIONS:
            patch = dict(method_id=method, minutes=minutes, applied_on="2020-01-01", note="")
            number = call("patches/record", area_id=area, seen=details, patch=patch)
            level = "clean_enough" if minutes >= 10 else "unchanged"
            call("ratings/rate", area_id=area, number=number, cleanliness=level)
            if minutes == 20:
                call("reports/add", area_id=area, number=number, harm="salts", description="")
    basis = call("review/dossier", area_id=area, method_id=method)["basis"]
    call("sign_offs/sign", area_id=area, method_id=method, opened=basis, instructions="")
    return area


def check_lab():
    call("account/sign_in", email="head@example.com", password="a-long-password")
    recipes = [dict(name=f"Method {n}", recipe="é" * LONGEST_RECIPE) for n in range(METHODS)]
    methods = {call("methods/add", details=details): details for details in recipes}
    areas = [add_signed_area(f"Area {n}", methods) for n in range(AREAS)]

    start = time.monotonic()
    [painting] = call("overview/paintings")
    print(f"The first screen's {AREAS} areas took {time.monotonic() - start:.3f} s.")
    assert [area["stage"] for area in painting["areas"]] == ["approved"] * AREAS
    assert {trial["finding"] for area in painting["areas"] for trial in area["tried"]} == {10}

    start = time.monotonic()
    assert call("treatments/ended") == []
    print(f"Confirming their treatments took {time.monotonic() - start:.3f} s.")
    return areas[0]


def check_largest_photo(area):
    photo = b"\xff\xd8\xff\xe0".ljust(LARGEST_PHOTO, b"\0")
    arguments = json.dumps(dict(area_id=area, number=1, upload=1)).encode()
    form = b"\r\n".join([
        b"--part", b'Content-Disposition: form-data; name="arguments"', b"", arguments,
        b"--part", b'Content-Disposition: form-data; name="upload"; filename="a.jpg"', b"", photo,
        b"--part--", b"",
    ])
    request("POST", "/_calls/photos/add", form, call_headers("multipart/form-data; boundary=part"))
    [saved] = call("photos/of_patch", area_id=area, number=1)
    assert request("GET", f"/photos/{area}/1/{saved['id']}") == photo


settings = dict(ADMIN_EMAIL="head@example.com", ADMIN_PASSWORD="a-long-password", DATA="data")
with open("server.log", "w") as log:
    server = subprocess.Popen([os.environ["PROGRAM"]], env={**os.environ, **settings}, stderr=log)
try:
    wait_for_server()
    check_largest_photo(check_lab())
finally:
    server.terminate()
    server.wait()
