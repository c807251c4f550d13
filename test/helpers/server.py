"""Runs the built server on the folder data/, and calls it as the head conservator."""
import contextlib, http.client, json, os, subprocess, time, uuid

headers = {}


def request(method, path, body=None, more_headers={}):
    connection = http.client.HTTPConnection("127.0.0.1", int(os.environ["PORT"]), timeout=60)
    connection.request(method, path, body, {**headers, **more_headers})
    reply = connection.getresponse()
    data = reply.read()
    assert reply.status < 300, (path, reply.status, data[:300])
    if cookie := reply.getheader("set-cookie"):
        headers["Cookie"] = cookie.split(";")[0]
    return data


def call_headers(content_type):
    return {"Content-Type": content_type, "Idempotency-Key": str(uuid.uuid4())}


def call(export, **arguments):
    body = json.dumps(arguments)
    reply = request("POST", "/_calls/" + export, body, call_headers("application/json"))
    return json.loads(reply or "null")


def add_photo(area, patch, name, photo):
    arguments = json.dumps(dict(area_id=area, number=patch, upload=1)).encode()
    form = b"\r\n".join([
        b"--part", b'Content-Disposition: form-data; name="arguments"', b"", arguments,
        b"--part", f'Content-Disposition: form-data; name="upload"; filename="{name}"'.encode(), b"", photo,
        b"--part--", b"",
    ])
    request("POST", "/_calls/photos/add", form, call_headers("multipart/form-data; boundary=part"))


def wait_for_server():
    for _ in range(300):
        try:
            return request("GET", "/healthz")
        except ConnectionError:
            time.sleep(0.1)
    raise TimeoutError("the server didn't start")


@contextlib.contextmanager
def running_server():
    settings = dict(ADMIN_EMAIL="head@example.com", ADMIN_PASSWORD="a-long-password", DATA="data")
    with open("server.log", "w") as log:
        server = subprocess.Popen([os.environ["PROGRAM"]], env={**os.environ, **settings}, stderr=log)
    try:
        wait_for_server()
        call("account/sign_in", email="head@example.com", password="a-long-password")
        yield
    finally:
        server.terminate()
        server.wait()
