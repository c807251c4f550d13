"""Drives a real Chromium, for what a scene leaves out: a browser's few connections, and their speed."""
import contextlib, json, os, queue, shutil, subprocess, tempfile, threading, time
from . import server

CHROMIUM = os.environ.get("CHROME_PATH") or shutil.which("chromium") or shutil.which("google-chrome")


def becomes_true(seconds, condition):
    end = time.monotonic() + seconds
    while not condition():
        if time.monotonic() > end:
            return False
        time.sleep(0.05)
    return True


class Tab:
    """`events` has all that the browser has told of, in order."""

    def __init__(self, to_browser, from_browser):
        self.to_browser, self.answers, self.events, self.session = to_browser, queue.Queue(), [], {}
        threading.Thread(target=self.listen, args=[from_browser], daemon=True).start()
        target = self.send("Target.createTarget", url="about:blank")
        self.session = self.send("Target.attachToTarget", flatten=True, **target)
        self.send("Network.enable")

    def listen(self, from_browser):
        rest = b""
        while more := os.read(from_browser, 1 << 16):
            *messages, rest = (rest + more).split(b"\0")
            for message in map(json.loads, messages):
                self.answers.put(message) if "id" in message else self.events.append(message)

    def send(self, method, **params):
        message = dict(id=1, method=method, params=params, **self.session)
        os.write(self.to_browser, json.dumps(message).encode() + b"\0")
        answer = self.answers.get(timeout=60)
        assert "result" in answer, (method, answer)
        return answer["result"]

    def run(self, script):
        answer = self.send("Runtime.evaluate", expression=script, returnByValue=True)
        assert "exceptionDetails" not in answer, (script, answer)
        return answer["result"].get("value")

    def wait_for(self, script, seconds=30):
        is_in_time = becomes_true(seconds, lambda: self.run(f"Boolean({script})"))
        assert is_in_time, f"not within {seconds} s: {script}\n{self.text()}"

    def text(self):
        return self.run("document.body.innerText")

    def visit(self, path):
        """Opens the page as whoever `server.call` is signed in as, and waits for its script."""
        origin = f"http://127.0.0.1:{os.environ['PORT']}"
        name, value = server.headers["Cookie"].split("=", 1)
        self.send("Network.setCookie", name=name, value=value, url=origin)
        self.send("Page.navigate", url=origin + path)
        self.wait_for("document.querySelector('.shell:not(.starting)')")

    def click(self, label):
        found = f"""[...document.querySelectorAll('a, button')]
            .find(it => (it.ariaLabel ?? it.innerText.trim()) == {json.dumps(label)})"""
        self.wait_for(found)
        self.run(f"{found}.click()")

    def press(self, key):
        for kind in ["keyDown", "keyUp"]:
            self.send("Input.dispatchKeyEvent", type=kind, key=key, code=key)

    def set_speed(self, bits_a_second):
        """None takes the limit off."""
        speed = bits_a_second / 8 if bits_a_second else -1
        self.send("Network.emulateNetworkConditions", offline=False, latency=20,
                  downloadThroughput=speed, uploadThroughput=speed)


@contextlib.contextmanager
def open_tab():
    """Each has a browser of its own, with nothing in its cache."""
    (commands, to_browser), (from_browser, answers) = os.pipe(), os.pipe()

    # Chromium takes commands on descriptor 3, and answers on 4.
    def set_pipes():
        for number, pipe in zip([3, 4], [os.dup(commands), os.dup(answers)]):
            os.dup2(pipe, number)

    with tempfile.TemporaryDirectory(ignore_cleanup_errors=True) as profile:
        flags = ["--headless", "--no-sandbox", "--remote-debugging-pipe", f"--user-data-dir={profile}"]
        browser = subprocess.Popen([CHROMIUM, *flags], preexec_fn=set_pipes, close_fds=False,
                                   stdout=subprocess.DEVNULL, stderr=subprocess.DEVNULL)
        try:
            yield Tab(to_browser, from_browser)
        finally:
            browser.terminate()
            browser.wait()
