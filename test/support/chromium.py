"""Plays the built site in Chromium, for what a page test can't set up."""
import contextlib
import functools
import http.server
import json
import os
import subprocess
import tempfile
import threading
import time

# The page gets a frame only when it's asked to, so a slow machine plays the same contest.
STEPPED_FRAMES = """{
  let now = 1000, waiting = []
  window.requestAnimationFrame = callback => waiting.push(callback)
  Object.defineProperty(Event.prototype, "timeStamp", { get: () => now })
  window.runFrames = async (count, ms) => {
    for (let frame = 0; frame < count; frame++) {
      now += ms
      for (const callback of waiting.splice(0)) callback(now)
      await new Promise(resolve => setTimeout(resolve))
    }
  }
}"""


class QuietHandler(http.server.SimpleHTTPRequestHandler):
    def log_message(self, *_):
        pass


@contextlib.contextmanager
def open_tab():
    """Gives a blank tab in a fresh browser."""
    handler = functools.partial(QuietHandler, directory=os.environ["SITE"])
    server = http.server.ThreadingHTTPServer(("127.0.0.1", 0), handler)
    threading.Thread(target=server.serve_forever, daemon=True).start()
    program = os.environ.get("CHROME_PATH") or os.environ.get("CHROME") or "chromium"
    with tempfile.TemporaryDirectory(ignore_cleanup_errors=True) as profile:
        # Chromium reads commands from file 3 and answers on 4. Root can't have its sandbox.
        command = ["sh", "-c", 'exec "$@" 3<&0 4>&1 >/dev/null 2>&1', "sh", program, "--headless"]
        command += ["--remote-debugging-pipe", f"--user-data-dir={profile}"]
        command += ["--no-sandbox"] if os.getuid() == 0 else []
        with subprocess.Popen(command, stdin=subprocess.PIPE, stdout=subprocess.PIPE) as browser:
            try:
                yield Tab(browser, f"http://127.0.0.1:{server.server_port}")
            finally:
                browser.terminate()
                server.shutdown()


class Tab:
    def __init__(self, browser, origin):
        self.browser, self.origin = browser, origin
        self.session, self.calls, self.unread = {}, 0, b""
        target = self.call("Target.createTarget", url="about:blank")
        self.session = self.call("Target.attachToTarget", flatten=True, **target)
        self.call("Page.enable")
        self.call("Page.addScriptToEvaluateOnNewDocument", source=STEPPED_FRAMES)
        self.resize(1280, 800)

    def call(self, method, **params):
        self.calls += 1
        request = {"id": self.calls, "method": method, "params": params, **self.session}
        self.browser.stdin.write(json.dumps(request).encode() + b"\0")
        self.browser.stdin.flush()
        while True:
            while b"\0" not in self.unread:
                more = self.browser.stdout.read1()
                assert more, "Chromium has stopped"
                self.unread += more
            message, self.unread = self.unread.split(b"\0", 1)
            reply = json.loads(message)
            if reply.get("id") == self.calls:
                if "error" in reply:
                    raise ConnectionError(reply["error"])
                return reply["result"]

    def run(self, script):
        reply = self.call("Runtime.evaluate", expression=script, returnByValue=True, awaitPromise=True)
        assert "exceptionDetails" not in reply, reply
        return reply["result"].get("value")

    def wait_until(self, condition):
        deadline = time.monotonic() + 60
        while True:
            # A page that's being replaced gives no answer.
            with contextlib.suppress(ConnectionError):
                if self.run(f"Boolean({condition})"):
                    return
            assert time.monotonic() < deadline, f"never true: {condition}"
            time.sleep(0.05)

    def visit(self, address):
        self.run("window.isOld = true")
        self.call("Page.navigate", url=self.origin + address)
        self.wait_until("!window.isOld && document.querySelector('aside')")
        self.play(0.5)

    def resize(self, width, height):
        self.call(
            "Emulation.setDeviceMetricsOverride",
            width=width, height=height, deviceScaleFactor=1, mobile=False,
        )

    def play(self, seconds, frame_ms=100):
        self.run(f"runFrames({round(seconds * 1000 / frame_ms)}, {frame_ms})")

    def text(self, selector):
        matches = f"[...document.querySelectorAll({json.dumps(selector)})]"
        return " | ".join(self.run(f"{matches}.map(match => match.textContent)"))

    def click(self, label):
        buttons = "[...document.querySelectorAll('button')]"
        self.run(f"{buttons}.findLast(it => it.textContent.startsWith({json.dumps(label)})).click()")
        self.play(0.5)

    def gulp(self):
        self.call("Input.dispatchKeyEvent", type="keyDown", key=" ", code="Space")
        self.play(1.1)
        self.call("Input.dispatchKeyEvent", type="keyUp", key=" ", code="Space")

    def gulp_in_sea_42(self):
        """Scores 42,517, as the page tests' step of the same name does."""
        self.visit("/?sea=42")
        self.play(0.6)
        self.click("Start the contest")
        self.click("Shrimp")
        self.play(6.5)
        self.gulp()


def expect(found, wanted):
    assert found == wanted, f"found {found!r}, but expected {wanted!r}"
