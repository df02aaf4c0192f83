"""Plays the built site in a real Chromium, for what Stet's test tabs can't do."""
import contextlib
import functools
import http.server
import json
import os
import shutil
import signal
import subprocess
import tempfile
import threading
import time

PATIENCE = 30  # Seconds, which is enough for a machine that's busy with the other tests.


class Quiet(http.server.SimpleHTTPRequestHandler):
    def log_message(self, *_):
        pass


@functools.cache
def site_address():
    handler = functools.partial(Quiet, directory=os.environ["SITE"])
    server = http.server.ThreadingHTTPServer(("127.0.0.1", 0), handler)
    threading.Thread(target=server.serve_forever, daemon=True).start()
    return f"http://127.0.0.1:{server.server_port}"


@contextlib.contextmanager
def new_browser():
    """A browser with nothing saved, whose profile lasts through its kills."""
    with tempfile.TemporaryDirectory(ignore_cleanup_errors=True) as profile:
        browser = Browser(profile)
        browser.start()
        try:
            yield browser
        finally:
            browser.kill()


class Browser:
    def __init__(self, profile):
        self.profile = profile
        self.calls = 0

    def start(self):
        program = os.environ.get("CHROME_PATH") or shutil.which("chromium") or "google-chrome"
        flags = ["--headless", "--remote-debugging-pipe", f"--user-data-dir={self.profile}"]
        if os.geteuid() == 0:
            flags.append("--no-sandbox")  # Chromium won't start as root with one.

        # It takes calls on descriptor 3, and answers on 4.
        self.process = subprocess.Popen(
            ["sh", "-c", 'exec "$@" 3<&0 4>&1 </dev/null >/dev/null 2>&1', "sh", program, *flags],
            stdin=subprocess.PIPE,
            stdout=subprocess.PIPE,
            start_new_session=True,
        )
        self.unread = b""
        target = self.call("Target.createTarget", None, url="about:blank")["targetId"]
        self.tab = self.call("Target.attachToTarget", None, targetId=target, flatten=True)["sessionId"]
        self.send("Page.enable")
        self.send(
            "Emulation.setDeviceMetricsOverride",
            width=1280, height=800, deviceScaleFactor=2, mobile=False,
        )

    def kill(self):
        os.killpg(self.process.pid, signal.SIGKILL)
        self.process.communicate()

    def call(self, method, session, **params):
        self.calls += 1
        message = {"id": self.calls, "method": method, "params": params}
        if session:
            message["sessionId"] = session
        self.process.stdin.write(json.dumps(message).encode() + b"\0")
        self.process.stdin.flush()
        while True:
            while b"\0" not in self.unread:
                more = self.process.stdout.read1()
                assert more, "Chromium has stopped"
                self.unread += more
            text, self.unread = self.unread.split(b"\0", 1)
            reply = json.loads(text)
            if reply.get("id") == self.calls:
                assert "error" not in reply, reply
                return reply["result"]

    def send(self, method, **params):
        return self.call(method, self.tab, **params)

    def run(self, script):
        reply = self.send("Runtime.evaluate", expression=script, returnByValue=True, awaitPromise=True)
        assert "exceptionDetails" not in reply, (script, reply)
        return reply["result"].get("value")

    def visit(self):
        self.run("window.isEarlierPage = true")
        self.send("Page.navigate", url=site_address())
        becomes(True, lambda: self.run("!window.isEarlierPage && !!document.querySelector('.board')"))

    def texts(self, selector):
        return self.run(f"[...document.querySelectorAll({selector!r})].map(it => it.textContent)")

    def set_theme(self, scheme, forced_colors, motion="reduce"):
        features = {
            "prefers-color-scheme": scheme,
            "forced-colors": forced_colors,
            "prefers-reduced-motion": motion,  # If reduced, nothing is caught halfway through appearing.
        }
        self.send(
            "Emulation.setEmulatedMedia",
            features=[{"name": name, "value": value} for name, value in features.items()],
        )

    def pictures(self, selector):
        """Each match as it is on the screen, as rows of how light each pixel is, from 0 to 255."""
        self.run("Promise.allSettled(document.getAnimations().map(it => it.finished)).then(() => 0)")
        png = self.send("Page.captureScreenshot")["data"]
        return self.run(f"""(async () => {{
          const bytes = Uint8Array.from(atob("{png}"), it => it.charCodeAt(0))
          const screen = await createImageBitmap(new Blob([bytes]))
          const pen = new OffscreenCanvas(screen.width, screen.height).getContext("2d")
          pen.filter = "grayscale(1)"
          pen.drawImage(screen, 0, 0)
          return [...document.querySelectorAll({selector!r})].map(element => {{
            const box = element.getBoundingClientRect()
            const sides = [box.x, box.y, box.width, box.height].map(it => it * devicePixelRatio)
            const {{ data, width, height }} = pen.getImageData(...sides.map(Math.round))
            const row = y => Array.from({{ length: width }}, (_, x) => data[(y * width + x) * 4])
            return Array.from({{ length: height }}, (_, y) => row(y))
          }})
        }})()""")

    def click(self, words, selector="button"):
        becomes(True, lambda: any(text.startswith(words) for text in self.texts(selector)))
        self.run(
            f"[...document.querySelectorAll({selector!r})]"
            f".find(it => it.textContent.startsWith({words!r})).click()"
        )

    def set_up(self, *setup):
        for i, value in enumerate(setup):
            self.run(
                f"{{ const slider = document.querySelectorAll('.slider input')[{i}];"
                f"slider.value = {value};"
                "slider.dispatchEvent(new Event('input', { bubbles: true })) }"
            )

    def launch(self, *setup):
        self.set_up(*setup)
        self.click("Launch")

    def fly(self, *setup):
        self.launch(*setup)
        self.click("Skip to the landing")


def becomes(expected, look):
    deadline = time.monotonic() + PATIENCE
    while (seen := look()) != expected:
        assert time.monotonic() < deadline, f"expected {expected}, but saw {seen}"
        time.sleep(0.05)
