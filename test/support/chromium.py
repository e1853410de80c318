"""Drives the built site in Chromium, for the settings that a page test can't change."""
import contextlib
import functools
import http.server
import json
import os
import shutil
import subprocess
import tempfile
import threading
import time


class QuietHandler(http.server.SimpleHTTPRequestHandler):
    def log_message(self, *_):
        pass


class Tab:
    """One tab, which is spoken to in the DevTools protocol over Chromium's pipes."""

    def __init__(self, process, address):
        self.process, self.address = process, address
        self.unread, self.last_id, self.session = b"", 0, {}
        target = self.send("Target.createTarget", url="about:blank")
        self.session = self.send("Target.attachToTarget", flatten=True, **target)
        self.send("Page.enable")
        self.send("Emulation.setFocusEmulationEnabled", enabled=True)

    def send(self, method, **params):
        self.last_id += 1
        message = {"id": self.last_id, "method": method, "params": params, **self.session}
        self.process.stdin.write(json.dumps(message).encode() + b"\0")
        self.process.stdin.flush()
        reply = self.receive(lambda message: message.get("id") == self.last_id)
        assert "error" not in reply, (method, reply)
        return reply["result"]

    def receive(self, is_wanted):
        while True:
            while b"\0" not in self.unread:
                more = self.process.stdout.read1(1 << 20)
                assert more, "Chromium has stopped"
                self.unread += more
            text, self.unread = self.unread.split(b"\0", 1)
            if is_wanted(message := json.loads(text)):
                return message

    def run(self, script):
        reply = self.send("Runtime.evaluate", expression=script, awaitPromise=True, returnByValue=True)
        assert "exceptionDetails" not in reply, (script, reply["exceptionDetails"])
        return reply["result"].get("value")

    def before_each_page(self, script):
        self.send("Page.addScriptToEvaluateOnNewDocument", source=script)

    def load(self):
        self.send("Page.navigate", url=self.address)
        self.receive(lambda message: message.get("method") == "Page.loadEventFired")

    def wait_for(self, selector):
        deadline = time.monotonic() + 30
        while not self.run(f"document.querySelector({json.dumps(selector)}) !== null"):
            assert time.monotonic() < deadline, f"{selector} never came"
            time.sleep(0.02)

    def settle(self):
        self.run("new Promise(done => requestAnimationFrame(() => requestAnimationFrame(done)))")

    def resize(self, width, height, pixel_ratio=1):
        self.send(
            "Emulation.setDeviceMetricsOverride",
            width=width, height=height, deviceScaleFactor=pixel_ratio, mobile=False,
        )

    def set_font_size(self, size):
        self.send("Page.setFontSizes", fontSizes={"standard": size})

    def set_contrast_theme(self, theme):
        """The theme is "light", "dark" or None. Motion is always off, so the page holds still."""
        features = {
            "forced-colors": "active" if theme else "none",
            "prefers-color-scheme": theme or "light",
            "prefers-reduced-motion": "reduce",
        }
        self.send("Emulation.setEmulatedMedia", features=[{"name": k, "value": v} for k, v in features.items()])

    def point_at(self, selector, text=""):
        """Moves the mouse to the first match that shows this text."""
        self.wait_for(selector)
        x, y = self.run(f"""(() => {{
          const element = [...document.querySelectorAll({json.dumps(selector)})]
            .find(match => match.textContent.includes({json.dumps(text)}))
          element.scrollIntoView({{ block: "nearest" }})
          const box = element.getBoundingClientRect()
          return [box.x + box.width / 2, box.y + box.height / 2]
        }})()""")
        self.send("Input.dispatchMouseEvent", type="mouseMoved", x=x, y=y)
        self.settle()
        return x, y

    def click(self, selector, text=""):
        x, y = self.point_at(selector, text)
        for kind in ["mousePressed", "mouseReleased"]:
            self.send("Input.dispatchMouseEvent", type=kind, x=x, y=y, button="left", clickCount=1)
        self.settle()

    def press(self, key):
        for kind in ["keyDown", "keyUp"]:
            self.send("Input.dispatchKeyEvent", type=kind, key=key, text=key if len(key) == 1 else "")
        self.settle()

    def texts(self, selector):
        return self.run(f"[...document.querySelectorAll({json.dumps(selector)})].map(it => it.textContent)")

    def picture(self):
        """Returns the window as a PNG, in base 64."""
        return self.send("Page.captureScreenshot", optimizeForSpeed=True)["data"]


@contextlib.contextmanager
def open_tab():
    program = os.environ.get("CHROME_PATH") or shutil.which("chromium") or shutil.which("google-chrome")
    assert program, "these tests need Chromium"
    handler = functools.partial(QuietHandler, directory=os.environ["SITE"])
    with http.server.ThreadingHTTPServer(("127.0.0.1", 0), handler) as server, \
            tempfile.TemporaryDirectory(ignore_cleanup_errors=True) as profile:
        threading.Thread(target=server.serve_forever, daemon=True).start()
        flags = ["--headless", "--remote-debugging-pipe", "--disable-gpu", "--disable-background-networking"]

        # Chromium won't start its sandbox as root. It only ever loads this project's own page.
        if os.geteuid() == 0:
            flags.append("--no-sandbox")

        # It reads commands from file 3, and answers on file 4.
        process = subprocess.Popen(
            ["sh", "-c", 'exec "$@" 3<&0 4>&1 </dev/null >/dev/null 2>&1', "sh", program, *flags, f"--user-data-dir={profile}"],
            stdin=subprocess.PIPE, stdout=subprocess.PIPE,
        )
        try:
            yield Tab(process, f"http://127.0.0.1:{server.server_port}/")
        finally:
            process.terminate()
            process.wait()
            server.shutdown()
