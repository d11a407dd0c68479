"""Opens the built site in Chromium, for the scripts here. They do what a page test can't."""
import base64
import contextlib
import functools
import http.server
import json
import os
import select
import shutil
import subprocess
import tempfile
import threading
import time

# In seconds. This is far longer than anything takes, so that a slow machine fails nothing.
PATIENCE = 60

WIDTH, HEIGHT = 1366, 768


def becomes_true(condition, seconds=PATIENCE):
    """The last try starts after the time is up, so a slow try isn't held against the page."""
    deadline = time.monotonic() + seconds
    while True:
        is_last = time.monotonic() > deadline
        if condition():
            return True
        if is_last:
            return False
        time.sleep(0.1)


class Tab:
    """A tab that is spoken to in the DevTools protocol. Its picture holds still."""

    def __init__(self, browser, address):
        self.browser, self.address = browser, address
        self.unread, self.last_id, self.session = b"", 0, {}
        target = self.send("Target.createTarget", url="about:blank")
        self.session = self.send("Target.attachToTarget", flatten=True, **target)
        self.send(
            "Emulation.setDeviceMetricsOverride",
            width=WIDTH, height=HEIGHT, deviceScaleFactor=1, mobile=False,
        )
        self.set_media({})

    def send(self, method, **params):
        self.last_id += 1
        session = {} if method.startswith("Browser.") else self.session
        message = {"id": self.last_id, "method": method, "params": params, **session}
        self.browser.stdin.write(json.dumps(message).encode() + b"\0")
        self.browser.stdin.flush()
        while (reply := self.receive()).get("id") != self.last_id:
            pass
        assert "error" not in reply, reply
        return reply["result"]

    def receive(self):
        while b"\0" not in self.unread:
            assert select.select([self.browser.stdout], [], [], PATIENCE)[0], "Chromium is silent"
            more = os.read(self.browser.stdout.fileno(), 1 << 20)
            assert more, "Chromium has gone"
            self.unread += more
        text, _, self.unread = self.unread.partition(b"\0")
        return json.loads(text)

    def call(self, function, *arguments):
        """Calls a JavaScript function in the page."""
        script = f"({function})(...{json.dumps(arguments)})"
        reply = self.send("Runtime.evaluate", expression=script, returnByValue=True, awaitPromise=True)
        assert "exceptionDetails" not in reply, reply
        return reply["result"].get("value")

    def set_media(self, features):
        features = {"prefers-reduced-motion": "reduce", **features}
        listed = [{"name": name, "value": value} for name, value in features.items()]
        self.send("Emulation.setEmulatedMedia", features=listed)

    def visit(self, path, selector):
        self.send("Page.navigate", url=self.address + path)
        self.wait_for(selector)

    def wait_for(self, selector):
        assert becomes_true(lambda: self.call("it => !!document.querySelector(it)", selector))

    def open_night(self, hour, held=(), aims=()):
        """The clouds stayed shut in the hours that have no aim."""
        bookmark = {"aims": (list(aims) + [None] * hour)[:hour], "held": {"details": held}}
        self.visit("moon.svg", "svg:root")
        self.call("it => localStorage.bookmark = JSON.stringify(it)", bookmark)
        self.visit("", "#hour")
        self.wait_for_frames()

    def click(self, label):
        self.call(
            "label => [...document.querySelectorAll('button')].find(it => it.innerText == label).click()",
            label,
        )
        self.wait_for_frames()

    def wait_for_frames(self):
        """The picture is painted twenty times a second, and takes two of those to show a change."""
        self.call("""async () => {
            for (let i = 0; i < 4; i++) {
                await new Promise(go => setTimeout(go, 60))
                await new Promise(requestAnimationFrame)
            }
        }""")

    def box(self, selector):
        return self.call("it => document.querySelector(it).getBoundingClientRect().toJSON()", selector)

    def pixels(self, box):
        """The red, green and blue that the screen shows in a box, row by row."""
        # The whole window is taken, since asking for a part could make the page paint afresh.
        png = self.send("Page.captureScreenshot", optimizeForSpeed=True)["data"]
        rgba = base64.b64decode(self.call("""async (png, box) => {
            const image = await createImageBitmap(new Blob([Uint8Array.fromBase64(png)]))
            const pen = new OffscreenCanvas(image.width, image.height)
                .getContext('2d', { willReadFrequently: true })
            pen.drawImage(image, 0, 0)
            return new Uint8Array(pen.getImageData(box.x, box.y, box.width, box.height).data).toBase64()
        }""", png, box))
        return list(zip(rgba[0::4], rgba[1::4], rgba[2::4]))


class QuietHandler(http.server.SimpleHTTPRequestHandler):
    def log_message(self, *_):
        pass


@contextlib.contextmanager
def open_tab(*flags):
    program = os.environ.get("CHROME") or os.environ.get("CHROME_PATH") or shutil.which("chromium")
    assert program, "there is no chromium on PATH, so set CHROME_PATH"
    handler = functools.partial(QuietHandler, directory=os.environ["SITE"])
    server = http.server.ThreadingHTTPServer(("127.0.0.1", 0), handler)
    threading.Thread(target=server.serve_forever, daemon=True).start()
    with tempfile.TemporaryDirectory(ignore_cleanup_errors=True) as profile:
        # Chromium listens on descriptor 3 and answers on 4.
        command = ["sh", "-c", 'exec "$@" 3<&0 4>&1 </dev/null >/dev/null 2>&1', "sh", program]
        command += ["--headless", "--remote-debugging-pipe", f"--user-data-dir={profile}", *flags]
        command += ["--disable-background-networking"]
        if os.environ.get("STET_NO_BROWSER_SANDBOX") == "1":
            command += ["--no-sandbox"]
        browser = subprocess.Popen(command, stdin=subprocess.PIPE, stdout=subprocess.PIPE)
        try:
            yield Tab(browser, f"http://127.0.0.1:{server.server_port}/")
        finally:
            browser.terminate()
            browser.wait(PATIENCE)
            server.shutdown()
