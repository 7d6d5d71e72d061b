"""Shows the built site in Chromium, and reads back its elements and its pixels."""
import contextlib
import functools
import http.server
import json
import os
import select
import subprocess
import tempfile
import threading
import time

WIDTH, HEIGHT = 1366, 2600


class QuietFiles(http.server.SimpleHTTPRequestHandler):
    def log_message(self, *_):
        pass


@contextlib.contextmanager
def open_tab():
    files = functools.partial(QuietFiles, directory=os.environ["SITE"])
    server = http.server.ThreadingHTTPServer(("127.0.0.1", 0), files)
    threading.Thread(target=server.serve_forever, daemon=True).start()
    program = os.environ.get("CHROME") or os.environ.get("CHROME_PATH") or "chromium"
    with tempfile.TemporaryDirectory(ignore_cleanup_errors=True) as profile:
        # Chromium takes its commands on descriptor 3, answers on 4, and quits when they close. Its
        # sandbox won't start in a container, and it's shown nothing but this site.
        command = ["sh", "-c", 'exec "$@" 3<&0 4>&1 </dev/null >/dev/null 2>&1', "sh", program]
        command += ["--headless", "--no-sandbox", "--remote-debugging-pipe"]
        command += [f"--user-data-dir={profile}"]
        with subprocess.Popen(command, stdin=subprocess.PIPE, stdout=subprocess.PIPE) as browser:
            yield Tab(browser, f"http://127.0.0.1:{server.server_port}/")


class Tab:
    def __init__(self, browser, address):
        self.browser, self.address = browser, address
        self.unread, self.session, self.target = b"", {}, None

    def send(self, method, **params):
        request = {"id": 1, "method": method, "params": params, **self.session}
        self.browser.stdin.write(json.dumps(request).encode() + b"\0")
        self.browser.stdin.flush()
        while True:
            while b"\0" not in self.unread:
                assert select.select([self.browser.stdout], [], [], 60)[0], f"{method} timed out"
                more = self.browser.stdout.read1(1 << 20)
                assert more, "Chromium has stopped"
                self.unread += more
            message, self.unread = self.unread.split(b"\0", 1)
            reply = json.loads(message)
            if "id" in reply:
                assert "error" not in reply, reply
                return reply["result"]

    def run(self, script):
        reply = self.send(
            "Runtime.evaluate", expression=script, returnByValue=True, awaitPromise=True
        )
        assert "exceptionDetails" not in reply, reply
        return reply["result"].get("value")

    def each(self, selector, function):
        """What a JavaScript function gives for each element that matches."""
        return self.run(f"[...document.querySelectorAll({json.dumps(selector)})].map({function})")

    def visit(self):
        """Opens the site afresh, in a new tab that takes this one's place."""
        self.session = {}
        if self.target:
            self.send("Target.closeTarget", **self.target)
        self.target = self.send("Target.createTarget", url="about:blank")
        self.session = self.send("Target.attachToTarget", **self.target, flatten=True)
        self.send(
            "Emulation.setDeviceMetricsOverride",
            width=WIDTH, height=HEIGHT, deviceScaleFactor=1, mobile=False,
        )
        self.send("Page.navigate", url=self.address)
        deadline = time.monotonic() + 60
        while not self.each(".dot", "dot => 1"):
            assert time.monotonic() < deadline, "the page didn't load"
            time.sleep(0.05)

    def set_theme(self, theme, is_forced):
        features = [
            {"name": "prefers-color-scheme", "value": theme},
            {"name": "forced-colors", "value": "active" if is_forced else "none"},
        ]
        self.send("Emulation.setEmulatedMedia", features=features)
        self.settle()

    def press(self, words):
        """Presses the one button whose label begins with these words."""
        begins = f"(it.ariaLabel ?? it.textContent).startsWith({json.dumps(words)})"
        assert self.each("button", f"it => {begins} && (it.click(), true)").count(True) == 1, words
        self.settle()

    def settle(self):
        self.run("""new Promise(requestAnimationFrame).then(
          () => Promise.allSettled(document.getAnimations().map(it => it.finished))
        ).then(() => null)""")

    def boxes(self, selector):
        return self.each(selector, "it => it.getBoundingClientRect().toJSON()")

    def take_picture(self):
        self.settle()
        png = self.send("Page.captureScreenshot")["data"]
        self.run(f"""createImageBitmap(
          new Blob([Uint8Array.from(atob("{png}"), it => it.charCodeAt(0))])
        ).then(bitmap => {{
          window.picture = new OffscreenCanvas({WIDTH}, {HEIGHT}).getContext("2d")
          picture.drawImage(bitmap, 0, 0)
        }})""")

    def pixels(self, x, y, width=1, height=1):
        """The red, green and blue of each pixel in a part of the last picture."""
        assert 0 <= x <= WIDTH - width and 0 <= y <= HEIGHT - height, "that's not in the window"
        data = self.run(f"[...picture.getImageData({x}, {y}, {width}, {height}).data]")
        return [data[at : at + 3] for at in range(0, len(data), 4)]
