"""Drives the built page in Chromium, for the checks that a page test can't make."""
import contextlib
import functools
import http.server
import json
import os
import shutil
import subprocess
import tempfile
import threading
import time

PROGRAMS = [os.environ.get("CHROME_PATH"), os.environ.get("CHROME"), "chromium", "google-chrome"]


class Browser:
    """Speaks the DevTools protocol, which Chromium reads from file 3 and writes to file 4."""

    def __init__(self, folder, origin):
        program = next(name for name in PROGRAMS if name and shutil.which(name))

        # Chromium's own sandbox doesn't start in a container, and it loads nothing but our page.
        flags = ["--headless", "--no-sandbox", "--remote-debugging-pipe", f"--user-data-dir={folder}"]
        self.process = subprocess.Popen(
            ["sh", "-c", 'exec "$@" 3<&0 4>&1 >/dev/null 2>&1', "sh", program, *flags],
            stdin=subprocess.PIPE,
            stdout=subprocess.PIPE,
        )
        self.origin, self.calls, self.unread = origin, 0, b""

    def call(self, method, session=None, **params):
        self.calls += 1
        request = {"id": self.calls, "method": method, "params": params}
        if session:
            request["sessionId"] = session
        self.process.stdin.write(json.dumps(request).encode() + b"\0")
        self.process.stdin.flush()
        while True:
            while b"\0" not in self.unread:
                more = self.process.stdout.read1()
                assert more, "Chromium has quit."
                self.unread += more
            message, self.unread = self.unread.split(b"\0", 1)
            reply = json.loads(message)
            if reply.get("id") == self.calls:
                assert "result" in reply, reply
                return reply["result"]

    def new_profile(self):
        """Windows that are opened in one profile share their storage."""
        return self.call("Target.createBrowserContext")["browserContextId"]


class Window:
    def __init__(self, browser, profile, size=(1280, 800), pixel_ratio=1):
        self.browser = browser
        target = browser.call(
            "Target.createTarget", url="about:blank", newWindow=True, browserContextId=profile
        )
        self.session = browser.call("Target.attachToTarget", flatten=True, **target)["sessionId"]
        self.call("Emulation.setFocusEmulationEnabled", enabled=True)
        self.call(
            "Emulation.setDeviceMetricsOverride",
            width=size[0],
            height=size[1],
            deviceScaleFactor=pixel_ratio,
            mobile=False,
        )

    def call(self, method, **params):
        return self.browser.call(method, self.session, **params)

    def run(self, code):
        """Runs JavaScript in the page, as if a person had asked for it, and returns its value."""
        reply = self.call(
            "Runtime.evaluate", expression=code, returnByValue=True, awaitPromise=True, userGesture=True
        )
        assert "exceptionDetails" not in reply, reply
        return reply["result"].get("value")

    def wait_for(self, condition):
        deadline = time.monotonic() + 60
        while not self.run(f"!!({condition})"):
            assert time.monotonic() < deadline, f"It never came true that {condition}"
            time.sleep(0.02)

    def visit(self, query=""):
        self.run("window.isLeft = true")
        self.call("Page.navigate", url=f"{self.browser.origin}/{query}")
        self.wait_for("!window.isLeft && document.querySelector('.sheet')")

    def click(self, name):
        self.run(f"{control(name)}.click()")

    def slide(self, name, notch):
        self.run(
            f"""{control(name)}.value = {notch}
            for (const kind of ['input', 'change'])
              {control(name)}.dispatchEvent(new Event(kind, {{ bubbles: true }}))"""
        )

    def box(self, selector):
        """Where an element is in the window, as a DOMRect's fields."""
        return self.run(f"document.querySelector({json.dumps(selector)}).getBoundingClientRect().toJSON()")

    def look(self, function, *arguments):
        """Takes a picture of the window, and returns what a JavaScript function makes of it.

        The function gets a canvas's 2D context that holds the picture, and then the arguments.
        """
        png = self.call("Page.captureScreenshot", optimizeForSpeed=True)["data"]
        return self.run(
            f"""(async () => {{
              const bytes = Uint8Array.from(atob('{png}'), it => it.charCodeAt(0))
              const picture = await createImageBitmap(new Blob([bytes]))
              const pen = new OffscreenCanvas(picture.width, picture.height).getContext('2d')
              pen.drawImage(picture, 0, 0)
              return ({function})(pen, ...{json.dumps(arguments)})
            }})()"""
        )


def control(name):
    """JavaScript for the first button or field whose name begins with this."""
    return f"""Array.from(document.querySelectorAll('button, input, summary'))
      .find(it => (it.ariaLabel ?? it.innerText).trim().startsWith({json.dumps(name)}))"""


class QuietHandler(http.server.SimpleHTTPRequestHandler):
    def log_message(self, *_):
        pass


@contextlib.contextmanager
def browsing():
    """Serves the site that `stet test --scripts` has built, and starts a browser for it."""
    handler = functools.partial(QuietHandler, directory=os.environ["SITE"])
    with (
        http.server.ThreadingHTTPServer(("127.0.0.1", 0), handler) as server,
        tempfile.TemporaryDirectory(ignore_cleanup_errors=True) as folder,
    ):
        threading.Thread(target=server.serve_forever, daemon=True).start()
        browser = Browser(folder, f"http://127.0.0.1:{server.server_port}")
        try:
            yield browser
        finally:
            browser.process.terminate()
            browser.process.wait()
            server.shutdown()
