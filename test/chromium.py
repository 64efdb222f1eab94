"""Opens the built site in Chromium, for what Stet's page tests can't do.

That's forcing colors, setting the default font size, sizing a page as a phone does, and counting
the pixels of a picture.
"""
import contextlib
import functools
import http.server
import json
import os
import pathlib
import shutil
import subprocess
import sys
import tempfile
import threading

SITE = os.environ.get("SITE", "site/tmp/site")
PAGE_SCRIPTS = ["controls.js", "colors.js", "layout.js"]
NEW_GAME = '{"kettle":{"owner":"grimsby","tell":"paper"}}'


class QuietHandler(http.server.SimpleHTTPRequestHandler):
    def log_message(self, *_):
        pass


@contextlib.contextmanager
def open_page():
    names = [os.environ.get("CHROME_PATH"), os.environ.get("CHROME"), "chromium", "google-chrome"]
    program = next(filter(None, (shutil.which(name) for name in names if name)), None)
    if program is None:
        sys.exit("Chromium isn't on PATH, or at CHROME_PATH.")
    flags = ["--headless", "--remote-debugging-pipe", "--no-first-run"]
    if os.environ.get("STET_NO_BROWSER_SANDBOX") == "1":
        flags.append("--no-sandbox")

    handler = functools.partial(QuietHandler, directory=SITE)
    server = http.server.ThreadingHTTPServer(("127.0.0.1", 0), handler)
    threading.Thread(target=server.serve_forever, daemon=True).start()
    with server, tempfile.TemporaryDirectory(ignore_cleanup_errors=True) as profile:
        # Chromium takes commands on descriptor 3, answers on 4, and quits when they're closed.
        command = ["sh", "-c", 'exec "$@" 3<&0 4>&1 >/dev/null 2>&1', "sh", program]
        command += flags + [f"--user-data-dir={profile}"]
        with subprocess.Popen(command, stdin=subprocess.PIPE, stdout=subprocess.PIPE) as browser:
            yield Page(browser, f"http://127.0.0.1:{server.server_port}/")


class Page:
    def __init__(self, browser, address):
        self.browser, self.address = browser, address
        self.session, self.sent, self.unread = {}, 0, b""
        target = self.send("Target.createTarget", url="about:blank")
        self.session = self.send("Target.attachToTarget", flatten=True, **target)
        self.send("Page.enable")
        for name in PAGE_SCRIPTS:
            source = pathlib.Path(__file__).with_name(name).read_text()
            self.send("Page.addScriptToEvaluateOnNewDocument", source=source)
        self.send("Emulation.setFocusEmulationEnabled", enabled=True)
        self.reload()
        self.set_window(1280)

    def send(self, method, **params):
        self.sent += 1
        message = {"id": self.sent, "method": method, "params": params, **self.session}
        self.browser.stdin.write(json.dumps(message).encode() + b"\0")
        self.browser.stdin.flush()
        reply = self.receive(lambda it: it.get("id") == self.sent)
        assert "result" in reply, reply
        return reply["result"]

    def receive(self, is_wanted):
        while True:
            while b"\0" not in self.unread:
                more = self.browser.stdout.read1(1 << 20)
                assert more, "Chromium has quit"
                self.unread += more
            text, self.unread = self.unread.split(b"\0", 1)
            if is_wanted(message := json.loads(text)):
                return message

    def run(self, function, *arguments):
        """Calls a function in the page, such as one from PAGE_SCRIPTS, and returns its answer."""
        call = f"({function})(...{json.dumps(arguments)})"
        reply = self.send("Runtime.evaluate", expression=call, awaitPromise=True, returnByValue=True)
        assert "exceptionDetails" not in reply, reply["exceptionDetails"]["text"]
        return reply["result"].get("value")

    def set_window(self, width, height=800, font_size=16, is_touch=False, pixel_ratio=1):
        self.send("Emulation.setTouchEmulationEnabled", enabled=is_touch)
        size = {"width": width, "height": height, "deviceScaleFactor": pixel_ratio}
        self.send("Emulation.setDeviceMetricsOverride", mobile=is_touch, **size)
        self.send("Page.setFontSizes", fontSizes={"standard": font_size})
        assert self.run("defaultFontSize") == font_size

    def set_media(self, forced_theme=None, is_still=True):
        """`forced_theme` is "dark" or "light", or None for ordinary colors."""
        features = {
            "forced-colors": "active" if forced_theme else "none",
            "prefers-color-scheme": forced_theme or "light",
            "prefers-reduced-motion": "reduce" if is_still else "no-preference",
        }
        listed = [{"name": name, "value": value} for name, value in features.items()]
        self.send("Emulation.setEmulatedMedia", features=listed)

    def reload(self):
        self.send("Page.navigate", url=self.address)
        self.receive(lambda it: it.get("method") == "Page.loadEventFired")
        self.run("drawn")

    def load(self, save=NEW_GAME):
        self.run("save => { localStorage.clear(); localStorage.game = save }", save)
        self.reload()

    def press(self, *labels):
        for label in labels:
            self.run("press", label)

    def play(self, nights):
        """Makes each night's choices and pins the note, and stops on the last morning."""
        for number, choices in enumerate(nights):
            self.press(*(["Wait for nightfall"] if number else []), *choices, "Pin it up")

    def photograph(self, name):
        """Takes a picture of the window, which the page keeps under this name to be measured."""
        self.run("settle")
        picture = self.send("Page.captureScreenshot", optimizeForSpeed=True)["data"]
        self.run("keepPicture", name, picture)

    def show_whole_page(self, width):
        self.set_window(width)
        self.set_window(width, self.run("() => document.documentElement.scrollHeight"))


class Report:
    """Prints each answer that's wrong, and fails the script at the end if there were any."""

    def __init__(self):
        self.checks, self.failures = 0, 0

    def expect(self, what, found, wanted):
        self.checks += 1
        if found != wanted:
            self.failures += 1
            print(f"WRONG: {what}: {found}, and not {wanted}")

    def finish(self):
        print(f"{self.failures} of {self.checks} checks failed")
        sys.exit(1 if self.failures else 0)
