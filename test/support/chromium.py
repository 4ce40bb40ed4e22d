"""Serves the built site on the loopback address, and drives one tab of Chromium."""
import base64
import contextlib
import functools
import http.server
import json
import os
import shutil
import subprocess
import tempfile
import threading
import time

# Papers to print on, in inches.
A4, LETTER, A4_SIDEWAYS, A5 = (8.27, 11.69), (8.5, 11), (11.69, 8.27), (5.83, 8.27)
PAPERS = [A4, LETTER, A4_SIDEWAYS, A5]


class Tab:
    def __init__(self, process, origin):
        self.process, self.origin = process, origin
        self.received, self.calls, self.session = b"", 0, {}
        target = self.call("Target.createTarget", url="about:blank")
        self.session = self.call("Target.attachToTarget", flatten=True, **target)

    def call(self, method, **params):
        self.calls += 1
        request = {"id": self.calls, "method": method, "params": params, **self.session}
        self.process.stdin.write(json.dumps(request).encode() + b"\0")
        self.process.stdin.flush()
        while True:
            while b"\0" not in self.received:
                more = self.process.stdout.read1()
                assert more, "Chromium has stopped"
                self.received += more
            message, self.received = self.received.split(b"\0", 1)
            reply = json.loads(message)
            if reply.get("id") == self.calls:
                assert "error" not in reply, reply
                return reply["result"]

    def evaluate(self, script):
        reply = self.call("Runtime.evaluate", expression=script, returnByValue=True, awaitPromise=True)
        assert "exceptionDetails" not in reply, reply
        return reply["result"].get("value")

    def visit(self, address, until):
        """Returns once the new page has an element that matches the selector `until`."""
        self.evaluate("window.isOld = true")
        self.call("Page.navigate", url=self.origin + address)
        while not self.evaluate(f"!window.isOld && !!document.querySelector({json.dumps(until)})"):
            time.sleep(0.02)

    def texts(self, selector):
        return self.evaluate(f"[...document.querySelectorAll({json.dumps(selector)})].map(it => it.innerText)")

    def on(self, selector, script):
        """Evaluates the script with the first match as `it`."""
        return self.evaluate(f"(it => {script})(document.querySelector({json.dumps(selector)}))")

    def saved(self, key):
        return json.loads(self.evaluate(f"localStorage['stet-account/:unsent/{key}']") or "null")

    def save(self, key, value):
        self.evaluate(f"localStorage['stet-account/:unsent/{key}'] = {json.dumps(json.dumps(value))}")

    def settle(self):
        self.evaluate("new Promise(done => requestAnimationFrame(() => requestAnimationFrame(() => done())))")

    def resize(self, width, height, has_touch=False):
        self.call("Emulation.setDeviceMetricsOverride", width=width, height=height, deviceScaleFactor=1, mobile=has_touch)
        self.call("Emulation.setTouchEmulationEnabled", enabled=has_touch, maxTouchPoints=2)
        self.settle()

    def choose_tab(self, label):
        self.evaluate(f"[...document.querySelectorAll('[role=tab]')].find(it => it.innerText == '{label}').click()")

    def press(self, key, code, **details):
        for kind, more in [("keyDown", details), ("keyUp", {})]:
            self.call("Input.dispatchKeyEvent", type=kind, key=key, windowsVirtualKeyCode=code, **more)

    def pdf(self, inches):
        reply = self.call("Page.printToPDF", paperWidth=inches[0], paperHeight=inches[1])
        return base64.b64decode(reply["data"])


class QuietHandler(http.server.SimpleHTTPRequestHandler):
    def log_message(self, *_):
        pass


@contextlib.contextmanager
def open_tab(site, seconds):
    """Chromium is stopped after this many seconds, so that nothing can wait for ever."""
    server = http.server.ThreadingHTTPServer(("127.0.0.1", 0), functools.partial(QuietHandler, directory=site))
    threading.Thread(target=server.serve_forever, daemon=True).start()
    program = os.environ.get("CHROME_PATH") or os.environ.get("CHROME") or shutil.which("chromium")
    assert program, "Put chromium on the PATH, or set CHROME_PATH."

    with tempfile.TemporaryDirectory(ignore_cleanup_errors=True) as profile:
        flags = ["--headless", "--remote-debugging-pipe", "--disable-background-networking", f"--user-data-dir={profile}"]
        # Chromium's own sandbox doesn't run as root.
        flags += ["--no-sandbox"] if os.geteuid() == 0 else []
        # It takes commands on descriptor 3, and answers on 4.
        command = ["sh", "-c", 'exec "$@" 3<&0 4>&1 </dev/null >/dev/null 2>&1', "sh", program, *flags]
        with subprocess.Popen(command, stdin=subprocess.PIPE, stdout=subprocess.PIPE) as process:
            deadline = threading.Timer(seconds, process.kill)
            deadline.start()
            try:
                yield Tab(process, f"http://127.0.0.1:{server.server_port}")
            finally:
                deadline.cancel()
                process.terminate()
