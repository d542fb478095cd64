"""Just enough of the DevTools protocol to open a page in Chromium, tap it and read it."""
import json
import os
import select
import shutil
import subprocess
import time

PATIENCE_SECONDS = 30


def find_chromium():
    named = [os.environ.get("CHROME"), os.environ.get("CHROME_PATH")]
    for name in named + ["chromium", "chromium-browser", "google-chrome"]:
        if name and shutil.which(name):
            return name
    raise RuntimeError("Chromium isn't on the PATH, and CHROME_PATH doesn't name it.")


class Chromium:
    """A browser with one tab. Only what's saved in the folder `profile` outlasts it."""

    def __init__(self, profile):
        command = [
            find_chromium(), "--headless", "--remote-debugging-pipe", f"--user-data-dir={profile}",
            "--no-first-run", "--no-proxy-server", "--disable-background-networking",
            "--host-resolver-rules=MAP * ~NOTFOUND, EXCLUDE 127.0.0.1",
            # It opens only our own page, and often in a container, where it can't have a sandbox.
            "--no-sandbox",
        ]
        # Chromium listens on descriptor 3 and answers on 4.
        self.process = subprocess.Popen(
            ["sh", "-c", 'exec "$@" 3<&0 4>&1 </dev/null >/dev/null 2>&1', "sh", *command],
            stdin=subprocess.PIPE, stdout=subprocess.PIPE, bufsize=0,
        )
        self.unread = b""
        self.last_id = 0
        self.session = {}

    def __enter__(self):
        tab = self.call("Target.createTarget", url="about:blank")
        self.session = self.call("Target.attachToTarget", flatten=True, **tab)
        return self

    def __exit__(self, *_):
        self.session = {}
        with self.process:
            try:
                self.send("Browser.close")
                self.process.wait(PATIENCE_SECONDS)
            finally:
                self.process.kill()

    def before_each_page(self, script):
        self.call("Page.enable")
        self.call("Page.addScriptToEvaluateOnNewDocument", source=script)

    def visit(self, url):
        outcome = self.call("Page.navigate", url=url)
        assert "errorText" not in outcome, f"{url} didn't open: {outcome['errorText']}"

    def click(self, selector):
        element = f"document.querySelector({json.dumps(selector)})"
        self.expect(f"{element} != null", True)
        self.evaluate(f"{element}.click()")

    def fill(self, selector, text):
        element = f"document.querySelector({json.dumps(selector)})"
        self.expect(f"{element} != null", True)
        self.evaluate(f"{element}.focus(), {element}.select()")
        self.call("Input.insertText", text=text)

    def let_time_pass(self, milliseconds):
        """Waits on the page's own clock, so that its shorter timers have run however slow it is."""
        self.evaluate(f"new Promise(done => setTimeout(() => setTimeout(done, {milliseconds})))")

    def expect(self, expression, expected):
        deadline = time.monotonic() + PATIENCE_SECONDS
        while (found := self.evaluate(expression)) != expected:
            assert time.monotonic() < deadline, f"{expression} is {found}, and not {expected}"
            time.sleep(0.05)

    def evaluate(self, expression):
        reply = self.call(
            "Runtime.evaluate", expression=expression, awaitPromise=True, returnByValue=True
        )
        return reply["result"].get("value")

    def call(self, method, **params):
        self.send(method, **params)
        while (reply := self.receive()).get("id") != self.last_id:
            pass
        assert "error" not in reply, f"{method} failed: {reply['error']}"
        return reply["result"]

    def send(self, method, **params):
        self.last_id += 1
        message = {"id": self.last_id, "method": method, "params": params, **self.session}
        self.process.stdin.write(json.dumps(message).encode() + b"\0")

    def receive(self):
        while b"\0" not in self.unread:
            is_ready = select.select([self.process.stdout], [], [], PATIENCE_SECONDS)[0]
            assert is_ready, "Chromium didn't answer."
            more = self.process.stdout.read(65536)
            assert more, "Chromium has quit."
            self.unread += more
        message, self.unread = self.unread.split(b"\0", 1)
        return json.loads(message)
