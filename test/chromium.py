"""Drives the built site in Chromium, for what a page test can't do or see."""
import contextlib
import functools
import http.server
import json
import os
import shutil
import signal
import subprocess
import tempfile
import threading
import time

SECONDS_FOR_A_SCRIPT = 300


class QuietHandler(http.server.SimpleHTTPRequestHandler):
    def log_message(self, *_):
        pass


class Browser:
    def __init__(self, process, address):
        self.process, self.address, self.last_id, self.unread = process, address, 0, b""

    def call(self, method, session=None, **params):
        """Sends a command of the DevTools protocol, and gives its result."""
        self.last_id += 1
        message = {"id": self.last_id, "method": method, "params": params}
        if session:
            message["sessionId"] = session
        self.process.stdin.write(json.dumps(message).encode() + b"\0")
        self.process.stdin.flush()
        reply = self.wait_for(lambda it: it.get("id") == self.last_id)
        assert "error" not in reply, reply
        return reply["result"]

    def wait_for(self, is_wanted):
        while True:
            while b"\0" not in self.unread:
                more = self.process.stdout.read1()
                assert more, "Chromium has gone"
                self.unread += more
            text, self.unread = self.unread.split(b"\0", 1)
            if is_wanted(message := json.loads(text)):
                return message


class Tab:
    def __init__(self, browser):
        self.browser = browser
        self.target = browser.call("Target.createTarget", url="about:blank")["targetId"]
        attached = browser.call("Target.attachToTarget", targetId=self.target, flatten=True)
        self.session = attached["sessionId"]
        self.call("Page.enable")
        self.call(
            "Emulation.setDeviceMetricsOverride",
            width=1280, height=800, deviceScaleFactor=1, mobile=False,
        )

    def call(self, method, **params):
        return self.browser.call(method, self.session, **params)

    def run(self, script):
        reply = self.call(
            "Runtime.evaluate", expression=script, returnByValue=True, awaitPromise=True
        )
        assert "exceptionDetails" not in reply, reply
        return reply["result"].get("value")

    def until(self, condition):
        while not self.run(f"!!({condition})"):
            time.sleep(0.02)

    def go(self, path):
        self.call("Page.navigate", url=self.browser.address + path)

    def visit(self):
        self.go("/")
        self.until("document.querySelector('#tool h2')")

    def store(self, shelf):
        """Replaces all that's stored, without opening the page."""
        self.go("/missing")
        self.until("location.pathname == '/missing'")
        text = json.dumps(json.dumps(shelf))
        self.run(f"localStorage.clear(); localStorage.setItem('wafer-tools', {text})")

    def texts(self, selector):
        found = f"[...document.querySelectorAll({json.dumps(selector)})]"
        return self.run(f"{found}.map(it => it.textContent.trim())")

    def click(self, label):
        """Clicks the button with this label, and doesn't wait for what that does."""
        button = f"""[...document.querySelectorAll('button, [role^=menuitem]')].find(it =>
            (it.ariaLabel ?? it.textContent).replace(/\\p{{Cf}}/gu, '').trim() == {json.dumps(label)})"""
        self.until(button)
        self.run(f"(button => {{ setTimeout(() => button.click()) }})({button})")

    def press(self, *labels):
        for label in labels:
            self.click(label)
            self.settle()

    def settle(self):
        self.run("new Promise(done => setTimeout(() => requestAnimationFrame(done)))")

    def type(self, label, text):
        self.run(f"""(field => {{
            field.value = {json.dumps(text)}
            field.dispatchEvent(new Event('input', {{ bubbles: true }}))
        }})(document.querySelector('[aria-label="{label}"]'))""")
        self.settle()

    def close(self):
        self.browser.call("Target.closeTarget", targetId=self.target)


@contextlib.contextmanager
def browser():
    def give_up(*_):
        raise TimeoutError("the script took too long")

    signal.signal(signal.SIGALRM, give_up)
    signal.alarm(SECONDS_FOR_A_SCRIPT)
    handler = functools.partial(QuietHandler, directory=os.environ["SITE"])
    server = http.server.ThreadingHTTPServer(("127.0.0.1", 0), handler)
    threading.Thread(target=server.serve_forever, daemon=True).start()
    program = os.environ.get("CHROME_PATH") or shutil.which("chromium") or "google-chrome"
    with tempfile.TemporaryDirectory(ignore_cleanup_errors=True) as profile:
        # Chromium takes its commands on descriptor 3, and answers on 4.
        process = subprocess.Popen(
            ["sh", "-c", 'exec "$@" 3<&0 4>&1 </dev/null >/dev/null 2>&1', "sh", program]
            + ["--headless", "--no-sandbox", "--remote-debugging-pipe"]
            + ["--disable-background-networking", f"--user-data-dir={profile}"],
            stdin=subprocess.PIPE, stdout=subprocess.PIPE, start_new_session=True,
        )
        try:
            yield Browser(process, f"http://127.0.0.1:{server.server_port}")
        finally:
            os.killpg(process.pid, signal.SIGKILL)
            process.wait()


def expect(found, wanted):
    assert found == wanted, f"found {found!r}, but wanted {wanted!r}"


def tool(name, chambers, recipes, lot):
    """Each recipe is a list of steps, and each step a list of chambers. All steps take 20 s."""
    def step(listed):
        return {"chamber": listed[0], "alternatives": listed[1:], "seconds": 20}

    return {
        "name": name,
        "chambers": list(chambers),
        "recipes": [{"name": it, "steps": list(map(step, steps))} for it, steps in recipes.items()],
        "lot": lot,
        "transfer_seconds": 5,
    }
