"""Drives the built page in a real Chromium, for what a page test can't do: kill it, or listen."""
import contextlib
import functools
import http.server
import json
import os
import shutil
import signal
import socket
import subprocess
import tempfile
import threading
import time

# In seconds. On Fast, the slowest of 300 layouts took 83 to win.
PATIENCE = 300


class QuietHandler(http.server.SimpleHTTPRequestHandler):
    def log_message(self, *_):
        pass


@contextlib.contextmanager
def new_profile():
    """Serves the site, and gives a function that starts a browser, always in the same profile."""
    handler = functools.partial(QuietHandler, directory=os.environ["SITE"])
    server = http.server.ThreadingHTTPServer(("127.0.0.1", 0), handler)
    threading.Thread(target=server.serve_forever, daemon=True).start()
    with tempfile.TemporaryDirectory(ignore_cleanup_errors=True) as folder:
        yield lambda: Browser(folder, f"http://127.0.0.1:{server.server_port}/")
    server.shutdown()


class Browser:
    """It's killed, as by a crash, at the end of its `with`."""

    def __init__(self, folder, address):
        program = os.environ.get("CHROME_PATH") or shutil.which("chromium")
        ours, theirs = socket.socketpair()

        # Chromium reads its commands from descriptor 3, and answers on 4.
        self.process = subprocess.Popen(
            ["sh", "-c", 'exec "$@" 3<&0 4<&0 </dev/null', "sh", program, "--headless",
             "--no-sandbox", "--remote-debugging-pipe", "--window-size=900,700",
             f"--user-data-dir={folder}"],
            stdin=theirs, stdout=subprocess.DEVNULL, stderr=subprocess.DEVNULL,
            start_new_session=True,
        )
        theirs.close()
        self.pipe, self.address, self.unread, self.sent = ours, address, b"", 0

    def __enter__(self):
        self.pipe.settimeout(PATIENCE)
        return self

    def __exit__(self, *_):
        os.killpg(self.process.pid, signal.SIGKILL)
        self.process.wait()
        self.pipe.close()

    def send(self, method, session=None, **params):
        self.sent += 1
        message = {"id": self.sent, "method": method, "params": params}
        if session:
            message["sessionId"] = session
        self.pipe.sendall(json.dumps(message).encode() + b"\0")
        while True:
            while b"\0" not in self.unread:
                more = self.pipe.recv(1 << 16)
                assert more, "the browser has gone"
                self.unread += more
            line, self.unread = self.unread.split(b"\0", 1)
            reply = json.loads(line)
            if reply.get("id") == self.sent:
                assert "error" not in reply, reply
                return reply["result"]


class Tab:
    """A new tab at the menu. `script` runs before the page does."""

    def __init__(self, browser, script=""):
        self.browser = browser
        self.target = browser.send("Target.createTarget", url="about:blank")["targetId"]
        attached = browser.send("Target.attachToTarget", targetId=self.target, flatten=True)
        self.send = functools.partial(browser.send, session=attached["sessionId"])
        self.send("Page.enable")
        self.send("Page.addScriptToEvaluateOnNewDocument", source=script)
        self.send("Page.navigate", url=browser.address)
        self.wait_for(".rings")

    def close(self):
        self.browser.send("Target.closeTarget", targetId=self.target)

    def read(self, expression):
        reply = self.send("Runtime.evaluate", expression=expression, returnByValue=True,
                          awaitPromise=True)
        assert "exceptionDetails" not in reply, reply
        return reply["result"].get("value")

    def texts(self, selector):
        return self.read(
            f"[...document.querySelectorAll({selector!r})].map(it => it.textContent.trim())")

    def wait_until(self, expression, seconds=PATIENCE):
        deadline = time.monotonic() + seconds
        while not (value := self.read(expression)):
            assert time.monotonic() < deadline, f"this never came true: {expression}"
            time.sleep(0.05)
        return value

    def wait_for(self, selector):
        self.wait_until(f"!!document.querySelector({selector!r})")

    def click(self, label):
        """Clicks the button whose name begins so, once the page takes presses."""
        x, y = self.wait_until(f"""(() => {{
            const button = [...document.querySelectorAll("button")]
                .find(it => (it.ariaLabel ?? it.textContent).trim().startsWith({label!r}))
            if (!button) return null
            button.scrollIntoView({{ block: "nearest" }})
            const box = button.getBoundingClientRect()
            const point = [box.x + box.width / 2, box.y + box.height / 2]
            return button.contains(document.elementFromPoint(...point)) && point
        }})()""")
        for kind in ["mousePressed", "mouseReleased"]:
            self.send("Input.dispatchMouseEvent", type=kind, x=x, y=y, button="left", clickCount=1)

    def park(self, orbit):
        self.wait_for(".orbit input:enabled")
        self.read(f"""(() => {{
            const slider = document.querySelector(".orbit input")
            slider.value = {orbit}
            slider.dispatchEvent(new Event("input", {{ bubbles: true }}))
        }})()""")
