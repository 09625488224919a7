"""Tabs of a real Chromium, on the built site, for what Stet's test tabs can't do."""
import contextlib
import functools
import http.server
import json
import os
import select
import shutil
import subprocess
import tempfile
import threading
import time

PATIENCE_SECONDS = 60


class QuietFiles(http.server.SimpleHTTPRequestHandler):
    def log_message(self, *_):
        pass


class Browser:
    def __init__(self, process, origin):
        self.process, self.origin, self.unread, self.sent = process, origin, b"", 0

    def send(self, method, params, session={}):
        """Sends a DevTools command, and returns its result, or {} if it was refused."""
        self.sent += 1
        command = {"id": self.sent, "method": method, "params": params, **session}
        self.process.stdin.write(json.dumps(command).encode() + b"\0")
        while True:
            message = self.receive()
            if message.get("id") == self.sent:
                return message.get("result", {})

    def receive(self):
        while b"\0" not in self.unread:
            is_ready = select.select([self.process.stdout], [], [], PATIENCE_SECONDS)[0]
            more = is_ready and self.process.stdout.read(65536)
            assert more, "Chromium stopped answering"
            self.unread += more
        message, self.unread = self.unread.split(b"\0", 1)
        return json.loads(message)


class Tab:
    def __init__(self, browser, target=None):
        self.browser, self.origin = browser, browser.origin
        self.target = target or browser.send("Target.createTarget", {"url": "about:blank", "newWindow": True})
        self.session = browser.send("Target.attachToTarget", {"flatten": True, **self.target})

    def send(self, method, **params):
        return self.browser.send(method, params, self.session)

    def duplicate(self):
        """window.open copies the tab's storage, as Duplicate does."""
        self.send("Runtime.evaluate", expression="void window.open(location.href)", userGesture=True)
        targets = self.browser.send("Target.getTargets", {})["targetInfos"]
        [opened] = [other for other in targets if other.get("openerId") == self.target["targetId"]]
        return Tab(self.browser, {"targetId": opened["targetId"]})

    def close(self):
        self.browser.send("Target.closeTarget", self.target)

    def run(self, script):
        """Gives the script's value, or None if it throws or the page is being replaced."""
        answer = self.send("Runtime.evaluate", expression=script, returnByValue=True, awaitPromise=True)
        return answer.get("result", {}).get("value")

    def wait_for(self, script):
        deadline = time.monotonic() + PATIENCE_SECONDS
        while not (value := self.run(script)):
            assert time.monotonic() < deadline, f"{script} never came true"
            time.sleep(0.02)
        return value

    def text(self, selector):
        return self.wait_for(f"document.querySelector('{selector}').innerText")

    def click(self, selector):
        self.wait_for(f"document.querySelector('{selector}').click(), true")

    def run_before_each_page(self, script):
        self.send("Page.enable")
        self.send("Page.addScriptToEvaluateOnNewDocument", source=script)

    def visit(self, path):
        address = self.origin + path
        self.send("Page.navigate", url=address)
        self.wait_for(f"location.href == '{address}' && document.readyState == 'complete'")


@contextlib.contextmanager
def installation():
    """Gives a function that starts the browser, on the same site and profile each time."""
    files = functools.partial(QuietFiles, directory=os.environ["SITE"])
    server = http.server.ThreadingHTTPServer(("127.0.0.1", 0), files)
    threading.Thread(target=server.serve_forever, daemon=True).start()

    with tempfile.TemporaryDirectory(ignore_cleanup_errors=True) as profile:
        yield functools.partial(start_browser, profile, f"http://127.0.0.1:{server.server_port}")


@contextlib.contextmanager
def start_browser(profile, origin):
    names = [os.environ.get("CHROME"), os.environ.get("CHROME_PATH"), "chromium", "google-chrome"]
    program = next((name for name in names if name and shutil.which(name)), None)
    assert program, "this needs Chromium, on PATH or in CHROME_PATH"

    # Chromium reads its commands from descriptor 3, and answers on 4.
    process = subprocess.Popen(
        ["sh", "-c", 'exec "$@" 3<&0 4>&1 >/dev/null 2>&1', "sh", program, "--headless",
         "--no-sandbox", "--remote-debugging-pipe", f"--user-data-dir={profile}",
         "--disable-features=BackForwardCacheMemoryControls"],
        stdin=subprocess.PIPE, stdout=subprocess.PIPE, bufsize=0)
    try:
        yield Browser(process, origin)
    finally:
        process.terminate()
        process.wait()


@contextlib.contextmanager
def open_tab():
    with installation() as start, start() as browser:
        yield Tab(browser)
