"""Serves the built site, and runs Chromium, for the scripts beside this file."""
import contextlib
import fcntl
import http.server
import json
import os
import shutil
import signal
import subprocess
import sys
import tempfile
import threading
import time
from pathlib import Path

SITE = Path(os.environ["SITE"])


class Host(http.server.SimpleHTTPRequestHandler):
    def __init__(self, *args):
        super().__init__(*args, directory=SITE)

    def log_message(self, *args):
        pass


def serve(host=Host):
    """Serves the site until the script ends, and returns its address."""
    server = http.server.ThreadingHTTPServer(("127.0.0.1", 0), host)
    threading.Thread(target=server.serve_forever, daemon=True).start()
    return f"http://127.0.0.1:{server.server_port}/"


def find_chromium():
    names = [os.environ.get("CHROME"), os.environ.get("CHROME_PATH"), "chromium", "chromium-browser", "google-chrome"]
    return next(filter(None, map(shutil.which, filter(None, names))), None) or sys.exit("Chromium wasn't found")


@contextlib.contextmanager
def chromium():
    """Runs a Chromium with a fresh profile, and stops it and all its processes afterward."""
    (its_requests, requests), (replies, its_replies) = os.pipe(), os.pipe()

    # Chromium reads from descriptor 3, and writes to 4.
    def connect():
        for number, end in enumerate([fcntl.fcntl(end, fcntl.F_DUPFD, 5) for end in (its_requests, its_replies)], 3):
            os.dup2(end, number)

    with tempfile.TemporaryDirectory(ignore_cleanup_errors=True) as profile:
        command = [find_chromium(), "--headless", f"--user-data-dir={profile}", "--disable-background-networking", "--remote-debugging-pipe"]
        if os.environ.get("STET_NO_BROWSER_SANDBOX") == "1":
            command.append("--no-sandbox")
        process = subprocess.Popen(
            command, preexec_fn=connect, close_fds=False, start_new_session=True, stdout=subprocess.DEVNULL, stderr=subprocess.DEVNULL
        )
        os.close(its_requests)
        os.close(its_replies)
        with open(requests, "wb", buffering=0) as writer, open(replies, "rb") as reader:
            try:
                yield Browser(writer, reader)
            finally:
                with contextlib.suppress(ProcessLookupError):
                    os.killpg(process.pid, signal.SIGKILL)
                process.wait()


class Browser:
    """Drives Chromium's newest tab by the DevTools protocol."""

    def __init__(self, requests, replies):
        self.requests, self.replies = requests, replies
        self.count, self.session = 0, {}

    def call(self, method, **params):
        self.count += 1
        request = {"id": self.count, "method": method, "params": params, **self.session}
        self.requests.write(json.dumps(request).encode() + b"\0")
        while True:
            text = b"".join(iter(lambda: self.replies.read(1) or sys.exit("Chromium has gone"), b"\0"))
            reply = json.loads(text)
            if reply.get("id") == self.count:
                return reply["result"] if "result" in reply else sys.exit(f"{method}: {reply}")

    def open_tab(self, address="about:blank"):
        self.session = {}
        target = self.call("Target.createTarget", url=address)
        self.session = self.call("Target.attachToTarget", flatten=True, **target)

    def read(self, expression):
        return self.call("Runtime.evaluate", expression=expression, returnByValue=True)["result"].get("value")

    def wait_until(self, expression):
        for _ in range(200):
            if self.read(expression):
                return
            time.sleep(0.1)
        sys.exit(f"it never became true that {expression}")
