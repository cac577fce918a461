#!/usr/bin/env python3
# Ticks some tasks in the built page, kills Chromium as a crash would, and opens the page again. A
# page test can't do that. It drives the browser through its DevTools pipe.
import functools
import http.server
import json
import os
import shutil
import signal
import subprocess
import tempfile
import threading
import time

CHROMIUM = os.environ.get("CHROME_PATH") or os.environ.get("CHROME") or shutil.which("chromium")
COUNT_TICKS = "document.querySelectorAll('.task.done').length"
TICK_ONE = "document.querySelector('.task.open input').click()"


class Site(http.server.SimpleHTTPRequestHandler):
    def log_message(self, *_):
        pass


class Browser:
    def __init__(self, profile, address):
        # Chromium reads its commands from descriptor 3, and answers on 4.
        self.process = subprocess.Popen(
            ["sh", "-c", 'exec "$@" 3<&0 4>&1 >/dev/null 2>&1', "sh", CHROMIUM, "--headless"]
            + ["--no-sandbox", "--disable-background-networking", "--remote-debugging-pipe"]
            + [f"--user-data-dir={profile}", "about:blank"],
            stdin=subprocess.PIPE,
            stdout=subprocess.PIPE,
            start_new_session=True,
        )
        self.address = address
        self.session = {}

    def __enter__(self):
        target = self.call("Target.createTarget", url=self.address)["result"]
        self.session = self.call("Target.attachToTarget", flatten=True, **target)["result"]
        return self

    def __exit__(self, *_):
        os.killpg(self.process.pid, signal.SIGKILL)
        self.process.wait()

    def call(self, method, **params):
        command = {"id": 1, "method": method, "params": params, **self.session}
        self.process.stdin.write(json.dumps(command).encode() + b"\0")
        self.process.stdin.flush()
        while True:
            text = b""
            while (byte := self.process.stdout.read(1)) != b"\0":
                assert byte, "Chromium has stopped"
                text += byte
            message = json.loads(text)
            if "id" in message:
                return message

    # Gives None if the page is still loading.
    def run(self, code):
        answer = self.call("Runtime.evaluate", expression=code)
        return answer.get("result", {}).get("result", {}).get("value")

    def wait_until(self, condition):
        deadline = time.monotonic() + 20
        while not self.run(condition):
            assert time.monotonic() < deadline, f"{condition} is false: {self.run(COUNT_TICKS)} ticks"
            time.sleep(0.1)


handler = functools.partial(Site, directory=os.environ["SITE"])
server = http.server.ThreadingHTTPServer(("127.0.0.1", 0), handler)
threading.Thread(target=server.serve_forever, daemon=True).start()
address = f"http://127.0.0.1:{server.server_port}/?show=checklists"

with tempfile.TemporaryDirectory(ignore_cleanup_errors=True) as profile:
    with Browser(profile, address) as browser:
        browser.wait_until("document.querySelector('.task.open') != null")
        ticks = browser.run(COUNT_TICKS)

        # Chromium writes its plain storage out after five seconds, and then only once a minute.
        for pause in [6, 4]:
            browser.run(TICK_ONE)
            ticks += 1
            browser.wait_until(f"{COUNT_TICKS} == {ticks}")
            time.sleep(pause)

    with Browser(profile, address) as browser:
        browser.wait_until(f"{COUNT_TICKS} == {ticks}")
