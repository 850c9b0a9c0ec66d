#!/usr/bin/env python3
"""Kills Chromium soon after the shop changes its prices, which no page test can do."""
import functools
import http.server
import json
import os
import shutil
import signal
import subprocess
import sys
import tempfile
import threading
import time

PRICES = {"Resew the center back seam": 20, "Resew both side seams": 30, "Rehem both legs": 16}


class Browser:
    """A Chromium with one tab, which is driven through its debugging pipes."""

    def __init__(self, chromium, profile, url):
        flags = ["--headless", "--no-sandbox", "--remote-debugging-pipe", f"--user-data-dir={profile}"]
        self.process = subprocess.Popen(
            ["sh", "-c", 'exec "$@" 3<&0 4>&1 >/dev/null 2>&1', "sh", chromium, *flags],
            stdin=subprocess.PIPE, stdout=subprocess.PIPE, start_new_session=True,
        )
        self.url, self.last_id, self.unread, self.session = url, 0, b"", {}

    def __enter__(self):
        return self

    def __exit__(self, *_):
        os.killpg(self.process.pid, signal.SIGKILL)
        self.process.wait()

    def send(self, method, **params):
        self.last_id += 1
        request = {"id": self.last_id, "method": method, "params": params, **self.session}
        self.process.stdin.write(json.dumps(request).encode() + b"\0")
        self.process.stdin.flush()
        while True:
            while b"\0" not in self.unread:
                self.unread += self.process.stdout.read1() or sys.exit("Chromium has stopped.")
            message, self.unread = self.unread.split(b"\0", 1)
            reply = json.loads(message)
            if reply.get("id") == self.last_id:
                return reply.get("result", {})

    def open_page(self):
        target = self.send("Target.createTarget", url=self.url)
        self.session = self.send("Target.attachToTarget", **target, flatten=True)

    def evaluate(self, script):
        return self.send("Runtime.evaluate", expression=script).get("result", {}).get("value")

    def wait_for(self, script, expected=True):
        deadline = time.monotonic() + 30
        while (found := self.evaluate(script)) != expected:
            if time.monotonic() > deadline:
                sys.exit(f"Expected {expected!r} and found {found!r}, from {script}")
            time.sleep(0.1)

    def click(self, label):
        self.wait_for(f"!{control(label)}.click()")

    def type(self, label, text):
        self.wait_for(f"!{control(label)}.focus() && !document.activeElement.select()")
        self.send("Input.insertText", text=text)
        self.send("Input.dispatchKeyEvent", type="keyDown", key="Enter", text="\r", windowsVirtualKeyCode=13)

    def expect_text(self, selector, text):
        self.wait_for(f"document.querySelector('{selector}').textContent", text)


def control(label):
    return f"""[...document.querySelectorAll('button, input, label')]
        .find(it => (it.ariaLabel ?? it.textContent.trim()) == {json.dumps(label)})"""


class QuietHandler(http.server.SimpleHTTPRequestHandler):
    def log_message(self, *_):
        pass


def serve(site):
    server = http.server.ThreadingHTTPServer(("127.0.0.1", 0), functools.partial(QuietHandler, directory=site))
    threading.Thread(target=server.serve_forever, daemon=True).start()
    return f"http://127.0.0.1:{server.server_port}/"


def set_prices_and_write_ticket(browser):
    browser.click("Prices")
    for work, price in PRICES.items():
        browser.type(work, str(price))
        time.sleep(3)

    for label in ["Counter", "Trousers", "Leg length: Too long", "Leg length: more", "Leg length: more",
                  "Wool, cotton or a blend", "No lining", "Plain hems"]:
        browser.click(label)

    browser.type("Customer's name", "Ada")  # Enter writes the ticket.
    browser.expect_text(".ticket .sum strong", "$16.00")


def expect_prices(browser):
    for label in ["Tickets", "Ada, ticket 1", "Another like this"]:
        browser.click(label)

    browser.expect_text(".result .sum strong", "$16.00")
    browser.click("Prices")
    for work, price in PRICES.items():
        browser.wait_for(f"Number({control(work)}.value)", price)


def main():
    chromium = os.environ.get("CHROME_PATH") or shutil.which("chromium") or sys.exit("This needs Chromium.")
    url = serve(os.environ["SITE"])
    with tempfile.TemporaryDirectory(ignore_cleanup_errors=True) as profile:
        with Browser(chromium, profile, url) as browser:
            browser.open_page()
            set_prices_and_write_ticket(browser)
            time.sleep(20)

        with Browser(chromium, profile, url) as browser:
            browser.open_page()
            expect_prices(browser)


if __name__ == "__main__":
    main()
