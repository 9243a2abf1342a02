"""Runs the built server for a script, and calls its exports as the page does."""
import contextlib
import http.cookiejar
import json
import os
import subprocess
import tempfile
import time
import urllib.request
import uuid

EMAIL, PASSWORD = "engineer@example.com", "a-long-test-password"
cookies = urllib.request.HTTPCookieProcessor(http.cookiejar.CookieJar())
browser = urllib.request.build_opener(cookies, urllib.request.ProxyHandler({}))
site = os.environ["URL"].rstrip("/")


def call(export, **arguments):
    headers = {"content-type": "application/json", "origin": site, "idempotency-key": uuid.uuid4().hex}
    request = urllib.request.Request(f"{site}/_calls/{export}", json.dumps(arguments).encode(), headers)
    with browser.open(request, timeout=30) as reply:
        return json.loads(reply.read() or "null")


@contextlib.contextmanager
def serving(data):
    settings = {"DATA": data, "ADMIN_EMAIL": EMAIL, "ADMIN_PASSWORD": PASSWORD}
    server = subprocess.Popen([os.environ["PROGRAM"]], env=os.environ | settings, stderr=subprocess.DEVNULL)
    try:
        for _ in range(300):
            with contextlib.suppress(OSError):
                browser.open(f"{site}/healthz", timeout=5).close()
                break
            time.sleep(0.1)
        call("account/sign_in", email=EMAIL, password=PASSWORD)
        yield
    finally:
        server.kill()
        server.wait()


@contextlib.contextmanager
def data_folder():
    # play.sh starts beside the other scripts, and takes a second or two. Its clean-up can race with
    # Chromium's last writes, so it gets the disk to itself first.
    time.sleep(5)
    with tempfile.TemporaryDirectory() as folder:
        yield f"{folder}/data"
