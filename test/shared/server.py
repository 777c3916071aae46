"""Starts the built server for a script, and calls it."""
import contextlib
import json
import os
import subprocess
import time
import urllib.request

PASSWORD = "a-long-test-password"
SITE = os.environ["URL"]


def signed_in(who):
    """Returns a function that calls an export as this person."""
    cookie = ""

    def call(name, **arguments):
        nonlocal cookie
        headers = {"content-type": "application/json", "origin": SITE, "cookie": cookie}
        body = json.dumps(arguments).encode()
        request = urllib.request.Request(f"{SITE}/_calls/{name}", body, headers)
        began = time.monotonic()
        with urllib.request.urlopen(request, timeout=60) as reply:
            cookie = reply.headers.get("set-cookie", cookie).split(";")[0]
            print(f"{name} took {time.monotonic() - began:.2f} s")
            return json.loads(reply.read() or "null")

    call("account/sign_in", email=f"{who}@example.com", password=PASSWORD)
    return call


def wait_until_up():
    for _ in range(300):
        try:
            return urllib.request.urlopen(f"{SITE}/healthz", timeout=5).close()
        except OSError:
            time.sleep(0.1)
    raise SystemExit("The server didn't start.")


@contextlib.contextmanager
def running(data):
    settings = {"DATA": data, "ADMIN_EMAIL": "admin@example.com", "ADMIN_PASSWORD": PASSWORD}
    server = subprocess.Popen([os.environ["PROGRAM"]], env=os.environ | settings)
    try:
        wait_until_up()
        yield
    finally:
        server.terminate()
        server.wait()
