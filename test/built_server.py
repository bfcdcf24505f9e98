"""Starting the built server, and calling it as its coordinator."""
import contextlib
import json
import os
import subprocess
import time
import urllib.error
import urllib.request

URL = os.environ["URL"]
EMAIL, PASSWORD = "office@example.com", "a-long-password"
browser = urllib.request.build_opener(urllib.request.HTTPCookieProcessor())


class Refused(SystemExit):
    """Ends the script, unless it expects the refusal."""


def call(export, **arguments):
    headers = {"content-type": "application/json", "origin": URL}
    body = json.dumps(arguments, ensure_ascii=False).encode()  # as the page writes it
    request = urllib.request.Request(f"{URL}/_calls/{export}", body, headers)
    try:
        return json.loads(browser.open(request, timeout=60).read() or "null")
    except urllib.error.HTTPError as refusal:
        raise Refused(f"{export}: {refusal.code} {refusal.read()[:300]}")


def timed(export, **arguments):
    start = time.monotonic()
    result = call(export, **arguments)
    print(f"{export}: {time.monotonic() - start:.3f} s")
    return result


def wait_for_server():
    for _ in range(300):
        try:
            return browser.open(f"{URL}/healthz", timeout=5)
        except OSError:
            time.sleep(0.1)
    raise SystemExit("the server didn't start")


@contextlib.contextmanager
def running():
    settings = {**os.environ, "ADMIN_EMAIL": EMAIL, "ADMIN_PASSWORD": PASSWORD}
    server = subprocess.Popen([os.environ["PROGRAM"]], env=settings)
    try:
        wait_for_server()
        call("account/sign_in", email=EMAIL, password=PASSWORD)
        yield
    finally:
        server.terminate()
        server.wait()
