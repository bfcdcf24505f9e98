"""What the scripts share: starting the built server, and calling it as its coordinator."""
import contextlib
import csv
import io
import json
import os
import subprocess
import time
import urllib.error
import urllib.request

URL = os.environ["URL"]
EMAIL, PASSWORD = "office@example.com", "a-long-password"
browser = urllib.request.build_opener(urllib.request.HTTPCookieProcessor())


class Refused(SystemExit):
    """Ends the script, unless it expects the refusal."""


def call(export, **arguments):
    headers = {"content-type": "application/json", "origin": URL}
    body = json.dumps(arguments, ensure_ascii=False).encode()  # as the page writes it
    request = urllib.request.Request(f"{URL}/_calls/{export}", body, headers)
    try:
        return json.loads(browser.open(request, timeout=60).read() or "null")
    except urllib.error.HTTPError as refusal:
        raise Refused(f"{export}: {refusal.code} {refusal.read()[:300]}")


def timed(export, **arguments):
    start = time.monotonic()
    result = call(export, **arguments)
    print(f"{export}: {time.monotonic() - start:.3f} s")
    return result


def wait_for_server():
    for _ in range(300):
        try:
            return browser.open(f"{URL}/healthz", timeout=5)
        except OSError:
            time.sleep(0.1)
    raise SystemExit("the server didn't start")


@contextlib.contextmanager
def running():
    settings = {**os.environ, "ADMIN_EMAIL": EMAIL, "ADMIN_PASSWORD": PASSWORD}
    server = subprocess.Popen([os.environ["PROGRAM"]], env=settings)
    try:
        wait_for_server()
        call("account/sign_in", email=EMAIL, password=PASSWORD)
        yield
    finally:
        server.terminate()
        server.wait()


def issn(n):
    """Returns a valid ISSN, which is different for each number."""
    digits = f"{n + 1:07}"
    check = -sum(int(digit) * (8 - i) for i, digit in enumerate(digits)) % 11
    return f"{digits[:4]}-{digits[4:]}{'0123456789X'[check]}"


def open_this_year():
    year = time.gmtime().tm_year
    call("years/open", year=year, due=f"{year + 1}-06-01")
    return year


def join_new_library(name):
    """Lists a library, and places the coordinator at it."""
    call("people/place", id=call("people/list")[0]["id"], library_id=call("libraries/add", name=name))


def load_sheet(sheet, **options):
    """Previews a sheet of answers, saves it and returns the preview."""
    load = {"sheet": sheet, **options}
    preview = timed("loads/preview", load=load)
    timed("loads/save", load=load, seen=preview["plan"])
    return preview


def filled_worksheet(answer):
    """Downloads the worksheet, and gives each title the same answer."""
    heading, *rows = csv.reader(io.StringIO(timed("answer_sheets/worksheet")))
    sheet = io.StringIO()
    csv.writer(sheet).writerows([heading] + [row[:3] + [answer] + row[4:] for row in rows])
    return sheet.getvalue()


def undo_load():
    """Undoes the library's last load, and returns how many titles went back and why the others didn't."""
    report = timed("undo/last_load", load_id=timed("undo/offer")["load_id"])
    return report["went_back"], [title["reason"] for title in report["left_alone"]]
