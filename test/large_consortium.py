#!/usr/bin/env python3
"""Runs the built server with 5,000 titles and 30 libraries, and prints how long each query takes."""
import json
import os
import subprocess
import time
import urllib.error
import urllib.request

TITLES, LIBRARIES = 5_000, 30
URL = os.environ["URL"]
EMAIL, PASSWORD = "office@example.com", "a-long-password"
browser = urllib.request.build_opener(urllib.request.HTTPCookieProcessor())


def call(export, **arguments):
    headers = {"content-type": "application/json", "origin": URL}
    request = urllib.request.Request(f"{URL}/_calls/{export}", json.dumps(arguments).encode(), headers)
    try:
        return json.loads(browser.open(request, timeout=60).read() or "null")
    except urllib.error.HTTPError as refusal:
        raise SystemExit(f"{export}: {refusal.code} {refusal.read()[:300]}")


def timed(export, **arguments):
    start = time.monotonic()
    result = call(export, **arguments)
    print(f"{export}: {time.monotonic() - start:.3f} s")
    return result


def wait_for_server():
    for _ in range(300):
        try:
            return browser.open(f"{URL}/healthz", timeout=5)
        except OSError:
            time.sleep(0.1)
    raise SystemExit("the server didn't start")


def answer_everything(library, choice):
    """Lists a library, places the coordinator at it, and gives one answer to every title."""
    me = call("people/list")[0]["id"]
    call("people/place", id=me, library_id=call("libraries/add", name=library))
    call("answers/give", seen=[row["question"] for row in call("answers/list")], choice=choice)


def play():
    year = time.gmtime().tm_year
    call("account/sign_in", email=EMAIL, password=PASSWORD)
    call("years/open", year=year, due=f"{year + 1}-06-01")
    sheet = "Title,Meters,Copies\n" + "".join(f"Journal of Subject {n},2,3\n" for n in range(TITLES))
    assert timed("spreadsheets/import_titles", sheet=sheet)["added"] == TITLES

    # Every title is left one promise short, which is the most work for the suggestions.
    for n in range(LIBRARIES):
        answer_everything(f"Library {n}", "keep" if n < 2 else "wish_to_discard")

    assert timed("overview/consortium")["outcome"]["short"] == TITLES
    assert timed("libraries/list")[0]["tally"]["committed"] == 2 * TITLES
    assert timed("shortfalls/list", query={})["page"]["total"] == TITLES
    for export in ["answers/list", "discards/list", "titles/list"]:
        assert len(timed(export)) == TITLES
    assert len(timed("spreadsheets/register").splitlines()) == TITLES + 1

    timed("years/open", year=year + 1, due=f"{year + 1}-06-01")
    assert timed("overview/consortium")["outcome"]["no_keeper"] == TITLES


settings = {**os.environ, "ADMIN_EMAIL": EMAIL, "ADMIN_PASSWORD": PASSWORD}
server = subprocess.Popen([os.environ["PROGRAM"]], env=settings)
try:
    wait_for_server()
    play()
finally:
    server.terminate()
    server.wait()
