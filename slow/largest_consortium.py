#!/usr/bin/env python3
"""Runs every query that reads all the titles, at the largest size that README.md gives.

After `stet build`, run it from an empty folder:
    PROGRAM=PROJECT/tmp/main PORT=8099 URL=http://127.0.0.1:8099 PROJECT/slow/largest_consortium.py
"""
import pathlib
import sys

sys.path.append(str(pathlib.Path(__file__).resolve().parent.parent / "test"))
from built_server import call, open_this_year, running, timed

TITLES, LIBRARIES, ANSWERS_PER_CALL = 20_000, 50, 4_000


def answer_everything(library, choice):
    me = call("people/list")[0]["id"]
    call("people/place", id=me, library_id=call("libraries/add", name=library))
    questions = [row["question"] for row in call("answers/list")]
    for start in range(0, TITLES, ANSWERS_PER_CALL):
        call("answers/give", seen=questions[start : start + ANSWERS_PER_CALL], choice=choice)


def read_everything(covered, wished):
    assert timed("overview/consortium")["outcome"]["covered"] == covered
    assert timed("overview/chores")["cleared"] == wished
    assert timed("shortfalls/list", query={})["page"]["total"] == TITLES - covered
    assert len(timed("discards/list")) == wished
    assert len(timed("libraries/list")) == LIBRARIES
    assert len(timed("answers/list")) == len(timed("titles/list")) == TITLES
    assert len(timed("spreadsheets/register").splitlines()) == TITLES + 1
    assert timed("requests/ours") == []


with running():
    year = open_this_year()
    sheet = "".join(f"The International Journal of Subject {n},2,3\n" for n in range(TITLES))
    call("spreadsheets/import_titles", sheet="Title,Meters,Copies\n" + sheet)

    # The last library's discards have the most keepers to name.
    for n in range(1, LIBRARIES + 1):
        choice = "wish_to_discard" if n == LIBRARIES else "keep"
        answer_everything(f"The Library of University {n}", choice)
    read_everything(covered=TITLES, wished=TITLES)

    # In a new year, every library could be suggested for every title.
    timed("years/open", year=year + 1, due=f"{year + 1}-06-01")
    read_everything(covered=0, wished=0)
