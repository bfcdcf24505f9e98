#!/usr/bin/env python3
"""Every query that reads all the titles works at the largest size that README.md gives.

After `stet build`, run it from an empty folder:
    PROGRAM=PROJECT/tmp/main PORT=8099 URL=http://127.0.0.1:8099 PROJECT/slow/every_screen_works_at_full_size.py
"""
import pathlib
import sys

sys.path.append(str(pathlib.Path(__file__).resolve().parent.parent / "test"))
from built_server import call, running, timed
from consortium import (
    answer_everything, filled_worksheet, join_library, join_new_library, load_sheet, open_this_year,
    rename, undo_load,
)

TITLES, LIBRARIES = 20_000, 50


def read_everything(covered, discards, cleared):
    assert timed("overview/consortium")["outcome"]["covered"] == covered
    assert timed("overview/chores")["cleared"] == cleared
    assert timed("shortfalls/list", query={})["page"]["total"] == TITLES - covered
    assert len(timed("discards/list")) == discards
    assert len(timed("libraries/list")) == LIBRARIES
    assert len(timed("answers/list")) == len(timed("titles/list")) == TITLES
    assert len(timed("spreadsheets/register").splitlines()) == TITLES + 1
    assert timed("requests/ours") == []


def lose_copies():
    """Renames, reports and marks, and puts it all back but for one discard and its new name."""
    discard = call("discards/list")[0]
    id = discard["question"]["journal_id"]
    timed("discards/confirm", seen=discard)
    rename(id, discard["question"]["title"] + " (Leeds)")
    assert timed("discards/list")[0]["question"]["title"] == discard["question"]["title"]

    libraries = call("libraries/list")
    join_library(libraries[0]["id"])
    timed("missing_sets/report", seen=call("answers/one", id=id)["question"], reason="Flood")
    timed("missing_sets/mark_found", seen=call("answers/one", id=id)["question"])
    join_library(discard["question"]["library_id"])

    # Two keepers are left, so the last to go takes every covered title below its minimum.
    keepers = [it["id"] for it in libraries if it["id"] != discard["question"]["library_id"]]
    for library_id in keepers[3:]:
        call("departures/mark", seen=call("departures/warning", id=library_id))
    warning = timed("departures/warning", id=keepers[2])
    assert warning["falling_short"] == TITLES - 1
    timed("departures/mark", seen=warning)
    read_everything(covered=0, discards=TITLES, cleared=0)
    for library in call("libraries/list"):
        if library.get("left"):
            call("departures/undo", seen=library["left"])


with running():
    year = open_this_year()
    sheet = "".join(f"The International Journal of Subject {n},2,3\n" for n in range(TITLES))
    call("spreadsheets/import_titles", sheet="Title,Meters,Copies\n" + sheet)

    # The last library's discards have the most keepers to name.
    for n in range(1, LIBRARIES + 1):
        join_new_library(f"The Library of University {n}")
        answer_everything("wish_to_discard" if n == LIBRARIES else "keep")
    read_everything(covered=TITLES, discards=TITLES, cleared=TITLES)
    lose_copies()

    # In a new year, every library could be suggested for every title.
    timed("years/open", year=year + 1, due=f"{year + 1}-06-01")
    read_everything(covered=0, discards=1, cleared=0)

    # A sheet that answers every title rewrites all of their rows in one change.
    assert len(load_sheet(filled_worksheet("Keep"))["plan"]["answers"]) == TITLES - 1

    # So does undoing it.
    assert undo_load() == (TITLES - 1, [])
