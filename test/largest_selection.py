#!/usr/bin/env python3
"""Runs the built server with 20,000 titles that have the longest names, and answers them all at once."""
import time

from built_server import Refused, call, join_new_library, open_this_year, running, timed

TITLES, PER_CALL = 20_000, 1_000


def name(n):
    return f"Études {n} of the International Society".ljust(300, "x")


def select_all():
    return [row["question"] for row in call("answers/list")]


def positions():
    return [row["position"] for row in call("answers/list")]


with running():
    open_this_year()
    for start in range(0, TITLES, PER_CALL):
        lines = "".join(f"{name(n)},2,1\n" for n in range(start, start + PER_CALL))
        call("spreadsheets/import_titles", sheet="Title,Meters,Copies\n" + lines)

    join_new_library("Alder")
    selected, began = select_all(), time.monotonic()
    timed("answers/give", seen=selected, choice="not_held")
    assert time.monotonic() - began < 10
    assert positions() == ["not_held"] * TITLES

    join_new_library("Birch")
    selected = select_all()
    id = selected[-1]["journal_id"]
    was = call("catalog/listing", id=id)["details"]
    call("catalog/update", id=id, change={"was": was, "now": {**was, "title": "Mind"}})
    try:
        call("answers/give", seen=selected, choice="keep")
        raise AssertionError("a selection that's out of date was accepted")
    except Refused as refusal:
        assert "changed_elsewhere" in str(refusal), refusal
    assert positions() == ["silent"] * TITLES
