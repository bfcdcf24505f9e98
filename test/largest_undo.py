#!/usr/bin/env python3
"""Runs the built server with 20,000 titles, and undoes loads that answered them all."""
import time

from built_server import call, join_new_library, load_sheet, open_this_year, running, undo_load

TITLES, PER_CALL = 20_000, 2_000


def name(n):
    return f"Études {n} of the International Society".ljust(300, "x")


def answer_everything():
    """Loads a sheet that keeps one title, and answers Don't hold for the rest."""
    load_sheet(f"Title\n{name(0)}", picked="keep", answers_the_rest=True)


with running():
    open_this_year()
    for start in range(0, TITLES, PER_CALL):
        lines = "".join(f"{name(n)},2,1\n" for n in range(start, start + PER_CALL))
        call("spreadsheets/import_titles", sheet="Title,Meters,Copies\n" + lines)

    join_new_library("Alder")
    answer_everything()

with running():
    assert call("undo/offer")["titles"] == TITLES
    began = time.monotonic()
    assert undo_load() == (TITLES, [])
    assert time.monotonic() - began < 10

with running():
    assert [row["position"] for row in call("answers/list")] == ["silent"] * TITLES
    assert call("undo/offer") is None

    # The longest report names every title.
    answer_everything()
    questions = [row["question"] for row in call("answers/list")]
    call("answers/give", seen=questions, choice="wish_to_discard")
    assert undo_load() == (0, ["changed"] * TITLES)
