#!/usr/bin/env python3
"""Runs the built server with 5,000 titles and 30 libraries, and prints how long each query takes."""
from built_server import call, open_this_year, running, timed

TITLES, LIBRARIES = 5_000, 30


def answer_everything(library, choice):
    """Lists a library, places the coordinator at it, and gives one answer to every title."""
    me = call("people/list")[0]["id"]
    call("people/place", id=me, library_id=call("libraries/add", name=library))
    call("answers/give", seen=[row["question"] for row in call("answers/list")], choice=choice)


with running():
    year = open_this_year()
    sheet = "Title,Meters,Copies\n" + "".join(f"Journal of Subject {n},2,3\n" for n in range(TITLES))
    assert timed("spreadsheets/import_titles", sheet=sheet)["added"] == TITLES

    # Every title is left one promise short, which is the most work for the suggestions.
    for n in range(LIBRARIES):
        answer_everything(f"Library {n}", "keep" if n < 2 else "wish_to_discard")

    assert timed("overview/consortium")["outcome"]["short"] == TITLES
    assert timed("libraries/list")[0]["tally"]["committed"] == 2 * TITLES
    assert timed("shortfalls/list", query={})["page"]["total"] == TITLES
    for export in ["answers/list", "discards/list", "titles/list"]:
        assert len(timed(export)) == TITLES
    assert len(timed("spreadsheets/register").splitlines()) == TITLES + 1

    timed("years/open", year=year + 1, due=f"{year + 1}-06-01")
    assert timed("overview/consortium")["outcome"]["no_keeper"] == TITLES
