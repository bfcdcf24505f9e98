#!/usr/bin/env python3
"""Runs the built server with 20,000 titles, and answers them all from sheets of up to 4 MB."""
from built_server import call, filled_worksheet, issn, join_new_library, load_sheet, open_this_year, running

TITLES, MOST_BYTES = 20_000, 4_000_000


def name(n):
    return f"Études {n} of the International Society".ljust(160, "x")


def positions():
    return {row["position"] for row in call("answers/list")}


with running():
    open_this_year()
    for start in range(0, TITLES, 5_000):
        lines = "".join(f"{name(n)},{issn(n)},2,1\n" for n in range(start, start + 5_000))
        call("spreadsheets/import_titles", sheet="Title,ISSN,Meters,Copies\n" + lines)

    join_new_library("Alder")
    assert len(load_sheet(filled_worksheet("Wish to discard"))["plan"]["answers"]) == TITLES

with running():
    assert positions() == {"wishes_to_discard"}
    assert load_sheet(call("answer_sheets/worksheet"))["plan"]["answers"] == []

    # A catalog's export has half of the titles, and a great many others.
    join_new_library("Birch")
    numbers = range(TITLES // 2, TITLES // 2 + (MOST_BYTES - 5) // 10)
    export = ("ISSN\n" + "".join(f"{issn(n)}\n" for n in numbers)).ljust(MOST_BYTES)
    preview = load_sheet(export, picked="keep", answers_the_rest=True)
    assert len(preview["ignored"]) == len(numbers) - TITLES // 2
    assert positions() == {"promised", "not_held"}
    assert [row["tally"]["committed"] for row in call("libraries/list")] == [0, TITLES]

    # No sheet has more lines than this.
    lines = (MOST_BYTES - 6) // 2
    assert len(load_sheet("Title\n" + "x\n" * lines, picked="keep")["ignored"]) == lines
