#!/usr/bin/env python3
"""The queries give the right totals for 5,000 titles and 30 libraries. This prints how long each takes."""
from built_server import running, timed
from consortium import answer_everything, join_new_library, open_this_year

TITLES, LIBRARIES = 5_000, 30

with running():
    year = open_this_year()
    sheet = "Title,Meters,Copies\n" + "".join(f"Journal of Subject {n},2,3\n" for n in range(TITLES))
    assert timed("spreadsheets/import_titles", sheet=sheet)["added"] == TITLES

    # Every title is left one promise short, which is the most work for the suggestions.
    for n in range(LIBRARIES):
        join_new_library(f"Library {n}")
        answer_everything("keep" if n < 2 else "wish_to_discard")

    assert timed("overview/consortium")["outcome"]["short"] == TITLES
    assert timed("libraries/list")[0]["tally"]["committed"] == 2 * TITLES
    assert timed("shortfalls/list", query={})["page"]["total"] == TITLES
    for export in ["answers/list", "discards/list", "titles/list"]:
        assert len(timed(export)) == TITLES
    assert len(timed("spreadsheets/register").splitlines()) == TITLES + 1

    timed("years/open", year=year + 1, due=f"{year + 1}-06-01")
    assert timed("overview/consortium")["outcome"]["no_keeper"] == TITLES
