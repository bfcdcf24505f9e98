#!/usr/bin/env python3
"""Whom to ask fits in a request's memory after the page's largest import, with 40 silent libraries."""
from built_server import call, running, timed
from consortium import open_this_year

TITLES, LIBRARIES = 20_000, 40

with running():
    open_this_year()
    sheet = "Title,Meters,Copies\n"
    sheet += "".join(f"The International Journal of Subject {n},12.5,3\n" for n in range(TITLES))
    assert 980_000 < len(sheet) <= 1_000_000
    assert timed("spreadsheets/import_titles", sheet=sheet)["added"] == TITLES
    for n in range(LIBRARIES):
        call("libraries/add", name=f"The Library of University {n}")

    assert timed("shortfalls/list", query={})["page"]["total"] == TITLES
