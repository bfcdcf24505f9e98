#!/usr/bin/env python3
"""Sheets of up to 4 MB load, and can answer 20,000 titles, whether as a worksheet or a catalog's export."""
from built_server import call, running
from consortium import (
    filled_worksheet, import_in_batches, issn, join_new_library, load_sheet, long_name,
    open_this_year, positions,
)

TITLES, MOST_BYTES = 20_000, 4_000_000

with running():
    open_this_year()
    titles = [f"{long_name(n, 160)},{issn(n)},2,1" for n in range(TITLES)]
    import_in_batches("Title,ISSN,Meters,Copies", titles, per_call=5_000)

    join_new_library("Alder")
    assert len(load_sheet(filled_worksheet("Wish to discard"))["plan"]["answers"]) == TITLES

with running():
    assert set(positions()) == {"wishes_to_discard"}
    assert load_sheet(call("answer_sheets/worksheet"))["plan"]["answers"] == []

    # A catalog's export has half of the titles, and a great many others.
    join_new_library("Birch")
    numbers = range(TITLES // 2, TITLES // 2 + (MOST_BYTES - 5) // 10)
    export = ("ISSN\n" + "".join(f"{issn(n)}\n" for n in numbers)).ljust(MOST_BYTES)
    preview = load_sheet(export, picked="keep", answers_the_rest=True)
    assert len(preview["ignored"]) == len(numbers) - TITLES // 2
    assert set(positions()) == {"promised", "not_held"}
    assert [row["tally"]["committed"] for row in call("libraries/list")] == [0, TITLES]

    # No sheet has more lines than this.
    lines = (MOST_BYTES - 6) // 2
    assert len(load_sheet("Title\n" + "x\n" * lines, picked="keep")["ignored"]) == lines
