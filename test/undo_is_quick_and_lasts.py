#!/usr/bin/env python3
"""A load of 20,000 answers is undone in seconds, and both the load and its undoing outlast a restart."""
import time

from built_server import call, running
from consortium import (
    answer_everything, import_in_batches, join_new_library, load_sheet, long_name, open_this_year,
    positions, undo_load,
)

TITLES = 20_000


def load_everything():
    """Loads a sheet that keeps one title, and answers Don't hold for the rest."""
    load_sheet(f"Title\n{long_name(0)}", picked="keep", answers_the_rest=True)


with running():
    open_this_year()
    import_in_batches("Title,Meters,Copies", [f"{long_name(n)},2,1" for n in range(TITLES)])

    join_new_library("Alder")
    load_everything()

with running():
    assert call("undo/offer")["titles"] == TITLES
    began = time.monotonic()
    assert undo_load() == (TITLES, [])
    assert time.monotonic() - began < 10

with running():
    assert positions() == ["silent"] * TITLES
    assert call("undo/offer") is None

    # The longest report names every title.
    load_everything()
    answer_everything("wish_to_discard")
    assert undo_load() == (0, ["changed"] * TITLES)
