#!/usr/bin/env python3
"""One answer to 20,000 titles with the longest names is saved in seconds, or not at all if one has changed."""
import time

from built_server import Refused, call, running, timed
from consortium import (
    import_in_batches, join_new_library, long_name, open_this_year, positions, rename, select_all,
)

TITLES = 20_000

with running():
    open_this_year()
    import_in_batches("Title,Meters,Copies", [f"{long_name(n)},2,1" for n in range(TITLES)])

    join_new_library("Alder")
    selected, began = select_all(), time.monotonic()
    timed("answers/give", seen=selected, choice="not_held")
    assert time.monotonic() - began < 10
    assert positions() == ["not_held"] * TITLES

    join_new_library("Birch")
    selected = select_all()
    rename(selected[-1]["journal_id"], "Mind")
    try:
        call("answers/give", seen=selected, choice="keep")
        raise AssertionError("a selection that's out of date was accepted")
    except Refused as refusal:
        assert "changed_elsewhere" in str(refusal), refusal
    assert positions() == ["silent"] * TITLES
