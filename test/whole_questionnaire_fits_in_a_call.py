#!/usr/bin/env python3
"""No call that sends a whole questionnaire back is too large, even with 20,000 titles of the most bytes."""
from built_server import running
from consortium import (
    answer_everything, import_in_batches, issn, join_new_library, load_sheet, open_this_year,
    positions,
)

TITLES = 20_000


def widest_name(n):
    """JSON takes six bytes for a control character, and no more for any other."""
    return "".join(chr(0x10 + int(digit)) for digit in f"{n:0300}")


with running():
    open_this_year()
    titles = [f"{widest_name(n)},{issn(n)},999.99,1" for n in range(TITLES)]
    import_in_batches("Title,ISSN,Meters,Copies", titles)

    # The second selection is larger, since it has the first one's answers.
    join_new_library("Alder")
    for choice, position in [("wish_to_discard", "wishes_to_discard"), ("keep", "promised")]:
        answer_everything(choice)
        assert positions() == [position] * TITLES

    load_sheet("ISSN,Answer\n" + "".join(f"{issn(n)},Don't hold\n" for n in range(TITLES)))
    assert positions() == ["not_held"] * TITLES
