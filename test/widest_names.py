#!/usr/bin/env python3
"""Makes each call that sends a whole questionnaire back, with 20,000 titles that take the most bytes."""
from built_server import call, issn, join_new_library, load_sheet, open_this_year, running, timed

TITLES, PER_CALL = 20_000, 1_000


def name(n):
    """JSON takes six bytes for a control character, and no more for any other."""
    return "".join(chr(0x10 + int(digit)) for digit in f"{n:0300}")


def positions():
    return [row["position"] for row in timed("answers/list")]


with running():
    open_this_year()
    for start in range(0, TITLES, PER_CALL):
        lines = "".join(f"{name(n)},{issn(n)},999.99,1\n" for n in range(start, start + PER_CALL))
        call("spreadsheets/import_titles", sheet="Title,ISSN,Meters,Copies\n" + lines)

    # The second selection is larger, since it has the first one's answers.
    join_new_library("Alder")
    for choice, position in [("wish_to_discard", "wishes_to_discard"), ("keep", "promised")]:
        timed("answers/give", seen=[row["question"] for row in call("answers/list")], choice=choice)
        assert positions() == [position] * TITLES

    load_sheet("ISSN,Answer\n" + "".join(f"{issn(n)},Don't hold\n" for n in range(TITLES)))
    assert positions() == ["not_held"] * TITLES
