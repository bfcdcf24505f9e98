"""What the scripts do in a consortium. The coordinator answers for the library that it last joined."""
import csv
import io
import time

from built_server import call, timed


def long_name(n, length=300):
    """Returns a title's name, which is different for each number. None may be longer than 300."""
    return f"Études {n} of the International Society".ljust(length, "x")


def issn(n):
    """Returns a valid ISSN, which is different for each number."""
    digits = f"{n + 1:07}"
    check = -sum(int(digit) * (8 - i) for i, digit in enumerate(digits)) % 11
    return f"{digits[:4]}-{digits[4:]}{'0123456789X'[check]}"


def open_this_year():
    year = time.gmtime().tm_year
    call("years/open", year=year, due=f"{year + 1}-06-01")
    return year


def import_in_batches(heading, lines, per_call=1_000):
    for start in range(0, len(lines), per_call):
        call("spreadsheets/import_titles", sheet="\n".join([heading, *lines[start : start + per_call]]))


def rename(id, title):
    was = call("catalog/listing", id=id)["details"]
    call("catalog/update", id=id, change={"was": was, "now": {**was, "title": title}})


def join_library(library_id):
    call("people/place", id=call("people/list")[0]["id"], library_id=library_id)


def join_new_library(name):
    join_library(call("libraries/add", name=name))


def select_all():
    return [row["question"] for row in call("answers/list")]


def answer_everything(choice):
    call("answers/give", seen=select_all(), choice=choice)


def positions():
    return [row["position"] for row in call("answers/list")]


def load_sheet(sheet, **options):
    """Previews a sheet of answers, saves it and returns the preview."""
    load = {"sheet": sheet, **options}
    preview = timed("loads/preview", load=load)
    timed("loads/save", load=load, seen=preview["plan"])
    return preview


def filled_worksheet(answer):
    """Downloads the worksheet, and gives each title the same answer."""
    heading, *rows = csv.reader(io.StringIO(timed("answer_sheets/worksheet")))
    sheet = io.StringIO()
    csv.writer(sheet).writerows([heading] + [row[:3] + [answer] + row[4:] for row in rows])
    return sheet.getvalue()


def undo_load():
    """Undoes the library's last load, and returns how many titles went back and why the others didn't."""
    report = timed("undo/last_load", load_id=timed("undo/offer")["load_id"])
    return report["went_back"], [title["reason"] for title in report["left_alone"]]
