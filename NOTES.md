# Notes

A *promise* is an answer of Keep. It *stands* until it's withdrawn. It *counts* if it was made this
year, since the title was last renamed, by a library that hasn't left and whose set isn't missing.
Once a title has a discard, a library with a promise of any year is *bound* while too few others'
promises count, unless it has left or its set is missing. A library is *committed* to a title if its
promise counts or it's bound. A discard's *keepers* are the libraries whose promises count.

## Rules that must always hold

1. A discard is cleared only when enough other libraries' promises count. Enough is the title's
   minimum. Its own library has to have wished to discard it, this year and since it was last renamed.
2. Silence is never a promise. Only a library's own librarians answer for it or report its sets, and
   an answer counts only for the year in which it was given.
3. A bound library can't take back its promise, even when two act at the same moment. Any other answer
   is taking it back, but reporting the set missing isn't, and nor is leaving. Only an undo is let off,
   and only if nobody has discarded the title this year and its minimum of libraries would still be
   committed. That includes this one, if its earlier promise returns.
4. A title always has at least as many standing promises as any of its discards relied on, and its
   minimum is never lowered below that.
5. A confirmed discard is final. That library never again counts as keeping the title, and the title
   can't be removed from the list.
6. A title's history is never rewritten. It has a true entry for each answer and its undoing, each
   discard, each report of a missing set and its finding, and each change to the title's name, ISSN,
   length or minimum.
7. No report, departure or renaming frees a bound library to discard.
8. Only a coordinator marks a library as having left, or undoes that. Meanwhile it can't answer,
   discard, report, decline or undo a load.
9. A load of a sheet saves exactly the answers that its preview showed, or none. It does just what the
   three answer buttons would, to the history and to requests too, so it never confirms a discard or
   ends a report.
10. A blank answer, or a title's absence from the sheet, never makes a promise or takes one back.
11. An undo only touches its own library's answers to titles that the load answered. Each goes back to
    just what it was before the load, for the year in which that was given. A title is left alone if it
    has since been renamed, or the library has since changed its answer, discarded its set or reported
    it missing, even if the answer was changed back or the set was found.
12. No file that's dropped on Import or Load a spreadsheet is passed over without its sender being told.
    Several at once are all refused, and so is one that comes while another is being read or saved.
13. An import adds nothing if any line is wrong. A line is wrong if its name is listed, or is on any
    earlier line, with a different ISSN. A blank ISSN differs from no other.

Who may see and do what:

- **A visitor** can sign in or create an account, and sees nothing else.
- **A newcomer** sees nothing of the consortium until a coordinator places them at a library.
- **A librarian** sees the titles, every library's answers and commitments, and each title's
  history and notes. They answer, undo a load, discard, report, decline and write notes for their own
  library alone. If it has left, they can only read and write notes.
- **A coordinator** sees all that too. Only coordinators list titles and libraries, set minimums,
  open a year, manage people, see whom to ask, and ask. A coordinator answers for a library only if
  they're placed at it. They may place themselves, and the history names them.
- The requests made of a library, and its reasons for declining, are seen only by that library and
  the coordinators. Only coordinators see people's email addresses.

## Other rules

Years, answers and discards:

- "This year" is the open questionnaire, which stays open until the coordinator opens the next. That
  can be for this calendar year or the one after.
- The due date is a request, so late answers and discards still count. It can't be set before today,
  in UTC.
- Being bound has no end date, and a promise that no discard relied on can bind too.
- Our discards warns a library to hold on to a set that it has discarded, and to tell the coordinator,
  while fewer libraries are committed than that discard relied on. That's the minimum at the time, so
  losing a spare keeper brings no warning.
- A title has "no keeper" if no library is committed to it, which can happen even after a discard.
- A library's commitment is the length of the titles that it's committed to. All sets of a title are
  taken to be complete, and of one length.
- An answer to several titles is saved for all or for none. It skips those discarded or missing.
- An answer, a report, a discard or a reply to a request is refused if the title's name, ISSN or
  length, the year, or the library's answer has changed since it was shown. So is a discard if the
  title's keepers, minimum or notes have, and a title's removal if it has any new answer, note or edit.

Titles and libraries:

- No two titles share a name or an ISSN, and no two libraries a name, ignoring case, spacing and
  invisible marks. If an earlier release listed two that read alike, an edit has to rename one.
- 0000-0000 means no ISSN, in a sheet or the form. If an earlier release saved it, an edit drops it.
- A minimum can be raised above what's promised.
- An import skips titles that are already listed. The page takes a UTF-8 file of up to 1 MB.
- An import compares headings as names are compared, and refuses two that read alike. If none is ISSN
  but some contain "ISSN", it adds nothing and names them. Other columns are ignored.
- Removing a title removes its answers, requests, notes and history. A library can be removed only if
  it has no answers and no people. Its notes and undone answers stay in the history, as those of
  "A former library".
- Old history shows a library's present name, but a discard's keepers keep the names that they had.

Requests and letters:

- A library is only suggested if its latest answer says that it has the set. One that's already bound
  comes first, and then the lightest, counting its open requests and the other suggestions. One that
  has never answered about the title can be asked by hand.
- A request isn't a promise. It lapses while the title is covered, the library lacks it or has left,
  or its set is missing, and at the year's end. A library that declines isn't asked again that year,
  but may still promise.
- Withdrawing a promise that granted a request is declining it. A renaming opens a granted request
  again, and any answer but Keep then declines it.
- If an undo puts a title back, a request that the load granted is open again, and one that the load
  declined is as it was before. The undo itself declines nothing.
- Librarians are emailed when a year opens, a request is made or the coordinator reminds them. Each
  letter waits ten minutes, and stands for all of its kind in that time. Nobody who is disabled gets
  one, and a reminder is refused if it would reach nobody. A request's letter only goes if the
  library then has an open request.

Missing sets:

- A librarian can report a set that their library has promised, in any year and even while it's bound.
  They give a reason, which everyone in the consortium can read in the history.
- The report lasts across years. Meanwhile the title needs and takes no answer from that library,
  which isn't suggested or asked for it. Only "Found it" ends the report, and it's a promise for this
  year. So a set that was never held reads "missing" for good.
- Every coordinator is emailed. One letter stands for a library's reports of ten minutes, and names
  the sets that it's then missing.

Libraries that leave:

- The coordinator is first told how many covered titles would fall short, and is asked again if that
  number has changed. The list of libraries shows who marked it, and when.
- It gets no letters, even those that were already waiting. It isn't suggested or asked, and isn't
  counted as silent or in "Libraries finished". Its overview says that it has left.
- Screens and the downloads say "left" for each of its sets, even a missing one, unless it's discarded.
- Undoing the mark brings back its answers, reports and requests, as they would be had it stayed.

Renamed titles:

- Any change to a name or an ISSN is a renaming, unless it's only of case, spacing or invisible marks.
  So is adding or dropping an ISSN. The form warns of it.
- This year's answers then count as an earlier year's, even if the name is changed back. Their
  libraries are emailed and have to answer again, unless they've left or their set is missing.
- A confirmed discard shows the name and ISSN that it was confirmed under, on every screen and in the
  downloads. The old name may be listed afresh, as a new title that binds nobody.

Answering from a spreadsheet:

- The worksheet has each title's name, ISSN, length, this year's answer or else any earlier one, and
  whether the set is bound, missing or discarded. Loading it unchanged changes nothing.
- A sheet is UTF-8 CSV of up to 4 MB, with a Title or an ISSN column and perhaps an Answer column.
  Others are ignored. It's refused if it has one of those three twice, or a line with the wrong number
  of cells. In a sheet of one column, the whole line is the cell.
- An answer is Keep, Wish to discard or Don't hold, in any case and with either apostrophe, and replaces
  this year's. A blank is no answer, so it disagrees with no other line.
- With no Answer column, the librarian has to pick an answer, which only fills unanswered titles.
- A line matches the title that has one of its ISSNs, which semicolons separate, or else its name. One
  that matches nothing is ignored, whatever its answer.
- A line is set aside if its ISSNs belong to two titles, if only its name matches though both have
  ISSNs, valid or not, or if its answer is unknown. So is one whose name fits two titles that an earlier
  release listed. Other lines count once if they agree about a title, and are all set aside if not.
- An answer that the buttons would refuse, for a bound, missing or discarded set, is set aside. So is a
  picked one, unless the title already has an answer this year.
- A box, unticked for each new file, answers Don't hold for each unanswered title that no line matches,
  even a blank or set-aside line. It passes over those last answered Keep or Wish to discard.
- A save is refused, and a new preview is shown, if the year or the user's library has changed, if a
  title to be answered has another name, ISSN, length or answer from this library, or if any title
  would be treated differently. A title is given an answer, set aside for a reason, passed over or left
  alone.

Undoing the last load:

- Our answers shows who saved the library's last load, when, and how many titles it answered. Any of
  its librarians may undo it, and is asked first.
- Only the latest load can be undone, once, and until the next year opens. An undo uses it up even if no
  title goes back, and the load before doesn't become available. A save that answers nothing isn't a
  load.
- An undo is refused if a colleague has saved another load or undone this one since it was asked about.
- A title's history says who undid the load, and what the answer now is.
- The librarian is told how many titles went back, and which of those still listed didn't, and why. Of
  a promise that has to stay, they're told that it still counts, and to report the set missing if they
  don't hold it.
