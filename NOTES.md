# Notes

## Open questions

- **Does a promise outlive its year?** The brief says both that the questionnaire is yearly and that
  a discard keeps relying on promises. For now, only this year's promises clear a discard or free
  another library to withdraw. An older promise counts for neither, but still binds its library if
  someone has discarded that title. There's no date on which that ends.
- **What if a promised set is lost, as in a flood?** The brief allows no withdrawal below the
  minimum, so for now the library can't say "Don't hold" until another has promised in its place.
  It should tell the coordinator, who can raise the minimum to hold up further discards.
- **What if a library leaves the consortium?** For now, one that has ever answered stays listed. It
  can answer "Don't hold" wherever no discard relies on it.
- **Are all sets of a title alike?** For now each is taken to be complete, and of the one shelf
  length that the coordinator gives.

## Rules that must always hold

1. A discard is cleared only when enough other libraries have promised this year to keep the title.
   Enough is the title's minimum.
2. Silence is never a promise. Only a library's own librarians answer for it, and an answer counts
   only for the year in which it was given.
3. Once someone has discarded a title, no library takes back its promise unless enough others have
   promised this year, even when two act at the same moment. Answering "Don't hold" is taking it
   back too.
4. A title always has at least as many standing promises as any of its discards relied on, and its
   minimum is never lowered below that.
5. A confirmed discard is final. That library never again counts as keeping the title, and the title
   can't be removed from the list.
6. A title's history is never rewritten.

Who may see and do what:

- **A visitor** can sign in or create an account, and sees nothing else.
- **A newcomer** sees nothing of the consortium until a coordinator places them at a library.
- **A librarian** sees the titles, every library's answers and commitments, and each title's
  history. They answer, discard, decline requests and write notes for their own library alone.
- **A coordinator** sees all that too. Only coordinators list titles and libraries, set minimums,
  open a year, manage people, see whom to ask, and ask. A coordinator answers for a library only if
  they've been placed at it.
- A library's notes, the requests made of it and its reasons for declining are seen only by that
  library and the coordinators.
