# Notes

## Open questions

The first four can each lose the last copy with no rule broken, so settle them before a release.

- **May a library take back a mistaken promise?** Once a title has a discard, a new promise can be
  locked as soon as it's made, though no discard relied on it. Say Alder is bound from 2027, and in
  2028 Cedar presses Keep for a set that it lacks. Cedar can't undo that, and Alder may now discard.
  Instead, a promise could stay free until a discard or a withdrawal has relied on it.
- **What if a promised set is lost, as in a flood?** The brief allows no withdrawal below the
  minimum, so for now the library can't say "Don't hold" until another has promised in its place.
  Its promise goes on clearing other discards. It can leave a note, and the coordinator, who isn't
  told, can raise the minimum. Instead, it could report the loss, and stop counting.
- **What if a library leaves the consortium?** For now, one that has ever answered stays listed. It
  can answer "Don't hold" wherever no discard relies on it. If it just goes, its promises still clear
  discards that year, and it's still suggested, often first since it keeps so little. Instead, the
  coordinator could mark it as gone.
- **May a title's name or ISSN change once it has promises?** For now a coordinator may change them,
  and the length, since forbidding it would make a slip permanent. The promises stand and nobody is
  mailed, though the history shows each value before and after. So a promise of Mind can clear a
  discard of Nature, and Mind can be listed afresh with nobody bound. Instead, the keepers could have
  to promise again before the next discard.
- **Does a promise outlive its year?** The brief says both that the questionnaire is yearly and that
  a discard keeps relying on promises. For now, only this year's promises clear a discard or free
  another library to withdraw. An older promise counts for neither, but still binds its library if
  someone has discarded that title, even in a later year and on others' promises. There's no date on
  which that ends. Instead, only the promises that were relied on could bind.
- **Are all sets of a title alike?** For now each is taken to be complete, and of the one shelf
  length that the coordinator gives.
- **Should a library's new name show in old history?** For now it does, and the renaming isn't
  recorded, but a discard's keepers keep their old names. So one history can say that Oak promised,
  and that a discard relied on Alder. Instead, each entry could keep the name of its day.
- **Is a request over once it's granted?** For now it comes back if the library withdraws that
  promise. The coordinator then sees "Asked, and hasn't replied", and nobody is suggested in its
  place until it declines or they stop asking. Instead, a withdrawal could count as declining.

## Rules that must always hold

1. A discard is cleared only when enough other libraries have promised this year to keep the title.
   Enough is the title's minimum. Its own library has to have wished, this year, to discard it.
2. Silence is never a promise. Only a library's own librarians answer for it, and an answer counts
   only for the year in which it was given.
3. Once someone has discarded a title, no library takes back its promise unless enough others have
   promised this year, even when two act at the same moment. Answering "Don't hold" is taking it
   back too.
4. A title always has at least as many standing promises as any of its discards relied on, and its
   minimum is never lowered below that.
5. A confirmed discard is final. That library never again counts as keeping the title, and the title
   can't be removed from the list.
6. A title's history is never rewritten. It has a true entry for each answer, each discard, and each
   change to the title's name, ISSN, length or minimum.

Who may see and do what:

- **A visitor** can sign in or create an account, and sees nothing else.
- **A newcomer** sees nothing of the consortium until a coordinator places them at a library.
- **A librarian** sees the titles, every library's answers and commitments, and each title's
  history and notes. They answer, discard, decline and write notes for their own library alone.
- **A coordinator** sees all that too. Only coordinators list titles and libraries, set minimums,
  open a year, manage people, see whom to ask, and ask. A coordinator answers for a library only if
  they're placed at it. They may place themselves, and the history names them.
- The requests made of a library, and its reasons for declining, are seen only by that library and
  the coordinators. Only coordinators see people's email addresses.

## Other rules

- "This year" is the open questionnaire, which stays open until the coordinator opens the next. That
  can be for this calendar year or the one after.
- The due date is a request, so late answers and discards still count. It can't be set before today,
  in UTC.
- Until someone has discarded a title, any promise of it can be withdrawn.
- An answer, a discard or a reply to a request is refused if the title's name, ISSN or length, the
  year, or the library's answer has changed since it was shown. So is a discard if the title's
  keepers, minimum or notes have, and a title's removal if it has any new answer, note or edit.
- A title has "no keeper" if nobody has promised this year and nobody is bound by an earlier promise.
- A minimum can be raised above what's promised, and lowered again as far as its discards allow.
- A library's commitment is the length of this year's promises, and of earlier ones that still bind.
- A library is only suggested if its latest answer says that it has the set. One that's already bound
  comes first, and then the lightest, counting its open requests and the other suggestions. One that
  has never answered about the title can be asked by hand.
- A request isn't a promise. It lapses while the title is covered or the library lacks it, and at the
  year's end. A library that declines isn't asked again that year, but may still promise.
- Librarians are emailed when a year opens, a request is made or the coordinator reminds them. Each
  letter waits ten minutes, and stands for all of its kind in that time. Nobody who is disabled gets
  one, and a reminder is refused if it would reach nobody.
- An answer to several titles is saved for all or for none. It skips those already discarded.
- No two titles share a name or an ISSN, and no two libraries a name, ignoring case, spacing and
  invisible marks. If an earlier release listed two that read alike, an edit has to rename one.
- An import skips titles that are already listed, and adds nothing if any line is wrong. The page
  takes a UTF-8 file of up to 1 MB.
- Removing a title removes its answers, requests, notes and history. A library can be removed only if
  it has no answers and no people. Its notes stay, as those of "A former library".
