# Who Keeps the Last Copy

A yearly questionnaire for a consortium of libraries. The coordinator lists the shared journals, and how many copies of each to preserve. Each library says whether it will keep its set, wishes to discard it or doesn't hold it, on the screen or by loading a spreadsheet, and can undo its last load. The app shows the titles that everyone is leaving to someone else, suggests whom to ask to keep them, and clears a discard only when enough others have promised. A promise stops counting if its set is reported missing, its library leaves or the title is renamed. NOTES.md has the rules in full, and the open questions.

## Starting it

    ADMIN_EMAIL=you@example.com ADMIN_PASSWORD=a-long-password stet run --watch

That needs Node 22.15 or later. Open http://127.0.0.1:8081 and sign in as that coordinator. The first screen leads you through listing libraries and titles, inviting librarians and opening the year. Mail is printed in the terminal. To try it alone, place yourself at one library after another, under People.

An import of titles reads the columns headed Title, Meters, Copies and, if there is one, ISSN. It reads ISSNs only from the column headed ISSN, and not from one such as "Print ISSN" or "eISSN". Under Our answers, "Select all" can answer up to 20,000 titles at once, however long their names.

## What's proved, and what's tested

Here a promise *counts* if it was made in the open year, since the title was last renamed, by a library that hasn't left and whose set isn't missing. A discard *relies on* a number of promises, which is the title's minimum at the time, and not on particular libraries. Once a title has a discard, a library whose latest answer is Keep, from any year, is *bound* while too few others' promises count, unless it has left or its set is missing.

**Proved for every change that the server can save,** and checked again as each is saved (src/state.stet):

- A discard is saved only if its library has wished to discard in the open year and since any renaming, and at least the title's minimum of other libraries' promises count.
- An answer or a report is saved only by someone who is placed at that library, and only while it hasn't left. An answer is only for the open year, unless an undo puts back an earlier one.
- Only a promised set is reported missing, and a report only ends in a promise for the open year, or with the title's removal.
- A renaming outdates all of this year's answers to that title, and changes no others. No other edit outdates any. Which names and ISSNs read alike is only tested.
- Once a title has a discard, no withdrawal leaves fewer than its minimum of promises that count. Only an undo may, and only if nobody has discarded the title in the open year, and its minimum of libraries are still bound to keep it. The store saves changes one at a time, so that covers two libraries acting together.
- A title's minimum never falls below what a discard relied on, and nor does its number of promises. That number includes promises that no longer count, such as those of missing sets and of libraries that have left.
- A discard is never undone, and its title is never removed. Nor is a library that has answers. A coordinator can still edit the title's name, ISSN and length.
- Each answer, undoing, report, finding, discard and edit of a title gets an entry in its history. The entry has the true person, library and time, and the answer that was saved, a discard's keepers, or the name, ISSN, length and minimum before and after. That it has a report's reason is only tested.
- No entry is changed, or removed while its title is listed. But the screen shows an entry under its library's present name, and renaming a library isn't recorded.
- Only a coordinator changes the titles, the minimums, the libraries, who is placed where, someone else's name, or the year, which never goes back. Only a coordinator marks a library as having left or undoes that, and a mark has the true person and time. Only a coordinator makes or cancels a request, and no library edits another's.

**Proved of what's accepted:**

- An answer or a discard from an up-to-date screen is refused only when the rules say so, and is otherwise saved. The server's limits on size come first, though, and it's only tested that they let 20,000 titles be answered at once. A discard is refused if its screen had the wrong keepers or minimum. What else makes a screen out of date, such as a new note, is only tested.
- A new minimum is refused as too low exactly when a discard relied on more. An accepted minimum is saved, and an edit that isn't a renaming changes no answer. The form's other refusals are only tested.
- A report from an up-to-date screen is accepted exactly when the library's latest answer is Keep, even while it's bound.
- No report, departure or renaming makes a discard ready. A library that was bound still is, or else is missing its set or has left, and so can't answer or discard.
- A library is only marked as having left on a warning with the true number of covered titles that would fall short. Marking it, or undoing that, changes no answer.
- No import of titles succeeds if two of its lines have one name and different ISSNs. Reading those lines, which names and ISSNs read alike, and that other sheets are accepted are only tested.

**Proved of a spreadsheet of answers** (src/loads.stet):

- A save gives every answer in its preview, and changes no other title. It only goes through if the year, the library, and each of those titles' name, ISSN, length and present answer are still as the preview had them.
- The buttons would have accepted each of those answers. A save confirms no discard, makes or ends no report, and touches no other library's answers.
- A promise is only made or taken back by a line that was matched to its title and has that answer, or in a sheet with no Answer column, by the picked answer. A title that no line was matched to can only get Don't hold, and only if the library has never answered or last said so.
- Reading the file, matching its lines to titles and setting aside doubtful ones are only tested. So are the worksheet, the box that answers Don't hold for the rest, and the preview's lists and figures. It's also only tested that the preview leaves out no good answer, that a picked answer replaces none of this year's, and that an up-to-date preview can be saved.

**Proved of undoing a load** (src/undo.stet and src/changes.stet):

- A save that answers anything is remembered as its library's last load, with the true person, time and year, and with what each of its answers replaced.
- An undo is offered exactly when it would be accepted: to someone placed at that library, while it hasn't left, and while the load's year is open. It only undoes the latest load, and leaves none to undo.
- It touches only that library's answers to titles that the load answered. Each one that goes back has just what it had before, with that answer's year.
- A listed title goes back exactly when it still has the load's answer, its history has no later answer, discard or report from that library, and the library can be let off. A bound library is let off exactly when nobody has discarded the title in the open year, and its minimum of libraries would still be keeping it. Those that are bound or whose promises count are keeping it.
- Telling what came after a load is only tested. That's what protects an answer that was changed and changed back, and what refuses an undo if a colleague saves another load while the librarian is being asked.
- The offer's name, time and count, the report afterward and the effect on requests are only tested too.

**Proved of what the screens are sent:**

- A discard is "Ready" exactly when confirming it would be accepted, and "Discarded" only once it's confirmed. Its keepers are the libraries whose promises count.
- A confirmed discard is marked "Hold on to it" exactly when fewer libraries are keeping the title than it relied on. Those that are bound or whose promises count are keeping it. It's only tested that Our discards lists every confirmed discard, and under the name and ISSN that it had then.
- The questionnaire and a title's screen lock a promise exactly when withdrawing it would be refused for a discard's sake. They're also right about which libraries are bound by an earlier promise, have left or are missing their sets.
- Every title is in the list of titles, and in the overview's counts. It's covered exactly when the promises that count reach its minimum, and has no keeper exactly when none counts and nobody is bound. The titles that the overview names have no keeper, but how it picks them is only tested.
- A library's commitment, under Libraries and Whom to ask, is the length of its promises that count and of earlier ones that still bind.
- A suggested library hasn't left, and last said that it has the set. It has no promise of it that counts, and this year hasn't been asked or declined. None is suggested twice for a title. A title gets as many suggestions as its promises and open requests leave it lacking, or else all such libraries.
- Libraries that are already bound to keep the title are suggested first, in an order that's only tested. Any other isn't suggested ahead of a library that would still keep less shelf after agreeing to every request and suggestion.
- Nothing that a librarian can look up reveals what another library was asked, or why it declined (src/privacy.stet). That saving a change doesn't give it away is only tested.

**Proved of Whom to ask, before it's searched, sorted and split into pages:**

- Each title that falls short has a row of advice, and a library's load "if it agrees to all" adds up its requests and suggestions in all those rows.
- The planner takes the titles in turn, and gives each to the holders that are then lightest. The order of the turns is only tested, and the result isn't claimed to be the most even one.

The proofs are about promises, and not shelves. A promise of a lost set counts until someone reports it, and those of a library that has gone count until a coordinator marks it.

The proofs take Stet's sign-in and store on trust, including that a refused change leaves nothing behind. They don't rule out a panic, which ends that request and saves nothing. Nor do they vouch for the entries that an earlier release saved, which have no ISSN or length.

Everything else is only tested. That includes how the page draws what it's sent, the other figures, what each kind of person may read, that a withdrawal declines a request, mail, the rest of importing titles, dropping files, downloads, lost replies and crashes. src/model.tests compares the server with a plain model through two years of random steps, sheets and undos. The Python scripts in test/ and slow/ run the built server at large sizes, though with only one caller. The gate leaves out slow/every_screen_works_at_full_size.py, which says how to run it.

    stet prove --thorough
    stet test --thorough --scripts

## Reading the code

src/ is the server. Start with holdings.stet, which decides, and safeguards.stet, which states the same rules separately for state.stet to enforce. access.stet says who may see what. shortfalls.stet and suggestions.stet choose whom to ask, and advice.stet says what their choice has to meet. A spreadsheet of answers is read by answer_sheets.stet, matched by matching.stet, and previewed and saved by loads.stet. undo.stet takes a load back. site/src/ is the page, with a file for each screen. After changing a saved type, run `stet accept`.

The page uses Stet's look, data tables, dialogs, menus, tabs, toasts, tooltips, icons and drop zone. It leaves out the combobox, since a consortium's libraries fit in a menu; shortcuts and panes, since each screen is one list; and relative times, since a history is read years later. It leaves out the upload queue too, since a sheet is read in the page and sent as text.

## Putting it online
Stet's pages are experimental, and `stet doc KNOWN.pages` lists their known bugs.

For a hosting service, run `stet release --verify --target x86_64-linux-gnu` and then `stet deploy docker`, which adds a Dockerfile and out/backup. Ship everything in out/, and give it these settings. `stet doc DEPLOY BACKUPS` has the rest.
- HOST=0.0.0.0 serves other machines, and PORT is 8080 by default. HOSTS lists the names that people call it by, separated by commas, such as notes.example.com or a router's nas.lan or nas.fritz.box. The server refuses any other, apart from an address or a local name such as localhost.
- STET_BEHIND_PROXY=https says that a proxy in front of it handles TLS. With no proxy, as on a local network, set it to `none`. Passwords and cookies then travel unencrypted.
- DATA is the folder that it saves in, which has to be on a disk that lasts. After the first start, set DATA_THERE=1, so that it won't start empty if that disk is missing. Back it up with `out/backup --from FOLDER --to NEW_FOLDER`, and never with cp.
- This release opens the last one's data, but going back takes a backup.
- It has been tried with up to 20,000 titles and 50 libraries, all answering, where one caller takes it to 1 GB of memory. Give it 4 GB at that size. Well beyond it, screens outgrow the `memory` in src/routes.stet and are refused.
- Answering a selection or saving a spreadsheet sends back each title that it answers. For 20,000 titles that's some 10 MB, or 40 MB with the longest names. The server takes up to 64 MB for those, so raise any proxy's limit to match.
- Stet doesn't send a reply of over 1 MB twice. So if an undo leaves thousands of titles alone and its reply is lost, it's done, but they aren't listed.
- ADMIN_EMAIL and ADMIN_PASSWORD add a coordinator. Use an address that's yours, since its mail can reset the password. If no coordinator can sign in, a new address adds another. Coordinators can demote or disable each other.
- SMTP is the mail relay's HOST:PORT, and SMTP_LOGIN is user:password@HOST if it needs a login. MAIL_FROM is the sender's address, and SITE_URL is where a mail's links lead.
