# Who Keeps the Last Copy

This is a web app for a consortium of libraries that share printed journals. Each library would like to free some shelves, and may assume that another is keeping a set. The app asks them all once a year, shows the titles that nobody is keeping, and only lets a set go once enough other libraries have promised to keep theirs.

## Try it

You need Stet, and Node 22.15 or later. In this folder, write a small list of titles and start the server:

    mkdir -p tmp
    printf '%s\n' Title,ISSN,Meters,Copies Mind,0026-4423,2,1 Nature,0028-0836,38.5,2 Isis,,3,1 > tmp/titles.csv
    ADMIN_EMAIL=you@example.com ADMIN_PASSWORD=a-long-password stet run --watch

Meters is the shelf length of one set, and Copies is the title's *minimum*, which is how many sets have to be preserved.

Open http://127.0.0.1:8081, and sign in with that address and password. You are the coordinator. In these steps you also play two libraries, by placing yourself at one and then at the other.

1. Under **Titles**, press **Import** and choose tmp/titles.csv. It says "Added 3 titles." Press **Close**.
2. Under **Libraries**, type Alder and press **Add library**. Add Birch in the same way.
3. Under **Overview**, press **Open the questionnaire**, choose a due date that hasn't passed, and press **Open it**.
4. Under **People**, open the **…** menu in your row, and choose **Place at** and then **Alder**.
5. Under **Our answers**, press **Keep** for Mind. Alder has now promised it.
6. Under **People**, place yourself at **Birch**.
7. Under **Our answers**, press **Wish to discard** for both Mind and Nature.
8. Open **Our discards**. Nature is under Waiting, since nobody has promised it. Mind is under Ready, and says "Kept by Alder".
9. Press **Confirm discard**, and then **Discard our set**. It says "Mind can leave the shelf."

Alder now has to keep Mind until another library promises it. The server saves all this in the folder data/, so stop it and delete that folder to start afresh.

## A year in a real consortium

The coordinator lists the libraries and the titles, invites a librarian for each library under People, and opens the year. On your own machine, invitations and other mail are printed in the terminal.

Each librarian answers Keep, Wish to discard or Don't hold for every title. They can answer one at a time, select up to 20,000 at once, or load a spreadsheet and check its preview. A library can undo its last load.

The overview names the titles that some libraries wish to discard and none is keeping. Whom to ask suggests a library for each title that falls short, favoring those with the least shelf committed. The coordinator asks, and the library promises or declines. A librarian confirms each discard once it's ready, and that can't be undone.

Silence is never a promise, and promises have to be renewed each year. A promise also stops *counting* if its set is reported missing, its library leaves or the title is renamed. Once a title has a discard, a library that promised it is *bound*, and can't withdraw, until enough others' promises count. NOTES.md has the rules in full.

## Limits to know

- The app knows about promises, and not shelves. A promise of a lost set counts until someone reports it, and those of a library that has gone count until a coordinator marks it as having left.
- If a discarded title loses the libraries that were keeping it, the library that discarded it is told "Hold on to it". That shows only on Our discards, so look there before a set leaves the shelf.
- An import and a load both read ISSNs only from a column that's headed just ISSN. If they're only under a heading such as "Print ISSN", an import is refused, but a load ignores them and matches by name. A load also matches a title that's listed with no ISSN by name alone, so it can answer for another journal of the same name.
- A load takes a file of up to 4 MB, and a worksheet of very long names can be larger than that. Delete the columns that you don't need, or answer on the screen.
- A mistaken Keep can't always be undone, since others may already have acted on it. The librarian then has to report the set missing, on the title's screen.
- An answer from an earlier year doesn't show that its title has been renamed since. Read the title's history before renewing a promise that you don't recognize.
- The warning before a library is marked as having left counts only covered titles, which are those that have their minimum of promises. Early in a year few are covered, so it can say that none would fall short even though that library is the last one bound to keep a title.
- A letter that's refused for a full mailbox isn't sent again. Only the server's log says so.
- If an undo leaves thousands of titles alone and its reply is lost, the undo is done, but those titles aren't listed.

## What's proved

Stet's prover has checked the statements in this section for every input. They rest on Stet's sign-in and store, which are taken on trust. They don't rule out a panic, which ends that request and saves nothing, and they don't vouch for what an earlier release saved.

These hold for every change that the server can save, and are checked again as each one is saved:

- A discard is saved only if its library has wished for it this year and at least the title's minimum of other libraries' promises count. It's never undone, and its title is never removed.
- Once a title has a discard, no withdrawal leaves fewer than its minimum of promises that count. Changes are saved one at a time, so this covers two libraries that act together. The one exception is undoing a load, and only if nobody has discarded the title this year and its minimum of libraries are still bound to keep it.
- A title's minimum is never lowered below what a discard relied on.
- Only someone who is placed at a library answers, discards or reports for it, and only while it hasn't left. Only a coordinator lists or edits titles and libraries, places people, opens a year or makes a request.
- A renaming sets aside all of this year's answers to that title, so that they no longer count.
- Every answer, undo, report, discard and edit of a title enters its history with the true person and time, and no entry is changed or removed while its title is listed.

These hold for particular calls and screens:

- An answer, a report or a discard from an up-to-date screen is accepted exactly when the rules allow it, provided that the call isn't over the server's limit on size.
- No report, departure or renaming makes a discard ready.
- Saving a spreadsheet gives exactly the answers in its preview. Each is one that the buttons would have accepted, so it never confirms a discard or ends a report.
- An undo touches only its own library's answers to titles that the load answered, and each one that goes back has just the answer that it had before.
- No import succeeds if two of its lines have one name and different ISSNs.
- The server marks a discard as ready exactly when it would accept it. What it sends the screens is also right about whether a title has its minimum of promises, whether a library is bound, how much shelf a library has committed, and whether to hold on to a discarded set.
- A suggested library last said that it has the set, hasn't left, and hasn't been asked or declined this year. Unless it's already bound to keep the title, it isn't suggested ahead of another holder that would still keep less shelf than it does now, even after agreeing to every request and suggestion. The result isn't claimed to be the most even one.
- Nothing that a librarian can look up reveals what another library was asked, or why it declined.

The `claim` lines in src/ have the exact wording, and say more.

## What's only tested

Everything else is only tested. That includes some work that the proofs depend on: reading a spreadsheet, matching its lines to titles, deciding which names and ISSNs read alike, and telling whether an answer came after a load. It also includes how the page draws what it's sent, that Our discards lists every confirmed discard, what each kind of person may read, and that saving a change doesn't give away another library's request. Mail, downloads, lost replies, crashes and the effect of answers and undos on a request are only tested too.

Most tests run the real page and server on a simulated network and disk, and one follows the example above. Another compares the server with a plain model through two years of random steps. The Python scripts in test/ run the built server at large sizes, with one caller. To run the proofs and the tests, which take some minutes each:

    stet prove --thorough
    stet test --thorough --scripts

That leaves out slow/every_screen_works_at_full_size.py, which says how to run it.

## Reading the code

The server is in src/, the page is in site/src/, and what both use is in share/. AGENTS.md says how to work on them.

- Start with holdings.stet, which defines the words for promises and decides what a library may do. safeguards.stet and changes.stet state the same rules separately, and state.stet enforces them. access.stet says who may see what.
- shortfalls.stet and suggestions.stet choose whom to ask, and advice.stet says what their choice has to meet. request_stages.stet says what becomes of a request.
- A library's sheet of answers is read by answer_sheets.stet, matched by matching.stet, saved by loads.stet and taken back by undo.stet.
- A coordinator's sheet of titles is read by title_sheets.stet and listed by title_import.stet.

The page has a file for each screen. It uses Stet's look, data tables, dialogs, menus, tabs, toasts, tooltips, icons and drop zone. It leaves out the combobox, since a consortium's libraries fit in a menu. It leaves out shortcuts and panes, since each screen is one list, and relative times, since a history is read years later. It leaves out the upload queue too, since a sheet is read in the page and sent as text.

## Putting it online

Stet's pages are experimental, and `stet doc KNOWN.pages` lists their known bugs.

For a hosting service, run `stet release --verify --target x86_64-linux-gnu` and then `stet deploy docker`, which adds a Dockerfile and out/backup. Ship everything in out/, and give it these settings. `stet doc DEPLOY BACKUPS` has the rest.
- HOST=0.0.0.0 serves other machines, and PORT is 8080 by default. HOSTS lists the names that people call it by, separated by commas, such as notes.example.com or a router's nas.lan or nas.fritz.box. The server refuses any other, apart from an address or a local name such as localhost.
- STET_BEHIND_PROXY=https says that a proxy in front of it handles TLS. With no proxy, as on a local network, set it to `none`. Passwords and cookies then travel unencrypted.
- DATA is the folder that it saves in, which has to be on a disk that lasts. After the first start, set DATA_THERE=1, so that it won't start empty if that disk is missing. Back it up with `out/backup --from FOLDER --to NEW_FOLDER`, and never with cp.
- This release opens the last one's data, but going back takes a backup.
- It has been tried with up to 20,000 titles and 50 libraries, all answering, where one caller takes it to 1 GB of memory. At that size 4 GB is only enough for a few callers, since 20 at once took it over 5 GB, and in one trial to 6.5 GB. An open tab is a caller whenever someone answers. Well beyond that size, screens outgrow the `memory` in src/routes.stet and are refused.
- Answering a selection or saving a spreadsheet sends back each title that it answers. For 20,000 titles that's some 10 MB, or 40 MB with the longest names. The server takes up to 64 MB for those, so raise any proxy's limit to match.
- ADMIN_EMAIL and ADMIN_PASSWORD add a coordinator. Use an address that's yours, since its mail can reset the password. If no coordinator can sign in, a new address adds another. Coordinators can demote or disable each other.
- SMTP is the mail relay's HOST:PORT, and SMTP_LOGIN is user:password@HOST if it needs a login. MAIL_FROM is the sender's address, and SITE_URL is where a mail's links lead.
