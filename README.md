# Who Keeps the Last Copy

A yearly questionnaire for a consortium of libraries. The coordinator lists the shared journals, and how many copies of each to preserve. Each library says whether it will keep its set, wishes to discard it or doesn't hold it. The app shows the titles that everyone is leaving to someone else, suggests whom to ask to keep them, and clears a discard only when enough others have promised. NOTES.md has the rules in full, and the open questions.

## Starting it

    ADMIN_EMAIL=you@example.com ADMIN_PASSWORD=a-long-password stet run --watch

That needs Node 22.15 or later. Open http://127.0.0.1:8081 and sign in as that coordinator. The first screen leads you through listing libraries and titles, inviting librarians and opening the year. Mail is printed in the terminal. To try it alone, place yourself at one library after another, under People.

## What's proved, and what's tested

Proved for every change that the server can save, and checked again as each is saved (src/state.stet):

- A discard is saved only if at least the title's minimum of other libraries have promised in the open year.
- An answer is saved only by someone who is placed at that library, and only for the open year.
- Once a title has a discard, no withdrawal leaves fewer than its minimum of this year's promises. The store saves changes one at a time, so that covers two libraries acting together.
- Neither a title's standing promises nor its minimum falls below what a discard relied on.
- A discard is never undone, and its title is never removed. A coordinator can still edit the title's name, which its history shows.
- Only a coordinator changes the titles, the minimums, the libraries, who is placed where, or the year, which never goes back.

Proved of one function each:

- The functions that decide an answer or a discard refuse exactly when the rules say so. That an accepted one is then saved is only tested.
- A title is counted as covered exactly when this year's promises reach its minimum.
- When libraries are picked by load, none is picked while a lighter one is passed over. Finding the candidates, adding up their loads and first suggesting those that are already bound are only tested.
- A saved request is only opened for a coordinator or the library that it's filed under. That nothing else gives it away is only tested.

Checked on every change, but not proved: a title's history is added to at each change, signed by whoever made it, and never rewritten.

Everything else is only tested. That includes every screen and its figures, what each kind of person may read, mail, spreadsheets, out-of-date screens, lost replies and crashes. test/large_consortium.py, which needs Python, runs the built server with 5,000 titles and 30 libraries, though with only one caller.

    stet prove --thorough
    stet test --thorough --scripts

## Reading the code

src/ is the server. Start with holdings.stet, which decides, and safeguards.stet, which states the same rules separately for state.stet to enforce. access.stet says who may see what, and suggestions.stet chooses whom to ask. site/src/ is the page, with a file for each screen. After changing a saved type, run `stet accept`.

The page uses Stet's look, data tables, dialogs, menus, tabs, toasts, tooltips, icons and drop zone. It leaves out the combobox, since a consortium's libraries fit in a menu; shortcuts and panes, since each screen is one list; and relative times, since a history is read years later.

## Putting it online
Stet's pages are experimental, and `stet doc KNOWN.pages` lists their known bugs.

For a hosting service, run `stet release --verify --target x86_64-linux-gnu` and then `stet deploy docker`, which adds a Dockerfile and out/backup. Ship everything in out/, and give it these settings. `stet doc DEPLOY BACKUPS` has the rest.
- HOST=0.0.0.0 serves other machines, and PORT is 8080 by default. HOSTS lists the names that people call it by, separated by commas, such as notes.example.com or a router's nas.lan or nas.fritz.box. The server refuses any other, apart from an address or a local name such as localhost.
- STET_BEHIND_PROXY=https says that a proxy in front of it handles TLS. With no proxy, as on a local network, set it to `none`. Passwords and cookies then travel unencrypted.
- DATA is the folder that it saves in, which has to be on a disk that lasts. After the first start, set DATA_THERE=1, so that it won't start empty if that disk is missing. Back it up with `out/backup --from FOLDER --to NEW_FOLDER`, and never with cp.
- ADMIN_EMAIL and ADMIN_PASSWORD add a coordinator. Use an address that's yours, since its mail can reset the password. If no coordinator can sign in, a new address adds another. Coordinators can demote or disable each other.
- SMTP is the mail relay's HOST:PORT, and SMTP_LOGIN is user:password@HOST if it needs a login. MAIL_FROM is the sender's address, and SITE_URL is where a mail's links lead.
