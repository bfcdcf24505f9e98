# Reviews

The four bugs below have since been fixed, and so has the first review's first gap. The other gaps are
still open.

## 2027-01-08, of 4f8c376

I found three bugs, and no way to break SPEC.md's rules on discards, silence and withdrawals.

I ran the built server, by calls and in Chromium. I tried 150 races (two withdrawals, an undo against
a discard, two undos), undoing after renamings, requests, departures and a restart, and killing the
server during a save of 20,000 answers. I also tried some 35 odd sheets, 4 MB sheets of quotes, ISSNs
or columns, strangers, screens that go out of date, mail across a restart, and 20,000 titles by 50
libraries with several callers.

### Bugs, worst first

1. **"Select all" can't answer a long questionnaire.**
   - Input: list 12,000 titles, named "The International Journal of Subject 0" and so on. Under Our
     answers, tick the heading's box, press "Select all 12,000", and then Don't hold in the bar.
   - Right: all 12,000 are answered. The screen offers it, and README.md gives 20,000 titles as a size
     that works, and said that an up-to-date answer "is refused only when the rules say so".
   - Seen: "the request is too large", with no hint of how many would fit, and nothing is saved. It's
     the same with 20,000 titles, and works with 8,000.

2. **An import loses every ISSN, without warning, if that heading ends in a no-break space.**
   - Input: import this. A heading that's pasted from a web page may well have that character.

         Title,ISSN<U+00A0>,Meters,Copies
         Nature,0028-0836,2,1

   - Right: Nature is listed with its ISSN, or the sheet is refused. The heading looks just like the one
     that the dialog asks for.
   - Seen: "Added 1 title.", and Nature has no ISSN. Adding one later is a renaming, which sets aside
     every library's answer.

3. **An import skips different journals of one name, if the first of that name has no ISSN.**
   - Input: import this.

         Title,ISSN,Meters,Copies
         Bulletin,,2,1
         Bulletin,0003-066X,3,2
         Bulletin,1476-4687,4,1

   - Right: nothing is imported, and line 4 is named. NOTES.md says that a line is wrong if its name
     "comes earlier in the sheet, with a different ISSN". Without line 2, such a sheet is refused.
   - Seen: "Added 1 title. Skipped 2 whose name or ISSN was already listed". At least one journal is on
     nobody's questionnaire. The same happens if the name was already listed with no ISSN.

### For the owner to decide

I saw each of these. README.md and NOTES.md allow them, but they could hurt someone. Minimums are 1.

1. **A mistaken Keep can survive an immediate undo, and then cost the last copy.** In 2027 Alder promises
   Mind and Birch discards it. In 2028, before Alder has answered, Cedar loads the wrong sheet, with Keep
   for Mind, which it doesn't hold. Cedar undoes that at once. Mind stays promised, since "a discard
   relies on your promise", though none has yet and Alder would be bound again. Alder can then discard
   the only set, and Mind reads "Covered". Cedar could report the set missing, but the undo doesn't
   suggest that. A renewal that's loaded by mistake also stays, and clears new discards. This is the
   open question in NOTES.md.
2. **After a renaming, a discarded journal can lose its keeper with no warning.** Alder promises Gazette
   and Birch discards it. The coordinator renames it Nature, and lists Gazette afresh. Cedar promises
   Nature, which frees Alder. Nobody has now promised Gazette, but Birch's discard is still listed as
   Gazette, with Cedar as its keeper, and isn't marked "Hold on to it".
3. **A sheet that contradicts itself can make a promise.** `Mind,Keep` and `Mind,Discard` save Keep, since
   "Discard" is an unknown answer, and so doesn't disagree. The preview only sets the second line aside.
4. **The titles that an undo left alone can go unreported.** With 12,000 left alone and the reply lost,
   the page says "That was saved, but the server's reply was lost", and the list can't be had again. Any
   mistaken promise in it still counts.
5. **An undo's report reads as if it were about the next load.** If a colleague saves one while the report
   is up, "Ash saved the last load…" appears just above "The load is undone", though Ash's isn't.
6. **Renaming a library changes how its past reads.** Once Alder is renamed Elm, the history says that Elm
   made Alder's promises, and nothing records the change.
7. **4 GB may be too little for several callers.** At 20,000 titles by 50 libraries, 20 overviews at once
   took the server to 3.9 GB, and 20 of Whom to ask to 6.5 GB. All were answered within 7 seconds.

## 2027-01-08, of 8c0232b

I found one more bug, and no way to break SPEC.md's rules. The code is as the review above found it, so
its bugs and gaps are still open, and aren't repeated here.

I ran the built server, by calls and in Chromium, and looked where that review hadn't:

- **The page:** double clicks, a held Enter, rows that move under the pointer, dialogs left open during a
  change, German numbers, a phone, menus of 50 libraries, a shared computer and dropped files.
- **People:** repeated, disabled and withdrawn invitations, 40 races of two coordinators demoting each
  other, and replacing a lost coordinator.
- **Data:** that of two earlier releases, a file that's cut short, damaged or gone, and two servers on
  one folder. I couldn't try a backup, since this toolchain lacks what `stet deploy` needs.
- **Text and mail:** some 30 odd imports, titles that look like formulas through both downloads and back,
  and a relay that defers or refuses letters.
- **Size:** 20,000 titles by 50 libraries, with every title discarded, with 21 browsers open, and with
  every answer given six times, as in six years. No query that I timed took over 7 seconds.

### Bugs

1. **If several files are dropped on Import, all but the first are ignored without warning.**
   - Input: under Titles, press Import, and drop these two files on it together. The dialog invites that,
     since it answers a file of over 1 MB with "Split it in parts".

         part1.csv               part2.csv
         Title,Meters,Copies     Title,Meters,Copies
         Mind,2,1                Nature,9.5,1
         Isis,10,1

   - Right: all three titles are listed, or the coordinator is told that part2.csv wasn't read. A title
     that isn't listed is on nobody's questionnaire, and is never shown as falling short.
   - Seen: a green "Added 2 titles.", which names no file, and Nature isn't listed. With two parts of
     9,000 titles each, it says "Added 9,000 titles." Load a spreadsheet also takes only the first file,
     though it does show that one's name.

### For the owner to decide

I saw each of these. README.md and NOTES.md allow them, but they could hurt someone. Minimums are 1.

1. **A catalog's export can promise a different journal of the same name, unseen.** Bulletin is listed
   with no ISSN. Alder holds two other journals of that name, loads `Bulletin,0003-066X` and
   `Bulletin,1476-4687` under `Title,ISSN`, and picks Keep. Nothing is set aside, though the two ISSNs
   can't both be that title's. The preview counts new promises, but doesn't name them. Birch can then
   discard the only set, after which Alder is bound and the undo leaves the promise.
2. **A new year hides a renaming, and invites a promise of the wrong journal.** In 2027 Alder promises
   Gazette, which the coordinator renames Nature. Alder's row warns "Before it was renamed" only until
   2028 opens. Then Nature reads "In 2027 you said: Keep", and the worksheet says the same, though Alder
   never said that of Nature. If it renews on that word, Birch can discard the only Nature. A title that's
   renamed in 2028, before Alder has answered, has no such warning at all, even if Alder is bound.
3. **"Hold on to it" is only on Our discards, and nothing leads there.** Alder promises Isis, Cedar
   discards it, and Alder reports its set missing. Cedar may still have the last copy, but only
   coordinators are emailed. Its overview has no warning, and Our answers, the title's screen and both
   downloads still say "Discarded" of its set, with no word about holding on.
4. **Losing the last keeper of a discarded title can be described as costing nothing.** In 2027 Alder
   promises Mind and Birch discards it. In 2028, before anyone has answered, the coordinator marks Alder as
   having left, and is told "No covered title would fall short". That's so, since no title is covered
   yet, but Mind goes from a bound keeper to none.
5. **A full mailbox loses the letter about a missing set.** The relay answered the coordinator's letter
   with "552 mailbox full", and it was given up after one try. Only the server's log says so. A later
   letter, about another library, arrived without it. A 451 is tried again, as it should be.
6. **Open tabs are enough to pass 4 GB.** This adds to the last review's seventh gap. At the largest size,
   20 overviews that were left open, while one librarian answered, took the server to 4.1 GB. With one
   caller, six rounds of answers took it to 1.6 GB, and its data folder to 3.4 GB, which README.md gives
   no size for.
