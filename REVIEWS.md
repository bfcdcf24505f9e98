# Reviews

## 2027-01-08, of 4f8c376

I found three bugs, and no way to break SPEC.md's rules on discards, silence and withdrawals.

I ran the built server, by calls and in Chromium. I tried 150 races (two withdrawals, an undo against
a discard, two undos), undoing after renamings, requests, departures and a restart, and killing the
server during a save of 20,000 answers. I also tried some 35 odd sheets, 4 MB sheets of quotes, ISSNs
or columns, strangers, screens that go out of date, mail across a restart, and 20,000 titles by 50
libraries with several callers.

### Bugs, worst first

1. **"Select all" can't answer a long questionnaire.**
   - Input: list 12,000 titles, named "The International Journal of Subject 0" and so on. Under Our
     answers, tick the heading's box, press "Select all 12,000", and then Don't hold in the bar.
   - Right: all 12,000 are answered. The screen offers it, and README.md gives 20,000 titles as a size
     that works, and said that an up-to-date answer "is refused only when the rules say so".
   - Seen: "the request is too large", with no hint of how many would fit, and nothing is saved. It's
     the same with 20,000 titles, and works with 8,000.

2. **An import loses every ISSN, without warning, if that heading ends in a no-break space.**
   - Input: import this. A heading that's pasted from a web page may well have that character.

         Title,ISSN<U+00A0>,Meters,Copies
         Nature,0028-0836,2,1

   - Right: Nature is listed with its ISSN, or the sheet is refused. The heading looks just like the one
     that the dialog asks for.
   - Seen: "Added 1 title.", and Nature has no ISSN. Adding one later is a renaming, which sets aside
     every library's answer.

3. **An import skips different journals of one name, if the first of that name has no ISSN.**
   - Input: import this.

         Title,ISSN,Meters,Copies
         Bulletin,,2,1
         Bulletin,0003-066X,3,2
         Bulletin,1476-4687,4,1

   - Right: nothing is imported, and line 4 is named. NOTES.md says that a line is wrong if its name
     "comes earlier in the sheet, with a different ISSN". Without line 2, such a sheet is refused.
   - Seen: "Added 1 title. Skipped 2 whose name or ISSN was already listed". At least one journal is on
     nobody's questionnaire. The same happens if the name was already listed with no ISSN.

### For the owner to decide

I saw each of these. README.md and NOTES.md allow them, but they could hurt someone. Minimums are 1.

1. **A mistaken Keep can survive an immediate undo, and then cost the last copy.** In 2027 Alder promises
   Mind and Birch discards it. In 2028, before Alder has answered, Cedar loads the wrong sheet, with Keep
   for Mind, which it doesn't hold. Cedar undoes that at once. Mind stays promised, since "a discard
   relies on your promise", though none has yet and Alder would be bound again. Alder can then discard
   the only set, and Mind reads "Covered". Cedar could report the set missing, but the undo doesn't
   suggest that. A renewal that's loaded by mistake also stays, and clears new discards. This is the
   open question in NOTES.md.
2. **After a renaming, a discarded journal can lose its keeper with no warning.** Alder promises Gazette
   and Birch discards it. The coordinator renames it Nature, and lists Gazette afresh. Cedar promises
   Nature, which frees Alder. Nobody has now promised Gazette, but Birch's discard is still listed as
   Gazette, with Cedar as its keeper, and isn't marked "Hold on to it".
3. **A sheet that contradicts itself can make a promise.** `Mind,Keep` and `Mind,Discard` save Keep, since
   "Discard" is an unknown answer, and so doesn't disagree. The preview only sets the second line aside.
4. **The titles that an undo left alone can go unreported.** With 12,000 left alone and the reply lost,
   the page says "That was saved, but the server's reply was lost", and the list can't be had again. Any
   mistaken promise in it still counts.
5. **An undo's report reads as if it were about the next load.** If a colleague saves one while the report
   is up, "Ash saved the last load…" appears just above "The load is undone", though Ash's isn't.
6. **Renaming a library changes how its past reads.** Once Alder is renamed Elm, the history says that Elm
   made Alder's promises, and nothing records the change.
7. **4 GB may be too little for several callers.** At 20,000 titles by 50 libraries, 20 overviews at once
   took the server to 3.9 GB, and 20 of Whom to ask to 6.5 GB. All were answered within 7 seconds.
