# Reviews

These are as they were written. Bugs 1 and 2 of the first review have since been put right, as have
bugs 1, 3 and 4 of the second, and the Folios that pointed away from a skipped first leaf. A book
that's listed twice is now caught if it's numbered. The other bugs are still open.

## 2027-01-09, at 99a9141

Four bugs were found, and each was seen on the page in Chromium.

**What was tried.** About 100 small lists, with one or two slips, covers and folio numbers. 12,000
generated books with random judgments, corrections and moves, which gave no panic, and 17,000 more
that were compared with the true book. Ten awkward lists of 800 to 1,200 scans, such as one that's
shuffled or scanned backwards, which took under 5 s each with up to three judgments. Vowel marks, a
CSV file with a byte order mark, keys pressed in dialogs, two tabs, full storage, and replacing work
and getting it back were all handled well.

**The lists below** are written as `scanned` in site/src/notation.tests reads them. Scans are named
001, 002 and so on. `3` is both scans of leaf 3, and `3a` is its front, which opens with "w3a". Each
page has the right catchword, but `3.` has none on its back. `*2` is Sheets. *Backs only* means that
no front has a catchword, and *numbered* that each front has its leaf's number for Folio.

### Bugs, worst first

**1. "Keep this copy instead" drops a real leaf, and leaves the repeat in the book twice.** Paste
this list, in which 011–012 is a second scan of 009–010.

    001|a|بسم الله||3
    002|b||قال
    003|a|قال
    004|b||ثم
    005|a|ثم دخل
    006|b||فلما
    007|a|فلما رأى
    008|b||قال
    009|a|قال الملك
    010|b||ثم
    011|a|قال الملك
    012|b||ثم
    013|a|ثم خرج
    014|b

The one case rightly proposes to set 011–012 aside. Press **Keep this copy instead**.

- Right: 009–010 is set aside. It's next to the copy and typed just like it, and README.md says
  that the nearest such scan is the one that counts.
- Seen: 003–004, the only scans of leaf 2, are set aside as a "Repeated leaf". The order and its
  download are 001 002 **011 012** 005 006 007 008 **009 010** 013 014, and the page says "Every break
  has been judged". The button's effect isn't shown beforehand. This happened in 44 of 3,600
  generated books that had common opening words and one repeated leaf, rightly proposed.

**2. Leaves that were scanned backwards are split, and old losses are proposed in a complete book.**
Use `1*3 5b 5a 4b 4a 3b 3a 2b 2a 6.`, backs only and numbered, as when the inner sheets lie upside
down, or part of a book is scanned from the wrong end. Agree to every case.

- Right: leaves 2 to 5 are turned and put in order, and nothing is lost or rescanned. Every page is
  there, and SPEC.md says that a leaf's two sides always move together.
- Seen: each front is moved with another leaf's back. The pages end as 1a 1b 2a 3a 2b 4a 3b 5a 4b 5b
  6a 6b. There are two "Lost leaf" cases ("What's absent had gone before the book was numbered"), and
  rescans of two sides that are in the list. Moving leaves by hand can't part the wrong pairs.
- Two leaves are enough to split them: `1*3 2 4b 4a 3b 3a 5 6.` ends with 3a 4a 3b 4b. With a
  catchword on every page, that list is put right. README.md calls the pairing a guess, but doesn't
  list this among its limits.

**3. After a misplaced leaf is moved, a gathering starts in the wrong place, and a repeat is missed.**
Use `1*2 2 4 5*2 6a 5b 6 7 8 3 9*2 10 11 12.`, backs only. Leaf 3 was scanned at the end of the
second gathering, in which an opening was also scanned twice. Agree to the move.

- Right: the next case sets 009–010 aside. The repeat is found if leaf 3 is scanned in its place,
  and the third gathering starts at 019, where Sheets is typed.
- Seen: "Too many leaves: in the gathering from 015 to 026. Gathering 3 has 5 leaves", proposing
  "Nothing missing". That gathering is sound. Agreeing leaves the repeated pages in the order.
- The wrong gathering is also blamed for a real extra leaf, in `1*2 2 4 5*2 6 7 8 9 3 10*2 11 12 13.`.
  And in `1*2 2 4 5*2 6 7 8 9 10 11 12 3 13*2 15 16.`, the last gathering's size "isn't known",
  though it's typed on 025.

**4. A skipped first leaf isn't asked for if its gathering has another gap.** Use
`2*5 3 4 6 7 8 9 10 11*1 12.`, numbered, in which leaves 1 and 5 were skipped. Agree to the one case.

- Right: a rescan of one leaf between 4 and 6, and a case for the leaf that the gathering still
  lacks. README.md says that a gathering gets a second case if it lacks more than a jump accounts for.
- Seen: both absent leaves are drawn between folios 4 and 6. The only entry asks for "Both sides of
  leaves 4 and 5 of gathering 1", though leaf 4 was scanned. Nothing mentions the start of the book.

### For the owner to decide

These follow from rules or gaps that README.md names, or may be meant. Each was tried, and could hurt.

- **An old loss stands after numbers disprove it.** Agree to the lost sheet in `1*2 4 5*2 6 7 8.`, and
  then type the folios 1 and 4. They jump, but no case or rescan appears.
- **A flyleaf turns the rescan of a skipped first leaf into an old loss.** Put a blank side a and side
  b before `2*2 3 4 5*2 6 7 8.`, numbered. The page says "no leaf was skipped". It says that too of a
  later gathering whose first leaf was skipped at an unchecked link, if the numbers only begin there.
- **A rescan's Folios can point away from the leaf.** In `2*2 3 5*2 6 7 8.`, numbered, the entry that
  stands for leaf 1 says "between 2 and 5".
- **A book that's listed twice can pass.** `1*2 2 3 4. 1*2 2 3 4.` gets "No breaks were found", even
  when it's numbered. It's caught if two opening words are typed. With one word and no catchwords,
  `1*2 2 2 4 5*2 6 7 8` passes too.
- **A skipped leaf and an extra one cancel out.** If the two copies in `1*2 2 2 4 5*2 6 7 8.` are typed
  differently, both breaks are called faulty catchwords, and leaf 3 isn't asked for.
- **Three or more leaves too many raise no case,** as in `1*2 2 3 4 5 6 7 8*2 9 10 11.`.
- **Replacing a scan can undo another leaf's move.** In `1*2 3 2 4` with no catchwords, move 003 after
  005 by hand. Remove 005, and type it in again. The move is gone, with no warning.
- **Rescans can land in the wrong place.** In `1*3 2 5 6. 4`, numbered, agree to both cases and insert
  leaf 3 from the rescan list. It comes after leaf 4, until one more move is agreed to. An opening
  that's rescanned at the end, as in `1*2 2 3a 4b 5*2 6 7 8. 3b 4a`, gets three rescan entries.
- **A second list keeps the first one's title.** Open one.csv and then two.csv in the same dialog. The
  manuscript is called "one".

## 2027-01-09, a second review, at 8632c6c

Six more bugs were found, and each was seen on the built page in Chromium. The code hasn't changed
since the review above. Its notation is used here too, and `3b` is the back of leaf 3.

**What was tried.** Mostly whole jobs, and the ways in which an operator recovers from a slip.

- 17,800 generated books with one or two slips were judged, had their rescans inserted where the
  entries said, and were compared with the true book. None gave a panic.
- In 900 numbered books with up to four leaves skipped, the leaves that each entry names were checked.
- About 40 lists were written by hand, with Sheets typed on a leaf that's then moved or set aside, or
  with an operator who goes back.
- These were handled well: printing 60 rescans and an order of 1,080 scans, a held Enter key, Ctrl+Z
  in a note, and lines with a stray tab, line break or direction mark. In lists of up to 1,200 scans,
  each judgment took under a second, even after 150 of them.

### Bugs, worst first

**1. A page is missing and another is in the order twice, and the advice is "Nothing missing".** Use
`1*2 2a 3b 3 4 5*2 6 7 8.`. The operator turned two leaves at once, noticed, and went back to 3a,
which wasn't far enough. So 2b has no scan, and 004 and 006 are both 3b, typed just alike.

- Right: a rescan of the back of 003, and a word about the repeat. The catchword on 003 opens no scan
  at all. README.md gives a scanning slip for a break between the two sides of a leaf, and a repeat for
  words that are on other scans too. Its row for a complete gathering fits as well, but the count is
  only complete because of the repeat. Unlike the copies in the review above, these two match.
- Seen: two "Faulty catchword" cases, since "gathering 1 has all of its leaves". Neither mentions the
  repeat. Agreeing gives the order 1a 1b 2a **3b** 3a **3b** 4a 4b, an empty rescan list, and "Checked,
  and nothing is missing" in the download. Folio numbers or more opening words don't help.
- In `1 2a 3b 3 4.`, backs only and numbered, the one case calls it an old loss. And in
  `1*2 2a 3b 4 5*2 6 7 8. 3`, backs only and numbered, the page's own move leads to "Nothing missing".

**2. An ending that wasn't scanned is called a lost sheet, though the sheet's other half was
scanned.** Use `1*2 2 3 5*2 6`, numbered. Leaf 4 was skipped, and the scans stop two leaves early.

- Right: a rescan of leaf 4, and one of leaves 3 and 4 of gathering 2. That second one is proposed
  if leaf 4 is in the list. The numbers leave room for just one leaf between 3 and 5.
- Seen: two leaves are drawn as absent there. The first entry also asks for "leaf 1 of gathering 2",
  which is 007–008. The ending then gets "Lost sheet: Both halves of a sheet are gone", so agreeing
  leaves the last two leaves off the rescan list. The drawing is wrong much as in bug 4 above, but
  here it leads to an old loss.
- `1*2 2 3 4 6*2 7`, numbered, gets "Lost sheet" too. There the other half is the very leaf that the
  case before it calls skipped, because it "was there to be numbered".

**3. Putting the first gathering in order makes an old loss in a complete book.** Use
`4*2 2 3 1 5*2 6 7 8.`, numbered. The book's outermost sheet is folded the wrong way, and Sheets is on
the gathering's first scan, as README.md asks. Agree to both cases.

- Right: the exchange is the only case, and there are two complete gatherings. That's what happens
  in a later gathering, as in `1*2 2 3 4 8*2 6 7 5 9*2 10 11 12.`. README.md only asks for Sheets to be
  moved to leaves that were skipped.
- Seen: three gatherings, of which the second has only leaf 4, and three leaves drawn as absent. The
  proposal is "Lost leaf", and the download says "This gathering has an old loss". With no numbers
  it's a rescan. `2*2 1 3 4 5*2 6 7 8.` goes the same way.

**4. Pages that were scanned twice stay in the order, if the operator went back after a skipped
opening.** Use `1*2 2a 3b 2 3 4 5*2 6 7 8.`, backs only. Two leaves were turned at once, and the
operator began again from 2a. Every page is there, and 003 and 004 are typed just like 005 and 008.

- Right: set 003–004 aside, as README.md says of pages whose words are on other scans too. That's
  proposed if the fronts have catchwords.
- Seen: no repeat is proposed, even with several opening words or with folio numbers. The one case is
  "Skipped or lost", and says that the gathering's size "isn't known". Agreeing leaves both repeats in
  the order, and asks for a leaf that doesn't exist. With numbers, its Folios are "between 2 and 2".
- The later it's noticed, the more stays in. `1*3 2a 3b 4 5 2 3 4 5 6.` keeps six repeated pages.

**5. Setting a repeat aside makes a gathering start a leaf late.** Use
`1*2 2 3 4 6*2 5 6 7 8 9*2 10 11 12.`, numbered. The second gathering's first leaf was skipped, and
the operator went back for it after one leaf. Agree to every case.

- Right: 009–010 is set aside, and all three gatherings are complete. README.md says that Sheets can
  stay where it was typed if a gathering's first leaves were skipped.
- Seen: the repeat is set aside, but leaf 5 is counted in gathering 1, which gets "Too many leaves".
  Gathering 2 gets "Lost leaf", and the download records an old loss. With no numbers it's a rescan.

**6. Three repeated leaves in a row are called a misplaced leaf.** Use `1*3 2 2 3 3 4 4 5 6.`.

- Right: three repeats. Nothing is out of order. Two in a row get that answer, and so do these three
  once the move is declined.
- Seen: the only case is "Misplaced leaf: put 009–012 after 003–004". After that comes "set 005–014
  aside", though 009–012 stay in the order. The final order is right, but its download says that 009
  was "Moved here".

### For the owner to decide

These follow from rules or gaps that README.md names, or may be meant. Each was tried, and could hurt.

- **A blank endleaf hides a missing ending.** Add a side a and a side b with no words to `1*2 2 3`.
  The last catchword leads nowhere, but the page says "No breaks were found", and draws the gathering
  as complete. There's no way to say that a page is blank, and not just untyped.
- **"Keep this copy instead" can put the back cover inside the book.** In `x 1*2 2 3 4. x 4.`, the
  last leaf was scanned again after the cover. Keeping that copy puts the cover before leaf 4, and a
  cover can't be rearranged.
- **Going back to just the page that was missed isn't understood.** `1*2 2a 3b 2b 3 4.` has every page,
  but gets two rescan entries and no repeat. 004 can't be set aside without 003.
- **Two different folios on one leaf aren't remarked on.** In `1 2a 3b.`, backs only, type the folios
  1, 1, 2 and 3. They show that an opening was skipped, but the page says "No breaks were found".
- **A heading isn't checked against the columns.** A short list that's headed
  `Scan,Side,Opening words,Catchword,Folio` is accepted, though its fifth column is read as Sheets.
- **A note on "No, leave it" isn't in the download,** though the notes on other judgments are.
- **The key `y` does nothing on an Arabic keyboard layout,** where that key types غ.
