# Reviews

## 2027-01-09, at 99a9141

Four bugs were found, and each was seen on the page in Chromium.

**What was tried.** About 100 small lists, with one or two slips, covers and folio numbers. 12,000
generated books with random judgments, corrections and moves, which gave no panic, and 17,000 more
that were compared with the true book. Ten awkward lists of 800 to 1,200 scans, such as one that's
shuffled or scanned backwards, which took under 5 s each with up to three judgments. Vowel marks, a
CSV file with a byte order mark, keys pressed in dialogs, two tabs, full storage, and replacing work
and getting it back were all handled well.

**The lists below** are written as `scanned` in site/src/notation.tests reads them. Scans are named
001, 002 and so on. `3` is both scans of leaf 3, and `3a` is its front, which opens with "w3a". Each
page has the right catchword, but `3.` has none on its back. `*2` is Sheets. *Backs only* means that
no front has a catchword, and *numbered* that each front has its leaf's number for Folio.

### Bugs, worst first

**1. "Keep this copy instead" drops a real leaf, and leaves the repeat in the book twice.** Paste
this list, in which 011–012 is a second scan of 009–010.

    001|a|بسم الله||3
    002|b||قال
    003|a|قال
    004|b||ثم
    005|a|ثم دخل
    006|b||فلما
    007|a|فلما رأى
    008|b||قال
    009|a|قال الملك
    010|b||ثم
    011|a|قال الملك
    012|b||ثم
    013|a|ثم خرج
    014|b

The one case rightly proposes to set 011–012 aside. Press **Keep this copy instead**.

- Right: 009–010 is set aside. It's next to the copy and typed just like it, and README.md says
  that the nearest such scan is the one that counts.
- Seen: 003–004, the only scans of leaf 2, are set aside as a "Repeated leaf". The order and its
  download are 001 002 **011 012** 005 006 007 008 **009 010** 013 014, and the page says "Every break
  has been judged". The button's effect isn't shown beforehand. This happened in 44 of 3,600
  generated books that had common opening words and one repeated leaf, rightly proposed.

**2. Leaves that were scanned backwards are split, and old losses are proposed in a complete book.**
Use `1*3 5b 5a 4b 4a 3b 3a 2b 2a 6.`, backs only and numbered, as when the inner sheets lie upside
down, or part of a book is scanned from the wrong end. Agree to every case.

- Right: leaves 2 to 5 are turned and put in order, and nothing is lost or rescanned. Every page is
  there, and SPEC.md says that a leaf's two sides always move together.
- Seen: each front is moved with another leaf's back. The pages end as 1a 1b 2a 3a 2b 4a 3b 5a 4b 5b
  6a 6b. There are two "Lost leaf" cases ("What's absent had gone before the book was numbered"), and
  rescans of two sides that are in the list. Moving leaves by hand can't part the wrong pairs.
- Two leaves are enough to split them: `1*3 2 4b 4a 3b 3a 5 6.` ends with 3a 4a 3b 4b. With a
  catchword on every page, that list is put right. README.md calls the pairing a guess, but doesn't
  list this among its limits.

**3. After a misplaced leaf is moved, a gathering starts in the wrong place, and a repeat is missed.**
Use `1*2 2 4 5*2 6a 5b 6 7 8 3 9*2 10 11 12.`, backs only. Leaf 3 was scanned at the end of the
second gathering, in which an opening was also scanned twice. Agree to the move.

- Right: the next case sets 009–010 aside. The repeat is found if leaf 3 is scanned in its place,
  and the third gathering starts at 019, where Sheets is typed.
- Seen: "Too many leaves: in the gathering from 015 to 026. Gathering 3 has 5 leaves", proposing
  "Nothing missing". That gathering is sound. Agreeing leaves the repeated pages in the order.
- The wrong gathering is also blamed for a real extra leaf, in `1*2 2 4 5*2 6 7 8 9 3 10*2 11 12 13.`.
  And in `1*2 2 4 5*2 6 7 8 9 10 11 12 3 13*2 15 16.`, the last gathering's size "isn't known",
  though it's typed on 025.

**4. A skipped first leaf isn't asked for if its gathering has another gap.** Use
`2*5 3 4 6 7 8 9 10 11*1 12.`, numbered, in which leaves 1 and 5 were skipped. Agree to the one case.

- Right: a rescan of one leaf between 4 and 6, and a case for the leaf that the gathering still
  lacks. README.md says that a gathering gets a second case if it lacks more than a jump accounts for.
- Seen: both absent leaves are drawn between folios 4 and 6. The only entry asks for "Both sides of
  leaves 4 and 5 of gathering 1", though leaf 4 was scanned. Nothing mentions the start of the book.

### For the owner to decide

These follow from rules or gaps that README.md names, or may be meant. Each was tried, and could hurt.

- **An old loss stands after numbers disprove it.** Agree to the lost sheet in `1*2 4 5*2 6 7 8.`, and
  then type the folios 1 and 4. They jump, but no case or rescan appears.
- **A flyleaf turns the rescan of a skipped first leaf into an old loss.** Put a blank side a and side
  b before `2*2 3 4 5*2 6 7 8.`, numbered. The page says "no leaf was skipped". It says that too of a
  later gathering whose first leaf was skipped at an unchecked link, if the numbers only begin there.
- **A rescan's Folios can point away from the leaf.** In `2*2 3 5*2 6 7 8.`, numbered, the entry that
  stands for leaf 1 says "between 2 and 5".
- **A book that's listed twice can pass.** `1*2 2 3 4. 1*2 2 3 4.` gets "No breaks were found", even
  when it's numbered. It's caught if two opening words are typed. With one word and no catchwords,
  `1*2 2 2 4 5*2 6 7 8` passes too.
- **A skipped leaf and an extra one cancel out.** If the two copies in `1*2 2 2 4 5*2 6 7 8.` are typed
  differently, both breaks are called faulty catchwords, and leaf 3 isn't asked for.
- **Three or more leaves too many raise no case,** as in `1*2 2 3 4 5 6 7 8*2 9 10 11.`.
- **Replacing a scan can undo another leaf's move.** In `1*2 3 2 4` with no catchwords, move 003 after
  005 by hand. Remove 005, and type it in again. The move is gone, with no warning.
- **Rescans can land in the wrong place.** In `1*3 2 5 6. 4`, numbered, agree to both cases and insert
  leaf 3 from the rescan list. It comes after leaf 4, until one more move is agreed to. An opening
  that's rescanned at the end, as in `1*2 2 3a 4b 5*2 6 7 8. 3b 4a`, gets three rescan entries.
- **A second list keeps the first one's title.** Open one.csv and then two.csv in the same dialog. The
  manuscript is called "one".
