# Is a Leaf Missing

This web page checks the scans of a manuscript for leaves that were skipped, repeated, reversed or
misplaced, and tells such slips from old losses. A cataloger types a few words from each scan and
judges what the page proposes. A reading order and a rescan list come out. There's no server, and the
work stays in the browser.

- A **leaf** is one piece of the book with a page on each side. Its front is side a, and its back is
  side b.
- A **catchword** is the next page's first word, which the scribe wrote at the foot of a page. It
  *fails* if the next scan opens with another word, and then there's a *break*.
- A **gathering** is a few sheets that are folded one inside another, so each sheet makes two leaves.
  If both are absent, the sheet probably fell out long ago, which is an *old loss*. If just one is,
  it was probably skipped.

## Using it

The page is written in Stet, whose pages are experimental. It has only been tried in Chromium.

    stet run --watch    # serves it at http://127.0.0.1:8080
    stet test           # runs the tests, some of them in Chromium
    stet prove          # proves the claims
    stet release        # writes the site to site/dist

It opens on a made-up sample with eight cases. Press **Check your own list**, paste this in, and press
**Check 8 scans**. It has a line for each scan, in the order of scanning, and is of a booklet of two
sheets.

```
Scan|Side|Opening words|Catchword|Sheets
001|a|In the name|and|2
002|b|and the king|said
003|a|said the lion|then
004|b|then the ox|when
005|a|said the lion|then
006|b|then the ox|when
007|a|so the jackal|until
008|b|until the end
```

Under **Breaks** there's one case, "Repeated leaf", because 005 and 006 have the words of 003 and 004.
Press **Set the repeat aside**. That brings up a second case, "Skipped leaf", because the catchword
"when" on 004 doesn't open 007, and the gathering has only three of its four leaves. Press **Skipped:
rescan**.

The **Reading order** is now 001, 002, 003, 004, 007 and 008, with 005 and 006 set aside. The **Rescan
list** has one entry.

| Scan again | Where | It should start with | It should lead to |
|-|-|-|-|
| Both sides of leaf 3 of gathering 1 | between 004 and 007 | when | so the jackal |

Both results download as CSV. When the new scans arrive, insert them from their entry, and it goes.

You can also give another verdict than the one that's proposed, add a note to a judgment, and reopen
any judgment. One repair can bring the next case to light, so judge the repairs before the gaps. Under
**Reading order**, a leaf can be turned, moved or set aside by hand. A list can be opened from a UTF-8
file too, or typed into a form one scan at a time. The page keeps one manuscript, so save your work to
a file before starting another. Press `?` to see the keys.

## What's proved, and what's only tested

These are proved for every list and every series of judgments, apart from the parts that are said to
be only tested. They go by what was typed, and by how the scans were paired into leaves. So they don't
promise that the order is the real book's, or that every missing leaf is found. [Limits](#limits) says
where it goes wrong.

### The reading order

- **Every scan appears once,** in the reading order or among the set-aside scans, and no other scan
  does. That includes covers and charts, which take the places that are given
  [below](#covers-and-color-charts). That their Page is blank is only tested.
- **The two scans that are paired as a leaf always stay together,** with no chart between them, and a
  side a is always paired with a side b that comes next. Whether a side b and then a side a are one
  leaf is a guess from their words, which is only tested. A wrong pairing can part a real leaf's sides.
- **Each line has its scan's words and folio just as they are in the list of scans.** Reading that
  list from text, so that each line becomes a scan or is reported, is only tested.
- **No page is rearranged before the first judgment.**

### Comparing words

- **Vowel marks never matter.** That the page knows all of Unicode's is only tested.
- **A catchword fails exactly when one of its words differs from the opening's,** as far as the
  shorter goes. Words in plain Arabic letters or a to z are compared as they were typed, given that
  Unicode's normalizing leaves them alone. That it does is only tested, and so are other letters,
  punctuation and case.

### What comes into the queue

A break counts as judged once it has a verdict, even if its words or numbers are corrected later.

- **Every failing catchword has a case until it's mended or judged.** Beside a side with no scan, the
  case is about that side.
- **The queue is never empty while the last page has a catchword,** unless that has been judged.
- **Nor while a gathering is drawn with more leaves than its sheets can hold,** unless its count has a
  verdict, or a break in it has one other than "Nothing missing". That the right gathering is drawn
  so is only tested.
- **Nor while the folio numbers jump,** unless there's a verdict on those two leaves or between them.
  Which link the jump is put at, and that its gathering gets no second case, are only tested.
- **No gap, repair or place to insert names a cover or a chart.** That no explanation mentions one,
  and that adding some changes no case or entry, is only tested.

### What's proposed

- **An old loss is only proposed where the sheets are counted or the numbers run on,** and is never
  proposed or recorded for a break inside a leaf, a missing side or leaves too many. Which gatherings
  are counted, and whether the numbers run on at that gap, is only tested.
- **It's never proposed where the numbers jump,** at a gap, in a short gathering or at its end.
- **Nor in the case for a short first gathering that starts from a leaf numbered above 1.** That
  there's such a case, that this leaf is the gathering's first, and that a rescan is proposed instead,
  are only tested.
- **A back that's there twice doesn't hide a missing one.** Where a catchword fails in or after a leaf
  whose back has the next back's words, neither a full count nor numbers that run on lead to "Nothing
  missing" or an old loss. Spelling, or a sheet that the count lacks, still can. Finding such a leaf,
  asking for its back and naming the two scans are only tested.
- **Agreeing to a repeat never sets aside the only scan that has those words,** whichever copy is kept
  and whatever is changed later, unless you set the other aside by hand. That's checked on every
  change, and the check is proved. The scan that stays has the same catchword, and the same opening
  words as far as the shorter goes. If either has a folio typed on it, their numbers don't differ, and
  scans with no words have the same number. It isn't proved that they show the same page. That "Keep
  this copy instead" sets aside just the scans that its case names is only tested.
- **A proposed repair can be carried out, and never leaves more flaws.** A flaw is a failing catchword,
  even on the last page, or a leaf that lacks a side or is back first. Each repair is tried before
  it's proposed, and that check is proved. It leaves fewer flaws, unless it sets a repeat aside, turns
  a leaf that was back first, fills a gap, is called for by the numbers, or trades a flaw inside the
  book for one on the last page. A link that can't be checked isn't a flaw, nor are words that come
  twice, so a wrong repair can still hide a gap. "Keep this copy instead" can be carried out too, but
  its flaws aren't counted.
- **Each page of the reading order has one slot in the diagrams,** and no other scan has one. They
  show the book as proposed, so a repeat may have none while a repair is waiting. Every sheet has a
  slot for each half, and both scans of a break that's up for a verdict have one.

### Judgments and the rescan list

- **The rescan list has an entry for each standing verdict of "skipped", and no others.** Each has
  that verdict's note, names its gap and the words on either side, and inserts its new scans beside
  the gap's first scan in the typed list. One for a missing back names its front instead, and inserts
  after that. One for a short first gathering that starts from a leaf numbered above 1 is "before"
  that number, and inserts before that leaf. The list's order, its leaf numbers, its other Folios, and
  that new first leaves follow the front covers, are only tested.
- **A verdict stands while the reading order has its break, and lapses when that's gone.** Both are
  only tested for a break that a count shows. So is the lapsing for a break inside a leaf, and the
  standing for a jump.
- **Reopen takes away the chosen judgment, and no other.** That each button chooses its own row is
  only tested.
- **A new scan starts with no judgments,** and adding it drops only those that had its name.

### The rest is tested

That covers which repair or verdict is proposed, that agreeing takes effect, which gathering a page is
in, where absent leaves are drawn, renaming, the CSV files, saving, undo, all that's on the screen, and
that the page never stops with an internal error. The compiler checks that work is only saved through
two functions. It's tested that one leaves unreadable work alone, and that the other follows a yes.

Generated tests make up books in which a few words open many pages and some cells are blank. They
number them in six ways, put charts anywhere, and scan them with each kind of slip that's described
below. A sound book has no cases, and following the advice empties the queue even for a jumbled list.
Where openings have a second word, the advice for one slip never costs a real page. It puts that slip
right if no cell is blank, the words at it are rare, and the last page is still last. The largest list
that's tested has 1,783 scans. None of it has been tried on a real manuscript.

## The rules

What the page proposes is only what's likeliest. A single leaf can be cut out too, and a common word
can fit by chance, so that a slip goes unseen or gets the wrong repair. Typing a few opening words
helps.

### The list

- The cells are Scan, Side, Opening words, Catchword, Sheets and Folio, separated by tabs, bars,
  commas or semicolons. A side is a or b, r or v, أ or ب, or و or ظ. The words may be left blank, and
  a back that has only its catchword is called *bare*.
- The first line may be a heading, with Side or الوجه in its second cell and no digit in its first.
  Its other cells aren't read, so a fifth column is Sheets even if it's headed Folio.
- **Sheets** goes on the first scan of each gathering, and is the number of sheets that it was made
  of, from 1 to 12. Without it, breaks are still found, but only folio numbers can show an old loss.
- **Folio** is the number that's written on the leaf, if any, from 1 to 9999 in any script's digits.
  It's shown and downloaded as it was typed. A leaf's number is the first that's typed on its scans,
  so a different one on its back raises no case, though it shows a skipped opening.
- Words are compared whole, for as many as both the catchword and the opening have. Tatweel,
  punctuation and letter case are ignored, and so are Hebrew and Syriac points, and a madda that isn't
  on an alef. Hamza and dots do count, even those that Unicode shares among scripts, such as Syriac's
  seyame. So الى and إلى make a break, but it's put down to spelling.

### Leaves and sides

Sides are paired by their places in the list. A side with no scan is a scanning slip, and so is a break
between the two sides of a leaf.

- **Two leaves that were turned at once** look like one, and move together until the two facing pages
  between them, called an *opening*, are inserted.
- **Single pages that were scanned late** don't join their leaves, whether they come at the end of the
  job or the operator went back for just that page. They're asked for again, and have to be inserted
  at their gap.
- **Sides b, a, b, a were scanned backwards** if a back's catchword opens the front that was scanned
  before it, or the first one's opens the front after them all, and if fewer catchwords fail than in
  the order of scanning. One case then turns them over, last leaf first, but where a catchword in the
  run fails or is blank, each part gets its own repair. Otherwise the first is a back by itself, and
  the others are paired as they come. A side a that's by itself just before the run is paired with its
  first back.
- **A back is missing** if a catchword fails at a leaf whose back is typed just like the next leaf's,
  unless that's put down to spelling. It gets a rescan even in a complete gathering, or where the
  numbers run on.
  - Backs can be alike by chance on either side of an absent leaf. So where the count or the numbers
    show that one's absent, it takes several opening words on the backs, or a failing catchword on the
    front. Where they show nothing either way, it takes one word. With less, it's an ordinary gap.
  - It goes unseen at the last leaf, unless fronts have catchwords. Where they do, two fail, and there
    are two cases and two entries, which both go once the back is inserted.
  - A spare back that's bare then stays in the order, and its front is asked for.

### Repeats

Pages whose words are on other scans too are proposed as a repeat. If no catchword calls for either
copy, it's the later that's set aside. How much it takes depends on what else there is to go by.

| Where | What it takes |
|-|-|
| At a failing catchword, or for neighboring leaves | One opening word, so two real leaves that are typed as just قال can be taken for a repeat |
| In a *full* gathering, which has its sheets typed, just its number of leaves, and no failing catchword in it or at either end | A page with two or more opening words the same. A run of repeats that starts or ends at a failing catchword may still take it in |
| In a gathering with one or two leaves too many and no failing catchword | One opening word, wherever in it the copies are, if they account for all of the extra leaves |
| Anywhere, for a leaf or a run that comes straight again with the same folio numbers | One word. If the backs have no words, the earlier is set aside |
| Anywhere else | Opening words on both sides, and at least two on the front |

- With less, a repeat goes unseen. With one word a page and no numbers, a whole book can be listed
  twice, and a skipped leaf and a repeated one can cancel out in a full gathering. They cancel out too
  if the copies are typed differently, and the skipped leaf then isn't asked for.
- **With bare backs,** a leaf or an opening is a repeat if its front matches by its opening words and
  its back by its catchword. One catchword can't show that a single back was scanned twice, so that's
  queued as a back with no front. If two backs in a row have the same catchword, a repeated opening
  looks like a repeated leaf, and the earlier scans are set aside, which is right either way. A scan
  with no words is only a repeat if folio numbers show it, but its leaf may be asked about.
- **Scans with different numbers are never copies.** A scan with no number of its own has its leaf's,
  but only when it's compared with one that has its own, since a repeated opening pairs a back with
  the next leaf's front. A numbered page is taken to repeat a page that has its number, or else the
  nearest that's typed like it.
- **A first attempt is set aside** if the operator skipped an opening, went back to its front or
  further, and scanned on through everything that came after it. Two openings that are skipped
  together take a catchword on the front. If the two scans of that front share just one word and no
  number, a gathering whose sheets are typed has to have leaves too many, unless **Sheets** was typed
  in the first attempt too. With no sheets, a skipped leaf can be taken for such a repeat, if its
  neighbors open with one word and a catchword fits by chance as well.
- **"Keep this copy instead"** replaces a leaf that's typed like the copy and has its number, or else
  the nearest that's typed like it. A run that came straight again replaces the run beside it. A real
  leaf that's as like and as near can be replaced, so the case says which scans would go.
- **A repeat lapses,** and comes back into the reading order, while the copy that was kept is removed,
  or either is corrected so that their words or their numbers differ. Setting that copy aside by hand
  is taken as meant, so both stay aside, and a rescan is proposed until one is put back.

### Turning and moving

If catchwords would agree once some leaves were turned, moved or exchanged, that repair is proposed,
even if its breaks were judged before it came to light. So is one that only uncovers as many flaws as
it mends, in the cases listed [above](#whats-proposed). Otherwise a reversed last leaf would hide that
the ending is missing.

- A leaf with no flaw of its own is only turned if that joins it to a neighbor.
- **A whole leaf that fits just one gap on both sides** is moved there, unless that move was declined.
  One that fits on just one side stays apart, unless its number places it. One that joins on to both
  of its neighbors stays too, unless it's among the leaves that are being moved from the end.
- **Leaves at the end that together fill just one gap** are moved in one case, in whatever order they
  were scanned, unless one is joined to a neighbor that fits no gap. They're at the end if they follow
  the last leaf that has words but no catchword on its back, or else the last catchword that leads
  nowhere.
- **Shuffled leaves,** where no one move mends two catchwords, are put in order in one case. That
  takes a catchword at each join, and a leaf that's in its place on either side of them.
- **A whole leaf whose number is out of order,** and on no other leaf, is moved to where that number
  belongs, unless that leaves more flaws or catchwords have taken it back from there. The numbers that
  are out of order are the fewest without which the rest would rise. Among leaves with no numbers, its
  place is counted from the nearest number on either side.

### Gaps and counts

| What the page sees | What it proposes |
|-|-|
| A gap whose leaf is joined to one that was scanned | A skipped leaf |
| Gaps that take both halves of a sheet, or one between two complete gatherings | An old loss |
| A break inside a complete gathering, or words that differ only in dots or hamza | Nothing missing |
| A gap that the count of leaves can't settle | A rescan, so that someone looks at the book |
| A catchword on the back of the last leaf | As for any gap, but a rescan if the last gathering is complete or uncounted |
| A short last gathering, with a link in it or into it that can't be checked | A rescan, though the book may just end early |
| One or two leaves too many that no repeat accounts for, or whose repeat was declined | Nothing missing, in one case that can't be an old loss |

- **A failing catchword stands in for the count,** unless it's put down to spelling or judged "Nothing
  missing". A gathering that has one inside it gets no case for leaves too many, and a last gathering
  that has one in it or at either end gets none for being short.
- The case for leaves too many waits until any repair in the gathering, and any failing catchword at
  either end, has been judged. Three or more raise no case, and mean that a **Sheets** was left out.
- Where a page has no catchword, a gap only shows if its gathering comes up short or the numbers jump.
  The last screen says how many links could be checked.
- If a book's only gathering ends on a catchword and has no other gap, its absent leaves come after
  the last scan, and a rescan is proposed. A side with no scan isn't such a gap, nor is a catchword
  that's put down to spelling or judged "Nothing missing".

### Where a gathering starts

A gathering starts at its **Sheets**, which can stay where it was typed in these cases.

- **Its first leaves were skipped.** Once they fill that gap, it starts with those that the gathering
  before has no room for. But if they're inserted before the gap is judged, move **Sheets** to them.
- **It was scanned backwards,** and **Sheets** is on its first scan.
- **Leaves come before the first Sheets.** Those that were moved there join that gathering, as far as
  it has room. Those that were typed or inserted there join it if they run on into it by catchword or
  by number, they all fit, and it has no gap of its own. A gap at its end is its own, unless the next
  gathering is short. If the same **Sheets** is typed on them too, they only join if they all fit, and
  were either moved there or inserted once the gathering had been judged to be short. Leaves that
  don't join it are the first gathering.
- **It's on a side b,** since two leaves were turned at once. Each scan is then drawn and counted in
  its own gathering, unless the earlier one is complete without its scan. Where the side a has no
  catchword, this shows the skipped opening if the earlier gathering comes up short.

### Folio numbers

Each numbered leaf is compared with the next numbered one in the reading order. The numbers *run on*
if they rise by just as much as the leaves do. They *jump* if they rise by more, and some number
between them is on no leaf of that order. These rows outrank those for gaps and counts.

| What the page sees | What it proposes |
|-|-|
| A gap between leaves, where the numbers run on | An old loss in place of a rescan, even with no sheets typed |
| A short gathering, with numbers that run on through it and into the next | An old loss |
| A short first gathering that would get an old loss, but whose first leaf has a number above 1 | A rescan |
| A failing catchword where they jump, unless it's put down to spelling | A rescan, even for a whole sheet or gathering |
| A jump with no such catchword | A rescan, at the last link between the two numbered scans that can't be checked |
| The same, where every link could be checked | Nothing missing, just before the second leaf |

- Repairs that the numbers call for come first in the queue, and jumps come last. While a repair is
  waiting, the numbers only run on if they would after it too, and a jump in either order is enough
  for a rescan at a failing catchword.
- A gathering gets no second case for leaves that a jump accounts for. It does get one if it lacks
  more than that, or once the jump is judged "Nothing missing".
- **Sparse numbers show that leaves are absent, but not where.** The link at which the jump is put and
  the leaves that are drawn as absent are then guesses, and every failing catchword between the two
  numbers gets a rescan, even one at an old loss. A skipped leaf and an extra one between them cancel
  out, and the gap is then called an old loss. A leaf with no number is never moved by the numbers.
- **Numbers raise no case before the first of them or after the last,** since a second volume may
  start anywhere. So a book's skipped first leaves only show if its first gathering comes up short. If
  its first leaf has no number, and its sheets suggest a loss, that's called an old loss.
- **Numbering that starts again is read as one series,** so it's safest to type just one. Where it
  falls back, verdicts are proposed as if there were no numbers. A skipped leaf makes no jump if the
  other series has its number, and that other leaf may be proposed for its place. A leaf whose number
  is in both series is never moved by it.

### Covers and color charts

A cover or a chart has the side x or X, and any description for its opening words. It can't have a
catchword, sheets or a folio. It isn't drawn, counted or compared. It's corrected, removed and saved
like any scan, but can't be rearranged or set aside.

In the reading order, each has a row with a blank Page, and several in one place keep their order.
Those that were scanned before any page stay first, and those after every page stay last. Any other
follows the leaf that was scanned before it or around it, and goes along when that leaf is moved. If
that leaf is set aside, it follows the last one that was scanned before it and is still in the order,
or comes first if there's none. So if the last leaf was scanned again after the back cover, keeping
that copy puts the cover before it.

### The results, and your work

- Page numbers in the reading order count the leaves that were scanned, and aren't a foliation.
- **An entry's Folios** are the nearest numbers around its gap, and are the thing to go by. For a
  whole gathering they start from its first leaf, but for a short first gathering whose first leaf has
  a number above 1, they're "before" that number. An entry only names its leaves if the diagram can
  place all that the numbers jump over.
- **New scans go in at the entry's gap in the typed list,** before any cover or chart there, but after
  those that were scanned before any page. If a leaf on either side of the gap has been moved, they may
  have to be moved too. For a short gathering the place is only a guess.
- In a downloaded file, a cell that a spreadsheet would run as a formula gets a `'` in front.
- A judgment lapses while its scans or its break are gone, and follows a scan that's renamed. A scan
  that's added has no judgments, even if it has the name of one that was removed, though Undo keeps
  them. So removing a scan and typing it in again also undoes, with no warning, a move that put
  another leaf after it.
- If the work that the browser has saved can't be read, the page says so and offers it for download as
  it is. Nothing can be judged or typed in until you agree to replace it.

## Limits

Most limits are beside their rules above. These are the others.

**These can lead to a false old loss,** which keeps a leaf off the rescan list. So look in the book
before you agree to one.

- If the scans stop early, and a leaf was also skipped just before the last gathering or at its start,
  the unscanned ending can be called a lost sheet. That happens even in a numbered book.
- If the operator skipped a gathering's first leaf and went back for it, setting the repeat aside can
  count that leaf in the gathering before. That one then has too many, and this one gets a lost leaf
  if the book is numbered, or else a rescan.
- If a misplaced leaf was scanned at the end of a gathering that has leaves too many, moving it makes
  the next gathering start too early. The wrong gathering is then blamed, or its size "isn't known". A
  repeat can stay in the order, and leaves that were skipped in it can be called lost, or not missing.
- The book's skipped first leaf isn't asked for if its gathering has another gap, since both absent
  leaves are drawn at that gap. In a numbered book the entry then names a leaf that was scanned. With
  no numbers, the two can be called a lost sheet.
- A flyleaf that's listed before a numbered book turns the rescan of its skipped first leaf into an
  old loss. The same goes for a later gathering's first leaf, if no catchword calls for it and the
  numbers only begin there.
- An old loss stands once it's judged, even if folio numbers that are typed later jump over it. Reopen
  it to get the rescan.

**These don't.**

- A blank endleaf hides a missing ending, because the last catchword has no words to fail against.
  There's no way to say that a page is blank, and not just untyped.
- Three leaves in a row that were each scanned twice are called a misplaced leaf. The order comes out
  right, but the next case names scans that stay, and the download says that one was moved.
- A note on "No, leave it" isn't in the download.
- Unfinished typing isn't saved. A note before its judgment, or a list before it's checked, is lost on
  a reload. Opening a file replaces that list, but keeps the title of a file that was opened before
  it. A browser that's killed can lose the last minute's work.
- The key `y` does nothing on an Arabic keyboard layout.

## The code

It's all in site/src. Start at `review`, which works out everything from the scans and the judgments,
in stages. `promises` spells out what it claims. The rules have no vars or views.

| Job | Modules |
|-|-|
| The list and its words | `words`, `scans`, `typed_list`, `manuscript` |
| Leaves and their order | `leaves`, `pairing`, `book`, `covers`, `breaks` |
| What's a copy of what | `likeness`, `nearest_copies` |
| The stages of `review` | `replay`, `assessment`, `counts`, `proposals`, `preview`, `agenda`, `queue` |
| Finding repairs | `repeats`, `first_attempts`, `numbered_copies`, `extra_copies`, `keep_instead`, `strays`, `backward_runs`, `latecomers`, `out_of_order` |
| Checking and choosing them | `repair`, `repairing`, `progress`, `precedents`, `selection` |
| Gatherings | `gatherings` for the slots, `sheet_marks` for where each starts, `layout`, `shortfall`, `absences` |
| Verdicts | `gaps`, `missing_backs`, `numbering`, `jumps`, `surplus` |
| What's said and shown | `reports`, `wording`, `explanation`, `focus`, `excerpt`, `highlights` |

Some lemmas are in site/src/proofs. The state is in `desk`, the page starts in `app`, and the other
modules are its views and its sample.

A test file is named for its module, or else for the slip or the job that it follows. The tests write
their lists in one notation, which notation.tests explains. They share the helpers in advice.tests for
the rules, cataloger.tests for the page, and likely_books.tests for made-up books.

The page uses Stet's look, data_table, CodeField, uploads, undo, icons, dialog, tabs, menus, combobox,
tooltips and shortcuts. These parts might have fitted, and were left.

- **sortable** draws every row and doesn't suit a table, and a book has hundreds of leaves.
- **data_table's grid** edits single cells. Scans are also corrected from a case and typed in one
  after another, and one form does all of that.
- **panes** and **zoomable** aren't needed, since a diagram fits beside its case.
- **toasts** aren't needed, since each judgment appears in a list with its own Reopen button.
