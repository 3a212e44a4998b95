# Is a Leaf Missing

A web page that checks the scans of a manuscript. Scribes wrote each page's first word at the foot
of the page before. Where that *catchword* fails, or the folio numbers jump, the page proposes a
skipped, repeated, reversed or misplaced leaf, or an old loss, and a cataloger judges it beside a
diagram of the folded sheets. A reading order and a rescan list come out. There's no server, and the
work stays in the browser.

It's written in Stet, whose pages are experimental. It has only been tried in Chromium.

    stet run --watch    # serves it at http://127.0.0.1:8080
    stet test           # runs the tests, some of them in Chromium
    stet prove          # proves the claims
    stet release        # writes the site to site/dist

## Limits

- **One opening word isn't enough for a repeat in a full gathering.** That's one with its sheets typed,
  just its number of leaves, and no failing catchword in it or at either end. There it takes a page on
  which two or more opening words are the same, or leaves that come straight again with the same folio
  numbers. So if one of its leaves was skipped and another was scanned twice, and each page is typed
  with one word and no number, both slips can go unseen. A run of repeats that starts or ends at a
  failing catchword may still take in such a gathering.
- **Elsewhere one word is enough for neighboring leaves,** so two real ones that are typed as just
  قال can be proposed as a repeat, unless they have different numbers.
- **"Keep this copy instead" goes by nearness.** It replaces a leaf that's typed like the copy and has
  its number, or else the nearest that's typed like it. A run that came straight again replaces the
  run beside it. So a real leaf can still be replaced, if it's typed like the copy and is as near. The
  case says beforehand which scans would be set aside.
- **A failing catchword stands in for the count,** unless it's put down to spelling or judged "Nothing
  missing". A gathering that has one inside it gets no case for leaves too many, and a last gathering
  that has one in it or at either end gets none for being short.
- **A missing back only shows by a failing catchword,** where the next back was scanned in its place
  and again in its own. So it goes unseen at the last leaf, unless fronts have catchwords. If they
  do, two fail, and there are two cases and two entries, which both go once the back is inserted.
  - Backs can be alike by chance on either side of an absent leaf. So where the count or the numbers
    show that one's absent, it takes several opening words on the backs, or a failing catchword on the
    front. Where they show nothing either way, it takes one word. With less, it's an ordinary gap.
  - Once the back is inserted, a spare back that's bare stays in the order, and its front is asked for.
- **It takes catchwords to show that leaves were scanned backwards.** Sides b, a, b, a are read that
  way if a back's catchword opens the front that was scanned before it, or the first one's opens the
  front after them all, and if fewer catchwords fail than in the order of scanning. Otherwise the first
  is a back by itself, and the others are paired as they come. A side a that's by itself just before
  the run is paired with its first back. Where a catchword in the run fails or is blank, each part gets
  its own repair.
- **A first attempt is only found if it's all done again.** After a skipped opening, the operator has
  to go back to its front or further, and scan on through everything that came after it. Two openings
  that are skipped together take a catchword on the front. If the two scans of that front share just
  one word and no number, a gathering whose sheets are typed has to have leaves too many, unless
  **Sheets** was typed in the first attempt too. With no sheets, a skipped leaf can be taken for such a
  repeat, if its neighbors open with one word and a catchword fits by chance as well.
- **Sparse numbers show that leaves are absent, but not where.** The link at which a jump is put, and
  the leaves that are drawn as absent, are then guesses, so go by the rescan list's Folios. Every
  failing catchword between the two numbers gets a rescan, even one at an old loss. A skipped leaf
  and an extra one between the same two numbers cancel out, and the gap is then called an old loss.
  A leaf with no number is never moved by the numbers.
- **Numbers raise no case before the first of them or after the last,** since a second volume may
  start anywhere. So a book's skipped first leaves only show if its first gathering comes up short.
  If its first leaf has no number, and its sheets suggest a loss, that's called an old loss.
- **Numbering that starts again is read as one series.** Where it falls back, verdicts are proposed as
  if there were no numbers. A skipped leaf makes no jump if the other series has its number, and that
  other leaf may be proposed for its place. A leaf whose number is in both series is never moved by
  it. It's safest to type just one series.
- **Single pages that are rescanned at the end of the job don't join their leaves.** Sides are
  paired by their places in the list, so a late side or opening stays apart, and is asked for again.
  It has to be inserted at its gap.
- **A late leaf that fits a gap on just one side stays apart** too, unless its number places it.
- **Setting the kept copy aside by hand doesn't bring its repeat back.** Both stay aside, so a
  rescan is proposed for that leaf until one is put back.
- **Unfinished typing isn't saved.** A note before its judgment, or a list before it's checked, is
  lost on a reload, and opening a file replaces that list. A browser that's killed can lose the last
  minute's work.

## Using it

It opens on a made-up sample with eight cases. **Check your own list** takes a pasted list or a
UTF-8 file, with a line for each scan, in the order of scanning. Or start empty, and type the scans
into a form.

| Scan | Side | Opening words | Catchword | Sheets | Folio |
|-|-|-|-|-|-|
| 001 | a | بسم الله الرحمن | قَالَ | 5 | ١ |
| 002 | b | قال دبشليم | اضرب | | |

- Cells are separated by tabs, bars, commas or semicolons. A side is a or b, r or v, أ or ب, or و
  or ظ. The words may be left blank. The first line may be a heading, with Side or الوجه in its
  second cell and no digit in its first.
- **A cover or a color chart** has the side x or X. Its opening words are just a description, such as
  "Front cover", which may be blank. It can't have a catchword, sheets or a folio.
- **Sheets** goes on the first scan of each gathering, and is the number of folded sheets that it
  was made of, from 1 to 12. Without it, breaks are still found, but only folio numbers can show an
  old loss.
- **Folio** is the number that's written on the leaf, from 1 to 9999 in any script's digits, or is
  left blank. A leaf's number is the first that's typed on its scans. It's shown and downloaded as it
  was typed, and each entry of the rescan list has the nearest numbers around its gap.

Under **Breaks**, agree with each proposal or give another verdict, with a note if you like. Any
judgment can be reopened. Under **Reading order**, a leaf can be turned, moved or set aside by hand.
Both results download as CSV, and new scans can be inserted from the **Rescan list**. The page keeps
one manuscript at a time, so save your work to a file before starting another. `?` lists the keys.

If the work that the browser has saved can't be read, the page says so and offers it for download as
it is. Nothing can be judged or typed in until you agree to replace it.

## How it decides

| What it sees | What it proposes |
|-|-|
| Pages whose words are on other scans too | Set the repeat aside, or keep it in place of the first |
| A leaf whose front and back come again on two later leaves, as do the leaves after it, up to where the scanning went back | Set that first attempt aside |
| Catchwords that would agree if leaves were turned, moved or exchanged | That repair, even if its breaks were judged before it came to light |
| Leaves that are each back first, and whose catchwords agree from the far end | Turn them over, last leaf first, in one case |
| A whole leaf that fits just one gap on both sides, even a gap that's been judged | Move it there, unless that move was declined |
| Leaves at the end that together fill just one gap on both sides, in whatever order they were scanned | The same, in one case |
| A gap whose leaf is joined to one that was scanned | A skipped leaf |
| Gaps that take both halves of a sheet, or one between two complete gatherings | An old loss |
| A break between the two sides of a leaf, or a side with no scan | A scanning slip |
| A failing catchword at a leaf whose back is typed just like the next leaf's, unless it's put down to spelling | A rescan of that leaf's own back, even in a complete gathering or where the numbers run on |
| A break inside a complete gathering, or words that differ only in dots or hamza | Nothing missing |
| A gap that the count of leaves can't settle | A rescan, so that someone looks at the book |
| A catchword on the back of the last leaf | As for any gap, but a rescan if the last gathering is complete or uncounted |
| A short last gathering in which no catchword fails, but a link in it or into it can't be checked | A rescan, though the book may just end early |
| One or two leaves too many for a gathering in which no catchword fails | The repeat, if that many are typed like others in it, or else nothing missing |

In the last two rows, a catchword that's put down to spelling or judged "Nothing missing" counts as
one that agrees.

These are likelihoods, and a single leaf can be cut out too. Where a page has no catchword, a gap
only shows if its gathering comes up short or the folio numbers jump. The last screen says how many
links could be checked. One repair can bring the next to light, so judge the repairs before the gaps.

A common word can fit by chance. A slip at such a word may go unseen, or get the wrong repair, and
pages that are typed with just that word can look like repeats. Typing a few opening words helps.

A list may give only each front's opening words and each back's catchword. A leaf or an opening is
then a repeat if both of its scans match, the front by its opening words and the back by its
catchword. One catchword can't show that a single back was scanned twice, so that's queued as a back
with no front. A scan with no words at all is only a repeat if folio numbers show it, but its leaf may
be asked about.

Where no catchword fails, a copy of any leaf is found if the two are typed alike, with opening words
on both sides and at least two on the front. With less than that, it can go unseen unless its
gathering has leaves too many. If no catchword calls for either, it's the later that's proposed as
the repeat.

Where a gathering has one or two leaves too many and no catchword fails, one opening word is enough,
wherever in it the copies are. If they don't account for all of the extra leaves, or the repeat is
declined, there's one case about the count, which can't be an old loss. It waits until any repair in
the gathering, and any catchword that fails at either end, has been judged. Three or more leaves too
many mean that a mark was left out.

### Folio numbers

Each numbered leaf is compared with the next numbered one in the reading order. The numbers *run on*
if they rise by just as much as the leaves do. They *jump* if they rise by more, and some number
between them is on no leaf of that order. These rows outrank the table above, apart from its row
for two backs that are typed alike.

| What it sees | What it proposes |
|-|-|
| A gap between leaves, where the numbers run on | An old loss in place of a rescan, even with no sheets typed |
| A short gathering, with numbers that run on through it and into the next | An old loss |
| A short first gathering that would get an old loss, but whose first leaf has a number above 1 | A rescan |
| A failing catchword where they jump, unless it's put down to spelling | A rescan, even for a whole sheet or gathering |
| A jump with no such catchword | A rescan, at the last link between the two numbered scans that can't be checked |
| The same, where every link could be checked | Nothing missing, just before the second leaf |
| A leaf or a run of leaves that comes straight again, each with the same number and the same words, even one | A repeat. If their backs have no words, the earlier is set aside |
| A whole leaf whose number is out of order, and on no other leaf | Move it to where that number belongs, unless that leaves more flaws |

- A gathering gets no second case for leaves that a jump accounts for. It does get one if it lacks
  more than that, or once the jump is judged "Nothing missing".
- Scans with different numbers are never taken for copies. A scan with no number of its own has its
  leaf's, but only when it's compared with one that has its own. That's because an opening that's
  scanned twice pairs a back with the next leaf's front.
- A numbered page is taken to repeat a page that has its number, or else the nearest that's typed
  like it. So a repeat lapses when the two are numbered apart, even if a far page has that word too.
- A rescan entry only names its leaves if the diagram can place all that the numbers jump over. For
  a whole gathering, its Folios start from that gathering's first leaf.
- If a short first gathering has an entry of its own, and its first leaf has a number above 1, the
  Folios are "before" that number, and the new scans go in before that leaf. If leaves come before the
  first **Sheets** and don't join it, it's they that are the first gathering.
- The numbers that are out of order are the fewest without which the rest would rise. Among leaves
  with no numbers, a leaf's place is counted from the nearest number on either side. If catchwords
  take a leaf back from where its number put it, it stays there.
- Repairs that the numbers call for come first in the queue, and jumps come last. While a repair is
  waiting, the numbers only run on if they would after it too, and a jump in either order is enough
  for a rescan at a failing catchword.

### Covers and color charts

These aren't pages of the book. They have no place in the diagram, aren't counted as leaves or links,
and are never compared with anything, so no case or rescan entry names one. They're corrected, removed
and saved like any scan, but can't be rearranged.

In the reading order, each has a row with a blank Page and its description. Those that were scanned
before any page stay first, and those after every page stay last. Any other follows the leaf that was
scanned before it, and goes along when that leaf is moved. Several in one place keep their order.

- One that was scanned between the two sides of a leaf follows that leaf, so the sides stay together.
- One is never set aside. If its leaf is, it follows the last leaf that was scanned before it and is
  still in the reading order, or comes before every leaf if there's none.
- New scans from the rescan list go in before any cover or chart at their gap, but after those that
  were scanned before any page.

### Other decisions

The brief left these open, and they were decided as follows.

- Hamza and dots are spelling, and not vowel marks, so الى and إلى make a break. Tatweel,
  punctuation and letter case are ignored, and so are Hebrew and Syriac points, and a madda that
  isn't on an alef. Dots that Unicode shares among scripts, such as Syriac's seyame, do count.
- Words are compared whole, for as many as both the catchword and the opening have.
- When two leaves are turned at once, the scans on each side look like one leaf. They move together
  until the pages between them are inserted. If **Sheets** is on the side b, each is drawn and
  counted in its own gathering, unless the earlier one is complete without its scan. Where the side
  a has no catchword, that mark shows the skipped opening if the earlier gathering comes up short.
- If a book's only gathering ends on a catchword and has no other gap, its absent leaves come after
  the last scan, and a rescan is proposed. A side with no scan isn't such a gap, nor is a catchword
  that's put down to spelling or judged "Nothing missing".
- If a gathering's first leaves were skipped, **Sheets** can stay where it was typed. Once they fill
  that gap, the gathering starts with those that the one before has no room for. If they're inserted
  before the gap is judged, **Sheets** has to be moved to them. It can stay on the first scan of a
  gathering that was scanned backwards, too.
- Leaves that are moved before the first **Sheets** join that gathering, as far as it has room. Leaves
  that were typed or inserted there join it if they run on into it by catchword or by number, they all
  fit, and it has no gap of its own. A gap at its end is its own, unless the next gathering is short.
  - If the same **Sheets** is typed on them too, they only join if they all fit, and were either moved
    there or inserted once the gathering had been judged to be short.
- A leaf that joins on to both of its neighbors isn't moved to a gap that it happens to fit, unless
  it's among the leaves that are being moved from the end.
- Leaves are at the end if they follow the last leaf that has words but no catchword on its back. If
  the text breaks off instead, they follow the last catchword that leads nowhere. They aren't moved
  together while one of them is joined to a neighbor that fits no gap.
- A leaf with no flaw of its own is only turned if that joins it to a neighbor.
- Leaves that are shuffled, so that no one move mends two catchwords, are put in order in one case.
  That takes a catchword at each join, and a leaf that's in its place on either side of them.
- Page numbers in the reading order count the leaves that were scanned, and aren't a foliation.
- A judgment lapses while its scans or its break are gone, and follows a scan that's renamed. A scan
  that's added has no judgments, even if it has the name of one that was removed. Undo keeps them.
- A repeat lapses too, and comes back into the reading order, while the copy that was kept is
  removed, or either is corrected so that their words or their numbers differ. Setting that copy
  aside by hand is taken as meant, and leaves both aside.
- With bare backs, two backs in a row may have the same catchword, and then a repeated opening
  can't be told from a repeated leaf. The earlier scans are set aside, which is right either way.
- A repair is still proposed if it only uncovers as many flaws as it mends, in the cases listed
  below. Otherwise a reversed last leaf, for one, would hide that the ending is missing.
- In a downloaded file, a cell that a spreadsheet would run as a formula gets a `'` in front.

## The rules it keeps

These are proved, for every list and every series of judgments, apart from the parts that are said to
be only tested. Three gaps are common to them.

- The rules go by what was typed, and by how the scans were paired into leaves. They don't promise
  that the order is the real book's, or that every missing leaf is found. REVIEWS.md has lists on
  which the page goes wrong, and says which have been put right.
- A break counts as judged once it has a verdict, even if its words or numbers are corrected later.
- That the page never stops with an internal error is only tested.

### The reading order

- **Every scan appears once,** in the reading order or among the set-aside scans, and no other scan
  does. That includes covers and charts. That each typed line becomes a scan, or is reported, is only
  tested. (book.stet, review.stet, reports.stet)
- **The two sides of a leaf always move together.** That's proved of the scans that the page pairs as
  a leaf: they stay next to each other, with no chart between them. The pairing itself can be wrong,
  and a real leaf's sides can then be parted. A side a is always paired with a side b that comes next.
  Whether a side b and then a side a are one leaf is a guess from their words, so it's only tested
  that leaves that were scanned backwards stay whole. (book.stet, leaves.stet)
- **Covers and charts take the places in the reading order that are given above,** and several in one
  place keep their order. That their Page is blank is only tested. (covers.stet, review.stet,
  reports.stet)
- **The original spelling is kept.** Each line of the reading order has its scan's words and folio
  exactly as they are in the list of scans. Reading that list from text is only tested. (reports.stet)
- **No page is rearranged before the first judgment.** (review.stet)

### Comparing words

- **Vowel marks never matter.** Adding or removing one anywhere leaves the letters that are compared
  as they were. That the page's list of marks is complete is only tested, against Unicode's.
  (words.stet)
- **Different words differ.** A catchword and an opening are compared word by word, as far as the
  shorter goes, and the catchword fails exactly when two of those words differ. Words in plain Arabic
  letters or a to z are compared just as they were typed, given that Unicode's normalizing leaves them
  alone. That it does is only tested, and so are other letters, punctuation and case. (words.stet,
  leaves.stet)

### What comes into the queue

- **No failing catchword is passed over.** Wherever a page's catchword isn't the next one's opening,
  there's a case in the queue until it's mended or judged. Beside a side with no scan, the case is
  about that side. (breaks.stet, review.stet)
- **A book doesn't end on a catchword unnoticed.** The queue is never empty while the last page of
  the reading order has a catchword, unless that break has been judged. (breaks.stet, review.stet)
- **One or two leaves too many don't go unnoticed.** The queue is never empty while a gathering is
  drawn with more leaves than its sheets can hold, unless its count has a verdict, or a break in it
  has one other than "Nothing missing". That the right gathering is drawn so is only tested. Three or
  more leaves too many raise no case about the count. (review.stet, surplus.stet)
- **A jump in the numbers doesn't go unnoticed.** The queue is never empty while the numbers jump,
  unless a verdict has been given on those two leaves or between them. Any verdict counts, even one
  from before the numbers were typed. Which link a jump is put at, and that its gathering gets no
  second case, are only tested. (numbering.stet, jumps.stet, review.stet)
- **No case or rescan entry names a cover or a chart.** That's proved of the scans at a gap, the
  scans that a proposed repair names, and an entry's place to insert. That the explanations don't
  mention one, and that adding some changes no case or entry, is only tested. (book.stet, review.stet,
  reports.stet)

### What's proposed

- **An old loss is only proposed where the sheets are counted or the numbers run on.** It's never
  proposed or recorded for a break inside a leaf, a missing side or leaves too many. Deciding which
  gatherings are counted, and whether the numbers run on at that gap, is only tested. (gaps.stet)
- **An old loss is never proposed for a gap at which the numbers jump,** nor for a short gathering if
  they jump inside it or at its end. (numbering.stet, gaps.stet, review.stet)
- **Nor is one proposed in the case for a short first gathering,** if the leaf that the case starts
  from has a number above 1. That this is the gathering's first leaf, and that a rescan is proposed
  instead, are only tested. It isn't proved that there's such a case, and there may be none if the
  gathering has another gap. (gaps.stet, review.stet)
- **A back that's there twice doesn't hide a missing one.** Where a catchword fails in or after a leaf
  whose back has the same words as the next leaf's, neither a full count nor numbers that run on lead
  to "Nothing missing" or an old loss. Spelling, or a sheet that the count lacks, still can. Finding
  such a leaf, asking for its back and naming the two scans are only tested. (gaps.stet)
- **Agreeing to a repeat never sets aside the only scan that has those words.** The reading order
  keeps a scan with the same catchword, and the same opening words as far as the shorter opening goes,
  unless the cataloger has set such a scan aside by hand. That holds whichever copy is kept, and
  whatever is corrected, removed or reopened later. It's checked on every change, and the check is
  proved. (repeats.stet, repairing.stet, review.stet)
  - If either scan has a folio typed on it, the two never have different numbers. Scans with no
    words have the same number.
  - It isn't proved that they show the same page. So a real page can be set aside if another is typed
    like it.
  - That "Keep this copy instead" sets aside just the scans that its case names is only tested.
- **A proposed repair can be carried out, and never leaves more flaws.** A flaw is a catchword that
  fails, even on the last page, or a leaf that lacks a side or is back first. Each repair is tried
  before it's proposed, and that check is proved. That the right repairs are proposed, and that
  agreeing to one takes effect, is only tested. (progress.stet, proposals.stet, review.stet)
  - It leaves fewer flaws, unless it sets a repeat aside, turns a leaf that was back first, fills a
    gap, is called for by the numbers, or trades a flaw inside the book for one on the last page.
  - A link that can't be checked isn't a flaw, nor are words that come twice, so a wrong repair can
    still hide a gap.
  - "Keep this copy instead" can be carried out too, but its flaws aren't counted.
- **Each page of the reading order has one slot in the diagrams,** and no other scan has one. They
  show the book as proposed, so a repeat may have none while a repair is still to be judged. Every
  sheet has a slot for each half, and both scans of a break that's up for a verdict have one. Which
  gathering a page is drawn in is only tested. (gatherings.stet, gaps.stet, review.stet)

### Judgments and the rescan list

- **The rescan list has an entry for each standing verdict of "skipped", and no others.** Each names
  its own gap, and has that verdict's note and the words on either side. One for a missing back names
  that back's front instead, and inserts after it. The list's order, its leaf numbers and its Folios
  are only tested, apart from the next rule. (reports.stet, review.stet)
- **A short first gathering's entry is "before" its first number,** if that's above 1, and inserts its
  new scans before that leaf. That's proved of the leaf that the entry starts from. That this is the
  gathering's first, and which leaves join that gathering, are only tested. (reports.stet)
- **An entry inserts its new scans beside the gap's first scan in the typed list.** If a leaf on
  either side of the gap has been moved, they may have to be moved too. For a short gathering the
  place is only a guess. That new first leaves follow the front covers is only tested. (reports.stet)
- **A verdict stands while the reading order has its break, and lapses when that's gone.** This is only
  tested for a break that's shown by a gathering's count. For a break inside a leaf, the lapsing is
  only tested, and for a jump in the numbers, the standing is. (review.stet)
- **Reopen takes away the judgment that was chosen, and no other,** even if another says the same.
  That each button reopens its own row is only tested. (review.stet, manuscript.stet)
- **A new scan starts with no judgments,** and adding it drops none but those that had its name. That
  judgments follow a scan that's renamed is only tested. (manuscript.stet)

### Checked or tested, but not proved

**Saved work that can't be read is never overwritten until you agree.** The compiler checks that the
page only saves through two functions. It's only tested that one leaves such work alone, and that
the other follows a yes. (app.stet)

The rest is only tested: which repair or verdict is proposed, where absent leaves are drawn, the CSV
files, saving, undo, and all that's on the screen. Generated tests check that any one repeated,
reversed or misplaced leaf in a sound book is put right, and that following the advice empties the
queue for a jumbled list. They also stop the scans at any leaf, put any leaves at the end in any order,
add or copy leaves in a gathering, cut the last one short, shuffle the inner leaves, skip a gathering's
first leaves, scan any run backwards, go back too little or far enough after a skipped opening, keep
the other copy of a repeat, skip any opening that a catchword or a mark would show, and compare repeats
with and without the backs' opening words.

Others make up books in which four words open many pages and some cells are blank, and scan them
with slips of ten kinds. A sound book has no cases. Where openings have a second word, the advice
for one slip never costs a real page. It puts that slip right if no cell is blank, the words at it
are rare, and the last page is still last. Those books are also numbered in six ways, and checked
against a plain reading of the rules about the numbers. Numbered leaves with no catchwords are put in
order however they're shuffled, and any that are skipped are drawn in their own slots. Charts are put
anywhere in them, and change nothing but their own rows. The largest list that's tested has 1,783
scans, of which 595 are covers and charts. None of it has been tried on a real manuscript.

## The code

In site/src, the rules have no vars or views. They build on each other in this order: `words`, `scans`,
`typed_list`, `leaves`, `covers`, `book`, `breaks`, `repairing` and `progress`, then `shortfall`,
`gatherings`, `numbering`, `gaps`, `jumps` and `absences` for counts and losses, `repeats`,
`first_attempts`, `extra_copies`, `numbered_copies`, `strays`, `backward_runs`, `latecomers`,
`out_of_order` and `proposals` for repairs, and `surplus`, `review` and `reports`. Some of their lemmas
are in site/src/proofs. The state is in `desk`, and the page starts in `app`.

It uses Stet's look, data_table, CodeField, uploads, undo, icons, dialog, tabs, menus, combobox,
tooltips and shortcuts. These parts might have fitted, and were left.

- **sortable** draws every row and doesn't suit a table, and a book has hundreds of leaves.
- **data_table's grid** edits single cells. Scans are also corrected from a case and typed in one
  after another, and one form does all of that.
- **panes** and **zoomable** aren't needed, since a diagram fits beside its case.
- **toasts** aren't needed, since each judgment appears in a list with its own Reopen button.
