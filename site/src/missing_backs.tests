// An operator turns two leaves at once and doesn't go back far enough, so one back has no scan and
// the next has two.
import random
import test_tabs { css }
import ./advice { agree_to_all, queue_for, typed_in }
import ./cataloger { add_scan, agree, cases, open_list, order, rescan_folios, rescans }
import ./gaps { Verdict }
import ./likely_books {
  Foliation, Typist, manuscript_of, real_order, sound_book, with_rare_words_at_jumps, write_folios,
}
import ./manuscript { finding_of }
import ./notation { Habit, numbered, scanned }
import ./reports { rescan_list }
import ./review { review }
import ./scans { Scan }

const went_back_too_little = "1*2 2a 3b 3 4 5*2 6 7 8."

test "the missing back is asked for, and inserting it puts the book right" with test_tabs {
  tab = open_list(numbered(scanned(went_back_too_little, :backs_only)))
  expect cases(tab) == ["Skipped side: between 004 and 005"]
  expect tab.has_text(css(".reasoning"), "004 and 006 are typed alike")
  agree(tab)
  expect rescans(tab) == ["The back of 003|after 003||"]
  expect rescan_folios(tab) == ["between 2 and 3"]
  tab.click("Insert the new scans: after 003")
  add_scan(tab, "019", "w2b", "w3a")
  tab.click("Close")
  while not cases(tab).is_empty() { agree(tab) }

  expect order(tab).starts_with("001 002 003 019 005 004 007 008") and rescans(tab) == []
}

test "neither a full count nor numbers that run on settle it" {
  habit = Habit.all[each(0..3)]
  (counted, uncounted) = (scanned(went_back_too_little, habit), scanned("1 2a 3b 3 4.", habit))
  var manuscript = typed_in(each(counted, numbered(counted), numbered(uncounted)))
  expect agree_to_all(edit manuscript).all(label => label == "Skipped side")
  entries = rescan_list(review(manuscript))
  expect not entries.is_empty()
  expect entries.all(it => it.what.starts_with("The back of 003") and it.insert_after == "003")
}

test "a faulty catchword on a back that's like no other is still nothing missing" {
  expect queue_for(scanned("1*2 2 3 4.").replace("w2b|w3a", "w2b|xx"))
    == ["Faulty catchword: between 004 and 005"]
}

test "wherever that happens, nothing is given up, and the rescan completes the book" (
  seed: u32,
  habit: Habit,
  foliation: Foliation?,
) {
  var rng = random.new(seed)
  var sound = sound_book(edit rng, Typist { habit })
  if foliation is some(how) and how is not :as_scanned | :at_random {
    write_folios(edit rng, edit sound, how)
  }

  // The last back has no catchword, so only a front's can show that it came too soon.
  lost = 2 * rng.below(sound.size / 2 - if habit == :every_page { 1 } else { 2 }) + 1
  pages =
    with_rare_words_at_jumps(sound[..lost] + [sound[lost + 2]] + sound[lost + 1..] + [sound[lost]])
  var manuscript = manuscript_of(pages[..pages.size - 1])
  _ = agree_to_all(edit manuscript)
  checked = review(manuscript)
  expect checked.in_force.all(it => finding_of(it)?.verdict == Verdict.skipped)
  expect rescan_list(checked).any(it => it.what.starts_with("The back of {lost - 1}"))
  expect rescan_list(checked).all(it => it.insert_after == "{lost - 1}")

  // One catchword can't show that a bare back is there twice.
  if habit == :bare_backs { return }
  manuscript.insert(lost, Scan { ..pages[pages.size - 1].scan, name: "{pages.size - 1}" })
  _ = agree_to_all(edit manuscript)
  expect real_order(pages, manuscript) == sound.map(page => page.number)
  expect rescan_list(review(manuscript)) == []
}

test "with neither, it takes opening words on the backs" {
  expect queue_for(scanned("1 2a 3b 3 4.", :backs_only)) == ["Skipped side: between 004 and 005"]
  expect queue_for(scanned("1 2a 3b 3 4.", :bare_backs)) == ["Skipped or lost: between 004 and 005"]
}

test "where a whole leaf is absent, it takes several, since one may be the same by chance" {
  list = scanned("1*2 2 4 5*2 6 7 8.", each(Habit.backs_only, :bare_backs))
    .replace("w3a", "w5a")
    .replace("w2b", "w4b")

  expect queue_for(each(list, numbered(list))) == ["Skipped leaf: between 004 and 005"]
  expect queue_for(scanned("1*3 2a 4b 4 5 6.", :backs_only).replace("w4b", "w4b and on"))
    == ["Skipped side: between 004 and 005"]
}

test "a catchword that's put down to spelling stays so" {
  list = "1|a|قال||2\n2|b||الى\n3|a|إلى الملك\n4|b||الى\n5|a|الى الوزير\n6|b||ثم\n7|a|ثم\n8|b"
  expect queue_for(list) == ["Spelling: between 2 and 3"]
}
