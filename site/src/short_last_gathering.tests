// A last gathering that comes up short, though no catchword fails.
import random
import test_tabs { css }
import ./cataloger { add_scan, agree, cases, drawn, open_list, rescans }
import ./likely_books { Typist, manuscript_of, sound_book }
import ./notation { Habit, scanned }
import ./review { review }

test "an opening that's skipped in the last gathering is asked about" with test_tabs {
  tab = open_list(scanned("1*2 2 3 4 5*2 6a 7b 8.", :bare_backs))
  expect cases(tab) == ["Short last gathering: in the gathering from 009 to 014"]
  expect tab.texts(css(".choices .primary")) == ["Skipped: rescan"]
  expect tab.has_text(css(".reasoning"), "The book may just end early")
  expect drawn(tab) == "009 010 011 012 013 014 absent"
  agree(tab)
  expect rescans(tab) == ["Any leaf that has no scan|in the gathering from 009 to 014||"]
  tab.click("Insert the new scans: in the gathering from 009 to 014")
  tab.type("Place in the list", "011")
  tab.click("After 011")
  tab.type("Side", "b (verso)")
  add_scan(tab, "015", "", "w7a")
  add_scan(tab, "016", "w7a", "")
  tab.click("Close")
  expect rescans(tab) == [] and cases(tab) == []
}

test "a book with bare backs may just end early" with test_tabs {
  tab = open_list(scanned("1*2 2 3 4 5*2 6 7.", :bare_backs))
  expect cases(tab) == ["Short last gathering: in the gathering from 009 to 014"]
  tab.click("Nothing missing")
  expect cases(tab) == [] and rescans(tab) == []
}

test "one whose links all agree isn't asked about" with test_tabs {
  expect open_list(scanned("1*2 2 3 4 5*2 6 7.")).is_visible("No breaks were found")
}

test "whatever a last gathering lacks, it's one rescan unless catchwords vouch for every link" (
  seed: u32,
  habit: Habit,
  leaves_blanks: Bool,
) {
  var rng = random.new(seed)
  var pages = sound_book(edit rng, Typist { habit, leaves_blanks })
  first = pages.find_last_where(page => page.scan.sheets is not none) else panic("it has a mark")

  // Either some leaves or openings are skipped, or the book ends early.
  from = rng.between(first + 1, pages.size - 2)
  pages.remove_range(from, from + 2 * rng.between(1, (pages.size - from) / 2))
  last = pages.size - 1
  (pages[last].catchword, pages[last].scan.catchword) = (none, "")

  var has_unchecked = false
  for at in max(first, 1)..pages.size {
    match (pages[at - 1].catchword, pages[at].opens_with) {
      (some(catchword), some(word)) => if catchword != word { return }
      else => has_unchecked = true
    }
  }

  queue = review(manuscript_of(pages)).queue
  expect queue.map(case => (case.first.from, case.first.to))
    == if has_unchecked { [("{first}", "{last}")] } else { [] }
  expect queue.all(case => case.advice is :judge(reason) and reason.verdict == :skipped)
}
