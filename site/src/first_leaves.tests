// Gatherings whose first leaves were skipped, so that Sheets was typed on a later one.
import test_tabs { css }
import ./advice { reviewed, rule, typed_in }
import ./cataloger { add_scan, agree, cases, open_list, rescans }
import ./gaps { Finding }
import ./manuscript { Ruling }
import ./notation { Habit, UpToThree, scanned, wordy }
import ./review { review }

test "a gathering's first leaf is counted in that gathering once it's rescanned" with test_tabs {
  tab = open_list(scanned("1*2 2 3 4 6*2 7 8 9*1 10."))
  agree(tab)
  expect rescans(tab) == ["Both sides of leaf 1 of gathering 2|between 008 and 009|w5a|w6a"]
  tab.click("Insert the new scans: between 008 and 009")
  add_scan(tab, "019", "w5a", "w5b")
  add_scan(tab, "020", "w5b", "w6a")
  tab.click("Close")
  expect cases(tab) == []
  expect tab.texts(css(".diagram .scan"))[6..12].join(" ") == "007 008 019 020 009 010"
}

test "so it is if it's scanned last, and the gathering before has lost a sheet" with test_tabs {
  tab = open_list(scanned("1*3 3 4 6 8*2 9 10 11*1 12. 7"))
  expect cases(tab) == [
    "Lost sheet: between 002 and 003",
    "Lost sheet: between 006 and 007",
    "Misplaced leaf: put 019–020 after 007–008",
  ]
}

type Return = inserted | inserted_with_sheets | at_the_end

// Each gathering has some sheets, and any of its leaves but the last may be skipped.
test "whichever leaves are skipped, once they're scanned the gatherings are the book's own" (
  plan: List<(UpToThree, List<Bool>)>,
  how: Return,
  habit: Habit,
) {
  var sound = List<Text>(), first_pass = List<Text>(), inserted = List<Text>(), late = List<Text>()
  for (sheets, skips) in plan.first_items(5) + [(UpToThree(1), List<Bool>())] {
    var unmarked: Text = "*{sheets}"
    for at in 0..2 * sheets {
      (number, true_mark) = (sound.size + 1, if at == 0 { "*{sheets}" } else { "" })
      sound.push("{number}{true_mark}")
      if skips.get(at) == true and at < 2 * sheets - 1 {
        late.push("{number}")
        inserted.push("{number}{if how == :inserted_with_sheets { true_mark } else { "" }}")
      } else {
        first_pass.push("{number}{unmarked}")
        inserted.push("{number}{unmarked}")
        unmarked = ""
      }
    }
  }

  gaps = reviewed(wordy(ended(first_pass), habit)).queue.map(case => case.first)
  verdicts = gaps.map(gap => Ruling.settled(Finding { gap, verdict: :skipped }))

  // If no entry asked for the book's first leaf, Sheets on it would start a gathering of its own.
  is_asked_for = gaps.any(gap => gap.kind == :short_gathering)
  if late.first() == "1" and not is_asked_for { inserted[0] = "1" }
  var manuscript = if how == :at_the_end {
    typed_in(wordy("{ended(first_pass)} {late.join(" ")}", habit))
  } else {
    typed_in(wordy(ended(inserted), habit), verdicts)
  }

  while review(manuscript).queue.first_where(case => case.advice is :repair(_)) is some(case) {
    rule(edit manuscript, case.advised())
  }

  expect review(manuscript).queue == []
  expect review(manuscript).gatherings == reviewed(wordy(ended(sound), habit)).gatherings
}

// The notation for some leaves, with no catchword on the last.
fn ended(leaves: [Text]) -> Text { leaves.join(" ") + "." }
