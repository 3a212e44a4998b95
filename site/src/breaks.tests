import ./advice { scans_in }
import ./notation { Habit, wordy }
import ./pairing { pair }

fn breaks_in(notation: Str, habit: Habit) -> List<Text> {
  find_breaks(pair(scans_in(wordy(notation, habit)).all))
    .map(it => "{it.from} {it.kind.name} {it.to}")
}

test "a sound book has no breaks" (habit: Habit) {
  expect breaks_in("", habit) == []
  expect breaks_in("1 2 3.", habit) == []
}

test "a missing leaf breaks the link between its neighbors" (habit: Habit) {
  expect breaks_in("1 3.", habit) == ["1b between_leaves 3a"]
}

test "two leaves turned at once break the link inside a leaf" {
  expect breaks_in("1a 2b 3.", :every_page) == ["1a within_leaf 2b"]
}

test "a missing side is one break, and not two" (habit: Habit) {
  expect breaks_in("1a 2 3b.", habit) == ["1a no_back 1a", "3b no_front 3b"]
}

test "sides in the wrong order are a break, even with no catchwords" {
  expect breaks_in("1b. 1a=", :every_page) == ["1b back_first 1a"]
}

test "a repeat is found even where no catchword fails" {
  expect breaks_in("1 2a 1b' 2a' 2b.", :backs_only) == ["2a seen_twice 1b'"]
  expect breaks_in("1. 1'.", :backs_only) == ["1a' seen_twice 1b'"]
}

test "a catchword on the last back is a break, but one on a front with no back isn't two" {
  expect breaks_in("1", :every_page) == ["1b past_the_end 1b"]
  expect breaks_in("1 2b", :every_page) == ["2b no_front 2b", "2b past_the_end 2b"]
  expect breaks_in("1 2a", :every_page) == ["2a no_back 2a"]
}
