import ./advice { paired }
import ./notation { Habit, wordy }

test "a recto and the verso after it are a leaf" (habit: Habit) {
  expect paired(wordy("", habit)) == ""
  expect paired(wordy("1 2", habit)) == "1a 1b | 2a 2b"
}

test "a missing side doesn't put the later leaves out of step" (habit: Habit) {
  expect paired(wordy("1b 2 3a", habit)) == "1b | 2a 2b | 3a"
  expect paired(wordy("1a 2 3b 4", habit)) == "1a | 2a 2b | 3b | 4a 4b"
  expect paired(wordy("1 2b 3a 4", habit)) == "1a 1b | 2b | 3a | 4a 4b"
  expect paired(wordy("1 2b 4", habit)) == "1a 1b | 2b | 4a 4b"
}

test "a leaf that was scanned back first is still one leaf" (habit: Habit) {
  expect paired(wordy("1 2b 2a 3", habit)) == "1a 1b | 2b 2a | 3a 3b"
  expect paired(wordy("1 2b 2a", habit)) == "1a 1b | 2b 2a"
  expect paired(wordy("1 2b 2a 3b 3a 4", habit)) == "1a 1b | 2b 2a | 3b 3a | 4a 4b"
}

test "a leaf's first and last pages follow its turning" (
  first: Scan,
  second: Scan?,
  is_turned: Bool,
) {
  leaf = Leaf { first: Page(first), second: second.map(scan => Page(scan)), is_turned }
  expect leaf.pages().first() == leaf.first_page()
  expect leaf.pages().last() == leaf.last_page()
  expect leaf.turned().pages() == leaf.pages().reversed()
}
