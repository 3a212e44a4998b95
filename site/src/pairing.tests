import ./advice { paired, scans_in }
import ./notation { Habit, scanned, wordy }

test "a recto and the verso after it are a leaf" (habit: Habit) {
  expect paired(wordy("", habit)) == ""
  expect paired(wordy("1 2", habit)) == "1a 1b | 2a 2b"
}

test "a missing side doesn't put the later leaves out of step" (habit: Habit) {
  expect paired(wordy("1b 2 3a", habit)) == "1b | 2a 2b | 3a"
  expect paired(wordy("1a 2 3b 4", habit)) == "1a | 2a 2b | 3b | 4a 4b"
  expect paired(wordy("1 2b 3a 4", habit)) == "1a 1b | 2b | 3a | 4a 4b"
  expect paired(wordy("1 2b 4", habit)) == "1a 1b | 2b | 4a 4b"
}

test "a leaf that was scanned back first is still one leaf" (habit: Habit) {
  expect paired(wordy("1 2b 2a 3", habit)) == "1a 1b | 2b 2a | 3a 3b"
  expect paired(wordy("1 2b 2a", habit)) == "1a 1b | 2b 2a"
  expect paired(wordy("1 2b 2a 3b 3a 4", habit)) == "1a 1b | 2b 2a | 3b 3a | 4a 4b"
}

fn backward_run_in(notation: Str) -> Int {
  backward_run_size(scans_in(scanned(notation, :backs_only)).all.map(scan => Page(scan)))
}

// The last has a back by itself after the run, and 5a is where the text goes on.
test backward_run_in {
  "3b 3a 2b 2a 4"     => 4
  "4b 4a 3b 3a 2b 2a" => 6
  "1b 2 3a"           => 0
  "1b 3 4a"           => 0
  "2b 2a 3"           => 0
  "4b 4a 3b 3a 2b 5"  => 4
}
