import ./advice { scans_in }
import ./notation { wordy }

test "a new scan's name counts on from the one before it, past any that are taken" {
  expect ScanList().free_name("009") == "010"
  expect ScanList().free_name("ms12_0099.tif") == "ms12_0100.tif"
  expect scans_in(wordy("1a 2a 3a")).free_name("1a") == "4a"
  expect ScanList().free_name("cover") == ""
}

test "any name can be counted on from" (previous: Text) {
  expect previous.is_empty() or ScanList().free_name(previous) != previous
}
