import ./advice { book_of }
import ./notation { wordy }
import ./proposals { propose }

test "a break in the middle of a run of repeats is shown too" {
  book = book_of(wordy("1 2 3 4 1' 3' 4' 5"))
  leaves = book.reading
  proposal = propose(book)[0]
  expect proposal.repair.steps.size == 3
  expect scans_near_repair(leaves, proposal).has("3a'")
}
