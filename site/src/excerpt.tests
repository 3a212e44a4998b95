import ./book { Book }
import ./notation { listed }
import ./proposals { propose }

test "a break in the middle of a run of repeats is shown too" {
  book = Book(listed("1a 1b 2a 2b 3a 3b 4a 4b 1a' 1b' 3a' 3b' 4a' 4b' 5a 5b"))
  leaves = book.reading
  proposal = propose(book, [])[0]
  expect proposal.repair.steps.size == 3
  expect scans_near_repair(leaves, proposal).has("3a'")
}
