// Works out the repair behind "Keep this copy instead".
import ./book { Book, Step }
import ./leaves { find_leaf_named }
import ./nearest_copies { original_of }
import ./repair { Repair }
import ./repairing { repaired }
import ./repeats { are_all_spare, loses_no_words }

// A second scan is often the better one. So if a repair sets aside whole copies of other leaves,
// this returns the repair that keeps those copies in place of the others. Of several copies of one
// leaf, it keeps the last.
pub fn keeping_other_copies(book: Book, repair: Repair) -> Repair? {
  claim if result is some(other) { loses_no_words(book.reading, other.steps) }
  claim if result is some(other) { repaired(book, other) is not none }

  leaves = book.reading
  var spares = List<Int>(), steps = List<Step>(), replaced_by = Map<Text, Text>()
  for step in repair.steps {
    :set_aside(name) = step else return none
    spares.push(try find_leaf_named(leaves, name))
  }

  for at in spares {
    (name, twin) = (leaves[at].name(), leaves[try original_of(leaves, spares, at)])
    earlier: Text = replaced_by.get(twin.name()) else twin.name()
    steps.append([:move(name, name, earlier), :set_aside(earlier)])
    replaced_by[twin.name()] = name
  }

  other = Repair { fault: :repeated, steps }
  if are_all_spare(leaves, steps) and repaired(book, other) is not none { other } else { none }
}
