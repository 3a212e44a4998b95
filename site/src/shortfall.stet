// Shares out the leaves that a gathering lacks among the places where they could have been.
import ./breaks { Break }

// A place for absent leaves, `before` the scanned leaf with that index. The one with no gap is the
// end of the text. `least` is 1 if a catchword shows that something is absent here.
pub data Vacancy { before: Int, gap: Break?, least: Int = 0 }

// Returns how many leaves are absent at each vacancy, by the account that takes the fewest
// accidents.
pub fn share_out(vacancies: [Vacancy], present: Int, size: Int) -> List<Int> {
  proved require present <= size and not vacancies.is_empty() and vacancies.all(it => it.least >= 0)
  claim result.size == vacancies.size and result.all(count => count >= 0)
  claim present + result.sum() == size

  var spare = size - present, least = List<Int>()
  for vacancy in vacancies {
    invariant spare >= 0 and present + least.sum() + spare == size

    count = min(vacancy.least, spare)
    spare -= count
    least.push(count)
  }

  ways = ways_to_add(spare, least)
  ways.min_by(counts => unlikelihood(vacancies, counts, size)) else panic("there's always one way")
}

fn ways_to_add(spare: Int, counts: [Int]) -> List<List<Int>> {
  proved require spare >= 0 and not counts.is_empty() and counts.all(count => count >= 0)
  claim every way in result {
    way.size == counts.size and way.all(count => count >= 0) and way.sum() == counts.sum() + spare
  }

  if counts.size <= 1 { return [counts.map(count => count + spare)] }
  var ways = List<List<Int>>()
  for extra in 0..=spare {
    for rest in ways_to_add(spare - extra, counts[1..]) { ways.push([counts[0] + extra] + rest) }
  }

  ways
}

// Both halves of a sheet go in one accident, so each counts half as much as a single leaf. A book
// that ends early is commoner than either. The small weights only settle ties.
const single_leaf = 4
const half_sheet = 2
const early_end = 3
const unexplained = 1

fn unlikelihood(vacancies: [Vacancy], counts: [Int], size: Int) -> Int {
  var total = 0, absent = List<Int>()
  for index, vacancy in vacancies {
    count = counts[index]
    gap = vacancy.gap else {
      if count > 0 { total += early_end }
      continue
    }

    first_slot = vacancy.before + absent.size
    for offset in 0..count { absent.push(first_slot + offset) }
    total += unexplained * if gap.kind == :short_gathering { count } else { Int(count == 0) }
  }

  total + absent.sum(slot => if absent.has(size - 1 - slot) { half_sheet } else { single_leaf })
}
