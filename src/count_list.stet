// Reads the list that follows --counts.
import ./examples

// A count that's past the search stays as its digits, since it needn't fit in an Int.
pub type Refusal = malformed | past_search(digits: Text)

// Whether the counts are just those that the list spells, once each and smallest first.
pub spec fn spells(list: Str, counts: [Int]) -> Bool {
  examples.is_rising(counts) and every count: Int {
    counts.has(count) == any item in list.split(',').list() { value_of_digits(item, 10) == count }
  }
}

// Returns the counts once each, smallest first. `limit` is the last count of the search.
pub fn parse(list: Str, limit: Size) -> List<Int> {
  claim if succeeds {
    spells(list, result) and result.size > 0 and every count in result { 0 <= count <= limit }
  }

  claim succeeds == every item in list.split(',').list() {
    is_count(item) and value_of_digits(item, 10) <= limit
  }

  if not is_well_formed(list) { fail Refusal.malformed }

  items = list.split(',').list()
  var counts = List<Int>(), too_large = List<Str>()
  for at, digits in items {
    invariant too_large.is_empty()
      == every item in items[..at] { value_of_digits(item, 10) <= limit }
    invariant not too_large.is_empty()
      or (counts.size == at
        and every done, count in counts { count == value_of_digits(items[done], 10) })

    if digits.parse_digits(10) is some(count) and count <= limit {
      counts.push(count)
    } else {
      too_large.push(digits)
    }
  }

  // With no leading zeros, a shorter count is a smaller one.
  if too_large.min_by(digits => (digits.size, digits)) is some(smallest) {
    fail Refusal.past_search(smallest)
  }

  counts.sort()
  counts.dedup()
  counts
}

pub fn is_well_formed(list: Str) -> Bool { list.split(',').list().all(item => is_count(item)) }

fn is_count(item: Str) -> Bool {
  item == "0" or (item.size > 0 and item[0] != '0' and item.bytes.all(byte => byte.is_digit()))
}
