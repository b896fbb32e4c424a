// Reads the list that follows --counts.

// A count that's past the search stays as its digits, since it needn't fit in an Int.
pub type Refusal = malformed | past_search(digits: Text)

// Returns the counts once each, smallest first. `limit` is the last count of the search.
pub fn parse(list: Str, limit: Size) -> List<Int> {
  items = list.split(',').list()
  if not items.all(item => is_count(item)) { fail Refusal.malformed }

  var counts = List<Int>(), too_large = List<Str>()
  for digits in items {
    if digits.parse_digits(10) is some(count) and count <= limit {
      counts.push(count)
    } else {
      too_large.push(digits)
    }
  }

  // With no leading zeros, a shorter count is a smaller one.
  if too_large.min_by(digits => (digits.size, digits)) is some(smallest) {
    fail Refusal.past_search(smallest)
  }

  counts.sort()
  counts.dedup()
  counts
}

fn is_count(item: Str) -> Bool {
  item == "0" or (item.size > 0 and item[0] != '0' and item.bytes.all(byte => byte.is_digit()))
}
