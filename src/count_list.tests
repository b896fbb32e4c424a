test "order and repeats don't matter, and both ends of the search are allowed" {
  expect parse("1000,21,0,111,21,993,101", 1000) == [0, 21, 101, 111, 993, 1000]
  expect parse("0", 0) == [0]
}

test "only plain digits with commas between them are a list" {
  item =
    each("", "00", "01", "1,000", "2-4", "-1", "+1", " 1", "1 ", "1\n", "1.0", "1e3", "1_0", "٣")
  expect parse(item, 5000) fails :malformed
  expect parse("7,{item}", 5000) fails :malformed
  expect parse("{item},7", 5000) fails :malformed
  expect parse("9999,{item}", 5000) fails :malformed
}

test "the smallest count past the search is given, however long it is" {
  (list, smallest) = each(
    ("100,101", "101"),
    ("4000,1022,5", "1022"),
    ("1022,999", "999"),
    ("99999999999999999999,101", "101"),
    ("9223372036854775808,9223372036854775807", "9223372036854775807"),
    ("100000000000000000000,99999999999999999999,99999999999999999998", "99999999999999999998"),
  )

  expect parse(list, 100) fails :past_search(digits) and digits == smallest
}

test "any counts are read back, or refused for the smallest past the search" (
  first: u8,
  others: List<u8>,
  limit: u8,
) {
  written = others + [first]
  list = written.map(count => "{count}").join(",")
  if written.filter(count => count > limit).min() is some(smallest) {
    expect parse(list, limit) fails :past_search(digits) and digits == "{smallest}"
  } else {
    every_count = List.filled_by(256, count => count)
    expect parse(list, limit) == every_count.filter(count => written.has(u8(count)))
  }
}
