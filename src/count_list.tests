import server/scenarios { CommandResult }
import ./testing/tool { check, po_header, with_tool }

test "order and repeats don't matter, and both ends of the search are allowed" {
  expect parse("1000,21,0,111,21,993,101", 1000) == [0, 21, 101, 111, 993, 1000]
  expect parse("0", 0) == [0]
}

test "only plain digits with commas between them are a list" {
  item =
    each("", "00", "01", "1,000", "2-4", "-1", "+1", " 1", "1 ", "1\n", "1.0", "1e3", "1_0", "٣")
  expect parse(item, 5000) fails :malformed
  expect parse("7,{item}", 5000) fails :malformed
  expect parse("{item},7", 5000) fails :malformed
  expect parse("9999,{item}", 5000) fails :malformed
}

test "the smallest count past the search is given, however long it is" {
  (list, smallest) = each(
    ("100,101", "101"),
    ("4000,1022,5", "1022"),
    ("1022,999", "999"),
    ("99999999999999999999,101", "101"),
    ("9223372036854775808,9223372036854775807", "9223372036854775807"),
    ("100000000000000000000,99999999999999999999,99999999999999999998", "99999999999999999998"),
  )

  expect parse(list, 100) fails :past_search(digits) and digits == smallest
}

test "any counts are read back, or refused for the smallest past the search" (
  first: u8,
  others: List<u8>,
  limit: u8,
) {
  written = others + [first]
  list = written.map(count => "{count}").join(",")
  if written.filter(count => count > limit).min() is some(smallest) {
    expect parse(list, limit) fails :past_search(digits) and digits == "{smallest}"
  } else {
    every_count = List.filled_by(256, count => count)
    expect parse(list, limit) == every_count.filter(count => written.has(u8(count)))
  }
}

test "a count past the end of the search means no sheet" with scenarios {
  (list, smallest) = each(("1,2,5,4000,1022", "1022"), ("1,{"9".repeat(30)}", "9".repeat(30)))
  with_tool(() => {
    expect check(po_header(), "--up-to 100 --counts {list}") == CommandResult {
      exit_code: 2,
      stderr: "plurals: --counts has {smallest}, but the search ends at 100 (see --up-to)\n",
    }
  })
}

test "a malformed --counts means no sheet" with scenarios {
  list = each("1,2,5,1,000", "1,2-4,5", "''", "'1, 2'", "-1")
  with_tool(() => {
    expect check(po_header(), "--counts {list}") == CommandResult {
      exit_code: 2,
      stderr: "plurals: --counts takes a list such as 1,12,1022, with no spaces or leading zeros\n",
    }
  })
}

test "a list that the shell split or dropped is blamed on --counts, and a sound one isn't"
    with scenarios {
  malformed = "--counts takes a list such as 1,12,1022, with no spaces or leading zeros"
  (options, error) = each(
    ("--counts 1, 12, 1022", malformed),
    ("--counts 1, 12", malformed),
    ("--counts=1, 12", malformed),
    ("--counts", malformed),
    ("--counts 1,12 other.po", "too many arguments for CATALOG: expected 1 (see --help)"),
  )

  with_tool(() => {
    expect check(po_header(), options)
      == CommandResult { exit_code: 2, stderr: "plurals: {error}\n" }
  })
}
