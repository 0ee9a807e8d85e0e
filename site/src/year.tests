test "of all the numbers up to five digits, just those from 1953 to 9999 are years" {
  for number in 0..100_000 {
    expect parse_year("{number}") == if 1953 <= number <= 9999 { Year.of(number) } else { none }
  }
}

// A year that's pasted from a message may come with a no-break space.
test "spaces round a year are ignored" {
  expect parse_year(each(" 1960", "1960 ", "   1960  ", "\t1960\u{a0}")) == 1960
}

test "nothing but four plain digits is a year" {
  typed = each("", "    ", "01960", "0060", "1960.0", "2e03", "+1960", "+960", "19 60", "1_960")
  expect parse_year(typed) is none
  expect parse_year(each("abcd", "1,960", "0x7a8", "１９６０", "١٩٦٠", "19é")) is none
}
