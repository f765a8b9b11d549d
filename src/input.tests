test "a hash reads back as it's printed" (hash: u32) {
  expect parse_hash(hash.hex(8)) == hash
  expect parse_hash("0x{hash.hex(1)}".upper_ascii()) == hash
}

test "other words aren't hashes" {
  expect parse_hash(each("", "0x", "beef", "3214735720", "0x123456789", "+1234567", "abcdefgh"))
    is none
}

test "names come without line endings, blank lines or a byte-order mark" {
  expect parse_names("\u{feff}a\r\n\n \t\nb c ").join("|") == "a|b c "
}

test "a name that can't be printed is refused" {
  expect parse_names("a\n\nb\tc") fails BadLine { number: 3, problem: :unprintable }
  expect parse_names([0xff]) fails BadLine { number: 1, problem: :unprintable }
}

test "a report's hashes are its whole words of the right size" {
  report = "12:00:01 error 0x5: no asset_DEADBEEF (hash=0xc0ffee) at 0x00007ffd12345678\n0000002a"
  expect hashes_in(report) == [0xdead_beef, 0x00c0_ffee, 42]
}
