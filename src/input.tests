test "a hash reads back as it's printed" (hash: u32) {
  expect parse_hash(hash.hex(8)) == hash
  expect parse_hash("0x{hash.hex(1)}".upper_ascii()) == hash
}

test "other words aren't hashes" {
  expect parse_hash(each("", "0x", "beef", "3214735720", "0x123456789", "+1234567", "abcdefgh"))
    is none
}

test "names come without line endings, blank lines or a byte-order mark" {
  expect parse_names("\u{feff}a\r\n\n \t\nb c ").join("|") == "a|b c "
}

test "a name that can't be printed is refused" {
  expect parse_names("a\n\nb\tc") fails BadLine { number: 3 }
  expect parse_names([0xff]) fails BadLine { number: 1 }
}
