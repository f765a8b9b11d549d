test "a hash reads back as it's printed" (hash: u32) {
  expect parse_hash(hash.hex(8)) == hash
  expect parse_hash("0x{hash.hex(1)}".upper_ascii()) == hash
}

test "other words aren't hashes" {
  expect parse_hash(each("", "0x", "beef", "3214735720", "0x123456789", "+1234567", "abcdefgh"))
    is none
}

test "names come without line endings, blank lines or a byte-order mark" {
  expect parse_names("\u{feff}a\r\n\n \t\nb c ").join("|") == "a|b c "
}

test "a name that can't be printed is refused" {
  expect parse_names("a\n\nb\tc") fails BadLine { number: 3, problem: :unprintable }
  expect parse_names([0xff]) fails BadLine { number: 1, problem: :unprintable }
}

test "a byte-order mark after a space doesn't pass for a blank line" {
  expect parse_names("a\n \u{feff}") fails BadLine { number: 2, problem: :run_together }
}

test "a report's hashes are its whole words of the right size" {
  report = "12:00:01 error 0x5: no asset_DEADBEEF (hash=0xc0ffee) at 0x00007ffd12345678\n0000002a"
  expect hashes_in(report) == [0xdead_beef, 0x00c0_ffee, 42]
}

// Some of the ways in which a log writes the escape before a color code.
const escapes: List<Text> = ["\u{1b}", `\u001b`, `\033`, `\x1b`, `\e`, "^[", "ESC", "#033", ""]

// What a report has between its words. A code's parameters are digits and semicolons.
type Gap = space | escaped(letter: u8) | code(escape: u8, parameters: List<u8>, erases: Bool)

// Returns the gap as it's written, and with a space in place of its code.
fn Gap.texts(self) -> (Text, Text) {
  match self {
    :space => (" ", " ")
    :escaped(letter) => ([`\n`, `\r`, `\t`][letter % 3], " ")
    :code(escape, parameters, erases) => {
      before = escapes[Int(escape) % escapes.size]

      // Nine could hold a word of eight digits, which has a test of its own.
      middle = parameters.first_items(8).map(n => "{"0123456789;;;".char_list()[n % 13]}").join("")
      ("{before}[{middle}{if erases { "K" } else { "m" }}", "{before} ")
    }
  }
}

// The first four are hashes, if they have enough digits.
fn spellings(n: u32) -> List<Text> {
  full = n.hex(8)
  [full, "0x{full}", "0X{full.upper_ascii()}", "0x{n.hex(1)}"]
    + ["0x{full}u", "0x00000000{full}", "m{full}", "1K{full}", "n0x{full}", "missing", ""]
}

test "a report gives the same hashes as it would with spaces for its color codes and escapes" (
  items: List<(Gap, u32, u8)>,
) {
  var report = "", spaced = ""
  for (gap, number, pick) in items {
    (written, plain) = gap.texts()
    words = spellings(number)
    word = words[Int(pick) % words.size]
    report.add(written + word)
    spaced.add(plain + word)
  }

  whole_words = spaced.split_in(ascii_set(" \u{1b}\\^[#")).filter(word => word.size >= 8)
  expect hashes_in(report) == whole_words.filter_map(word => parse_hash(word))
}

test "what only looks like a color code or an escape doesn't start a hash" {
  before = each("m", "1;31m", "]1m", "[1 m", "[1xm", "[1M", "[1k", "[1mm", "n", `\a`, `\nn`, `\1m`)
  expect hashes_in("{before}0x792FB870").is_empty()
}

test "a word of eight digits counts even inside a color code" {
  expect hashes_in("[20270108;1m0xc0ffee") == [0x2027_0108, 0x00c0_ffee]
}
