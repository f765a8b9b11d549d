// Makes sense of what the user supplies.

pub const byte_order_mark = "\u{feff}"
const letters_and_digits = ascii_set_where(c => c is '0'..='9' | 'a'..='z' | 'A'..='Z')
const decimal_digits = ascii_set("0123456789")
const color_parameters = ascii_set("0123456789;")

// A hash is 8 hex digits, or 0x and up to 8. Fewer digits without the 0x are more likely a decimal
// number or a word.
pub fn parse_hash(word: [u8]) -> u32? {
  prefixed = word.strip_prefix("0x") else word.strip_prefix("0X")
  digits = prefixed else word
  if digits.size > 8 or (prefixed is none and digits.size < 8) { return none }
  u32(try digits.parse_digits(16))
}

// Returns the words of an error report that are written as hashes, apart from short ones such as
// 0x5, which are nearly always something else.
pub fn hashes_in(report: [u8]) -> List<u32> {
  var hashes = List<u32>(), at = 0
  while at < report.size {
    end = report.skip(at, letters_and_digits)
    if end - at >= 8 {
      word = report[end_of_code(report, at)..end]
      if word.size >= 8 and parse_hash(word) is some(hash) { hashes.push(hash) }
    }

    at = end + 1
  }

  hashes
}

// An escape such as \n and a color code such as [1;31m end in a letter, so they run into the word
// that follows. Returns where the word that seems to start at `at` really does.
fn end_of_code(report: [u8], at: Size) -> Size {
  if report.get(at - 1) == '\\' and report[at] is 'n' | 'r' | 't' { return at + 1 }

  letter = report.skip(at, decimal_digits)
  if report.get(letter) is not some('m' | 'K') { return at }
  opening = report[..at].find_last_where(byte => not color_parameters.has(byte)) else return at
  if report[opening] == '[' { letter + 1 } else { at }
}

// Whether a text starts with the byte-order mark of UTF-16 or UTF-32. `hashes_in` would see none of
// its hashes.
pub fn has_wide_mark(start: [u8]) -> Bool {
  start is [0xff, 0xfe, ..] | [0xfe, 0xff, ..] | [0, 0, 0xfe, 0xff, ..]
}

// A name with a control character, or with a stand-in for a byte that isn't UTF-8, couldn't be
// printed as it was hashed.
pub type Printable = Text where is_printable(it), "must be printable UTF-8"

fn is_printable(text: Str) -> Bool { not text.chars.any(c => c.is_unsafe_to_print()) }

// In bytes. A longer line is most likely many names, as in a manifest.
pub const max_name_size = 1024

pub type Problem = too_long | unprintable | run_together

pub fn Problem.message(self) -> Text {
  match self {
    :too_long =>
      "a name must be at most {max_name_size.with_commas()} bytes, and each name needs its own line"
    :unprintable => "a name must be printable UTF-8"
    :run_together => "a byte-order mark inside a line means that two names have run together"
  }
}

pub data BadLine { number: Int, problem: Problem }

pub type LineKind = name | blank | bad(Problem)

// The size of the byte-order marks that a line starts with. Any line may have some, if files have
// been joined.
pub inline fn marks_size(line: [u8]) -> Size {
  var size: Size = 0
  while line[size..].starts_with(byte_order_mark) { size += byte_order_mark.size }
  size
}

// The line comes without those marks and its ending.
pub fn line_kind(line: [u8]) -> LineKind {
  text = line.utf8()
  has_mark = line.contains(byte_order_mark)  // `is_blank` would take it for a space.
  if text?.is_blank() == true and not has_mark { return :blank }
  if line.size > max_name_size { return :bad(:too_long) }
  name = text else return :bad(:unprintable)
  if not is_printable(name) { return :bad(:unprintable) }
  if has_mark { :bad(:run_together) } else { :name }
}

// Returns the lines that aren't blank, exactly as they're written.
pub fn parse_names(file: [u8]) -> List<Text> {
  var names = List<Text>(), number = 0
  for line in file.split('\n') {
    number += 1
    unmarked = line[marks_size(line)..]
    name = unmarked.strip_suffix("\r") else unmarked
    match line_kind(name) {
      :name => names.push(name.utf8_lossy())
      :blank => {}
      :bad(problem) => fail BadLine { number, problem }
    }
  }

  names
}
