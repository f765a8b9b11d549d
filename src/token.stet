// Splits an asset's name into the parts that vary from one name to the next.
import masks
import ./strings { Padded }

pub type Case = lower | capitalized | upper

// Separators and the extension are fixed. A long number's first group of digits is a `number`, and
// each later one is a `digit_group`.
pub type Kind = fixed | word(Case) | number | digit_group | language

// A byte that stands for a kind of token. UTF-8 never has these.
pub table marker(kind: Kind) -> u8 {
  :fixed              => 0xf8
  :word(:lower)       => 0xf9
  :word(:capitalized) => 0xfa
  :word(:upper)       => 0xfb
  :number             => 0xfc
  :language           => 0xfd
  :digit_group        => 0xfe
}

table kind_of_marker(byte: u8) -> Kind? {
  0xf9 => :word(:lower)
  0xfa => :word(:capitalized)
  0xfb => :word(:upper)
  0xfc => :number
  0xfd => :language
  0xfe => :digit_group
  else => none
}

// A longer number is split into groups, as thousands are, so that the search can cut between them.
pub const max_number_digits = 3

// This leaves out "hi", "id" and "no", which are more often words in an asset's name.
pub const language_codes: List<Text> = [
  "ar", "cs", "da", "de", "el", "en", "es", "fi", "fr", "he", "hu", "it", "ja",
  "ko", "nb", "nl", "pl", "pt", "ro", "ru", "sv", "th", "tr", "uk", "vi", "zh",
]

const other_language_names: List<Text> = [
  "cn", "jp", "kr", "chinese", "english", "french", "german", "italian", "japanese", "korean",
  "polish", "portuguese", "russian", "spanish",
]

const languages = language_codes + other_language_names

// For each size of word, a bit for each letter that a language of that size starts with.
const language_initials: List<u32> = List.filled_by(16, size => {
  var initials: u32 = 0
  for name in languages {
    initials |= if name.size == size { letter_bit(name[0]) } else { 0 }
  }

  initials
})

// A word in this case. Only the ASCII letters change.
pub spec fn Case.applied(self, word: [u8]) -> [u8] {
  range_list(0, word.size).map(at => {
    is_capital = self is :upper or (self is :capitalized and at == 0)
    if is_capital { word[at].upper_ascii() } else { word[at].lower_ascii() }
  })
}

pub fn Case.apply(self, word: Str) -> Text {
  claim result.bytes == @applied(word.bytes)

  match self {
    :lower => word.lower_ascii()
    :upper => word.upper_ascii()
    :capitalized => {
      initial = word.first_bytes(1)
      initial.upper_ascii() + word[initial.size..].lower_ascii()
    }
  }
}

// What `apply` makes of the byte at this place in a word.
pub inline fn Case.byte_at(self, at: Int, byte: u8) -> u8 {
  if self is :upper or (self is :capitalized and at == 0) {
    byte.upper_ascii()
  } else {
    byte.lower_ascii()
  }
}

pub inline fn is_slash(byte: u8) -> Bool { (byte == '/') | (byte == '\\') }

// Visits the place of each byte that passes the test, a block at a time.
pub inline fn each_where(text: Padded, test: fn(u8) -> Bool, visit: fn(Size)) {
  var at: Size = 0
  while at < text.size {
    block = text.bytes[at..at + 64]
    var passed =
      masks.bitmask_x64(k => test(block[k])) & (u64.max_value() >> max(at + 64 - text.size, 0))
    while passed != 0 {
      visit(at + passed.trailing_zeros())
      passed &= passed - 1
    }

    at += 64
  }
}

// Where a name's last slash ends.
pub inline fn folders_size(name: Padded) -> Size {
  var size: Size = 0
  each_where(name, byte => is_slash(byte), at => size = at + 1)
  size
}

// Visits the markers in a form.
pub inline fn each_marker(form: Padded, visit: fn(Size, Kind)) {
  each_where(
    form,
    byte => byte >= marker(:fixed),
    at => {
      visit(at, kind_of_marker(form.bytes[at]) else panic("a fixed token has no marker"))
    },
  )
}

// Returns where a file's extension starts, or the name's size if it has none. `last_dot` is
// negative if it has no dot. In "movie.001", the digits are a number and not an extension.
pub inline fn stem_size(file_name: Padded, last_dot: Int) -> Size {
  if last_dot < 0 { return file_name.size }
  if last_dot + 1 < file_name.size and not is_digit(file_name.bytes[last_dot + 1]) {
    return last_dot
  }

  is_number = run_end(file_name, last_dot + 1, byte => is_digit(byte)) == file_name.size
  if is_number { file_name.size } else { last_dot }
}

// Visits the tokens of a file's stem, or of the folders before it. No token crosses a slash, so the
// two can be split separately.
pub inline fn each_token(text: Padded, visit: fn(Kind, Padded)) {
  var at: Size = 0
  while at < text.size {
    first = text.bytes[at]
    if is_letter[first] {
      (case, end) = word_at(text, at)
      if language_end(text, at, end) is some(suffix_end) {
        visit(:language, text.part(at, suffix_end))
        at = suffix_end
      } else {
        visit(:word(case), text.part(at, end))
        at = end
      }
    } else if is_digit(first) {
      end = run_end(text, at, byte => is_digit(byte))
      var groups_start = end
      while groups_start - at > max_number_digits { groups_start -= max_number_digits }
      visit(:number, text.part(at, groups_start))
      at = groups_start
      while at < end {
        visit(:digit_group, text.part(at, at + max_number_digits))
        at += max_number_digits
      }
    } else {
      visit(:fixed, text.part(at, at + 1))
      at += 1
    }
  }
}

// Returns the case of the word that starts at a letter, and where it ends.
inline fn word_at(text: Padded, start: Size) -> (Case, Size) {
  if not is_capital(text.bytes[start]) {
    return (:lower, run_end(text, start, byte => is_small_letter(byte)))
  }

  capitals_end = run_end(text, start, byte => is_capital(byte))
  end = run_end(text, capitals_end, byte => is_small_letter(byte))
  if end == capitals_end { return (:upper, end) }
  if capitals_end == start + 1 { return (:capitalized, end) }
  (:upper, capitals_end - 1)  // In "HUDIcon", the last capital starts the next word.
}

inline fn run_end(text: Padded, start: Size, belongs: fn(u8) -> Bool) -> Size {
  block = text.bytes[start..start + 32]
  var end = start + masks.bitmask_x32(k => not belongs(block[k])).trailing_zeros()
  if end == start + 32 {
    while end < text.size and belongs(text.bytes[end]) { end += 1 }
  }

  min(end, text.size)
}

// Everything outside ASCII counts as one, so a word never ends inside a character.
inline fn is_small_letter(byte: u8) -> Bool { (byte -% 'a' < 26) | (byte >= 0x80) }

const is_letter: List<Bool> =
  List.filled_by(256, byte => is_small_letter(u8(byte)) or is_capital(u8(byte)))

inline fn is_capital(byte: u8) -> Bool { byte -% 'A' < 26 }
inline fn is_digit(byte: u8) -> Bool { byte -% '0' < 10 }
inline fn letter_bit(letter: u8) -> u32 { u32(1) << (letter & 31) }

// A language only counts as a suffix, at the end of a folder's name or a file's. It may have a
// region, as "pt-BR" does.
inline fn language_end(text: Padded, start: Size, word_end: Size) -> Size? {
  initials = language_initials[min(word_end - start, 15)]
  if initials & letter_bit(text.bytes[start]) == 0 { return none }

  rest = text.text()[word_end..]
  has_region = rest is ['-' | '_', a, b, ..] and a.is_letter() and b.is_letter()
  region_size = if has_region { 3 } else { 0 }
  is_suffix = rest.size == region_size or is_slash(rest[region_size])
  if is_suffix and is_language(text.bytes[start..word_end]) { word_end + region_size } else { none }
}

// For each letter, a bit for each second letter that makes a language's code with it.
const code_endings: List<u32> = List.filled_by(32, first => {
  var endings: u32 = 0
  for name in languages {
    if name.size == 2 and name[0] & 31 == first { endings |= letter_bit(name[1]) }
  }

  endings
})

fn is_language(word: [u8]) -> Bool {
  if word is [first, second] {
    return first < 0x80 and code_endings[first & 31] & letter_bit(second) != 0
  }

  other_language_names.any(name => word.equals_no_case_ascii(name))
}
