// The plain tokenizer, which the tests compare the fast one with.
import ./token { Case, Kind, language_codes, max_number_digits }

pub data Token { kind: Kind, text: Str, is_in_folder: Bool }

const other_language_names: List<Text> = [
  "cn", "jp", "kr", "chinese", "english", "french", "german", "italian", "japanese", "korean",
  "polish", "portuguese", "russian", "spanish",
]

const slashes = ascii_set("/\\")
const digits = ascii_set_where(c => c is '0'..='9')
const capitals = ascii_set_where(c => c is 'A'..='Z')

pub fn tokenize(name: Str) -> List<Token> {
  file_start = name.bytes.find_last_where(byte => slashes.has(byte)).map(at => at + 1) else 0
  stem = name[..name.size - extension(name[file_start..]).size]

  var tokens = List<Token>(), at = 0
  while at < stem.size {
    is_mid_number = at > 0 and stem[at - 1].is_digit() and stem[at].is_digit()
    (kind, size) = if is_mid_number {
      (Kind.digit_group, max_number_digits)
    } else {
      first_token(stem[at..])
    }

    tokens.push(Token { kind, text: stem[at..at + size], is_in_folder: at < file_start })
    at += size
  }

  if at < name.size {
    tokens.push(Token { kind: :fixed, text: name[at..], is_in_folder: false })
  }

  tokens
}

// This includes the dot. In "movie.001", the digits are a number and not an extension.
fn extension(file_name: Str) -> Str {
  dot = file_name.find_last('.') else return ""
  if file_name.skip(dot + 1, digits) == file_name.size { "" } else { file_name[dot..] }
}

// Returns the kind and the size of the token that the text starts with.
fn first_token(text: [u8]) -> (Kind, Int) {
  require text.size > 0

  if text[0].is_digit() {
    return (:number, (text.skip(0, digits) - 1) % max_number_digits + 1)
  }

  (case, size) = first_word(text) else return (:fixed, 1)
  if language_size(text[..size], text[size..]) is some(total) { return (:language, total) }
  (:word(case), size)
}

fn first_word(text: [u8]) -> (Case, Int)? {
  capital_count = text.skip(0, capitals)
  var end = capital_count
  while end < text.size and is_small_letter(text[end]) { end += 1 }

  if end == 0 { return none }
  if end == capital_count { return (:upper, end) }
  match capital_count {
    0 => (:lower, end)
    1 => (:capitalized, end)
    else => (:upper, capital_count - 1)  // In "HUDIcon", the last capital starts the next word.
  }
}

// Everything outside ASCII counts as one, so a word never ends inside a character.
fn is_small_letter(byte: u8) -> Bool { byte is 'a'..='z' or byte >= 0x80 }

// A language only counts as a suffix, at the end of a folder's name or a file's. It may have a
// region, as "pt-BR" does.
fn language_size(word: [u8], rest: [u8]) -> Int? {
  has_region = rest is ['-' | '_', a, b, ..] and a.is_letter() and b.is_letter()
  region_size = if has_region { 3 } else { 0 }
  is_suffix = rest.size == region_size or slashes.has(rest[region_size])
  if is_suffix and is_language(word) { word.size + region_size } else { none }
}

fn is_language(word: [u8]) -> Bool {
  language_codes.any(code => word.equals_no_case_ascii(code))
    or other_language_names.any(name => word.equals_no_case_ascii(name))
}
