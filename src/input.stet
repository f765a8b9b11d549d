// Makes sense of what the user supplies.

// A hash is 8 hex digits, or 0x and up to 8. Fewer digits without the 0x are more likely a decimal
// number or a word.
pub fn parse_hash(word: [u8]) -> u32? {
  prefixed = word.strip_prefix("0x") else word.strip_prefix("0X")
  digits = prefixed else word
  if digits.size > 8 or (prefixed is none and digits.size < 8) { return none }
  u32(try digits.parse_digits(16))
}
