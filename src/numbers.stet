// What was seen of the numbers at one place in some names, which is all that their range needs.
import ./strings { Padded }
import ./token { max_number_digits }

const number_limit = 10.pow(max_number_digits)

// From the top: the highest number, 4 bits for the sizes that have a leading zero, and 4 for all
// the sizes.
pub data Numbers { bits: u32 }

pub inline fn Numbers.of(digits: Padded) -> Numbers {
  require 1 <= digits.size <= max_number_digits

  // This moves the last digit to the third byte, and has zeros before the first.
  aligned = (digits.bytes.load_le32(0) & 0x0f_0f0f) <<% (8 * (max_number_digits - digits.size))
  value = (aligned & 15) * 100 + ((aligned >> 8) & 15) * 10 + ((aligned >> 16) & 15)
  sizes: u32 = if digits.bytes[0] == '0' { 0x11 } else { 0x01 }
  Numbers { bits: (value << 8) | (sizes << digits.size) }
}

pub inline fn Numbers.with_all(self, other: Numbers) -> Numbers {
  Numbers { bits: max(@bits, other.bits) | ((@bits | other.bits) & 0xff) }
}

// The numbers below `end`, in each width whose bit is set.
pub data Ranges { end: Int, widths: u32 }

// There's a range for each way that the numbers are padded. A lost asset is often a little past the
// known ones, so a range goes half as far again as they do, and on to a number that ends in 9.
pub inline fn Numbers.ranges(self) -> Ranges {
  highest = Int(@bits >> 8)
  shortest = u32(1) << @bits.trailing_zeros()
  Ranges {
    end: min((highest + highest / 2 + 1).round_up(10), number_limit),
    widths: ((@bits >> 4) & 15) | shortest,
  }
}

// A small number that's different for different ranges.
pub fn Ranges.id(self) -> Int { (@end / 10 - 1) * 16 + @widths }

pub const range_id_count = number_limit / 10 * 16

// The ranges as they're written between a pattern's braces.
pub fn Ranges.source(self) -> Text {
  List
    .filled_by(max_number_digits + 1, width => width)
    .filter(width => (@widths >> width) & 1 != 0)
    .map(width => "{0.zero_pad(width)}..{(@end - 1).zero_pad(width)}")
    .join("|")
}
