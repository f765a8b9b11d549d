import ./hash { Algorithm }
import ./model { Fragment, name_of }
import ./state_table { StateTable }
import ./tally { Targets }

table Ending | text: Str {
  line_feed  | "\n"
  both       | "\r\n"
  blank_line | "\n \u{3000}\t\n"
  space      | "\n "
  marks      | "\n\u{feff}\u{feff}"
  nothing    | ""
}

table Flaw | bytes: List<u8> {
  harmless | []
  tab      | [9]
  return_  | [13]
  delete   | [127]
  not_utf8 | [0xff]
  reversal | [0xe2, 0x80, 0xae]
  mark     | [0xef, 0xbb, 0xbf]
  padding  | List.filled(1000, u8('x'))
}

type PartCount = Int where 1 <= it <= 5

fn file_of(lines: [(List<Fragment>, Ending)], has_mark: Bool) -> List<u8> {
  text = lines.map(((fragments, ending)) => name_of(fragments) + ending.text).join("")
  concat([if has_mark { input.byte_order_mark } else { "" }, text])
}

// Every name is a target, so the matches are all the names that were read.
fn expect_same_as_plain(file: [u8], count: Int, piece: Int) {
  names = input.parse_names(file) catch BadLine(bad) {
    expect of_bytes(file, Survey { depth: :groups }, count, piece) fails BadLine {
      number: bad.number,
      problem: bad.problem,
    }

    return
  }

  hashes = StateTable.new(names.map(name => Algorithm.djb2.hash(name)) + [0])
  targets = Targets { algorithm: :djb2, hashes }
  summaries = of_bytes(file, Survey { depth: :groups, targets }, count, piece)
  expect summaries.flat_map(summary => summary.matches) == names
  expect summaries.sum(summary => summary.name_count) == names.size
}

test "however a file is cut up, it has the names that a plain reading finds" (
  lines: List<(List<Fragment>, Ending)>,
  has_mark: Bool,
  count: PartCount,
  piece: u8,
) {
  expect_same_as_plain(file_of(lines, has_mark), count, 1 + Int(piece))
}

test "a line is refused where a plain reading refuses it" (
  lines: List<(List<Fragment>, Ending)>,
  flaw: Flaw,
  place: u16,
  count: PartCount,
) {
  file = file_of(lines, false)
  at = Int(place) % (file.size + 1)
  expect_same_as_plain(concat([file[..at], flaw.bytes, file[at..]]), count, 100)
}
