// Reads a file of known names on all cores, each of which takes a part of it a piece at a time.
import cores
import io
import parallel
import ./input { BadLine }
import ./strings { Padded, padding }
import ./summary { Summary, summarize }
import ./tally { Survey, Tally }

// A piece stays in the core's cache, and a smaller part isn't worth a core.
const piece_size = 1 << 16
const min_part_size = 1 << 19

// Returns a summary of each part of the file, in order.
pub fn of_file(path: Path, survey: Survey) -> List<Summary> {
  // Whatever is wrong with the path, `io.read` will say.
  before = io.stat(path) catch _ { none }
  if before is some(stat) and stat.kind is :file and stat.size >= 2 * min_part_size {
    file = io.open(path)
    count = part_count(stat.size)
    summaries = cores.map(List.filled_by(count, number => number), number => {
      read_part(
        Part { number, count, file_size: stat.size },
        survey,
        piece_size,
        (at, edit into) => { file.read_at(at, edit into) },
      )
    })

    // If the file was changed meanwhile, the parts may not belong together.
    if file.stat() == stat { return checked(summaries) }
  }

  bytes = io.read(path)
  of_bytes(bytes, survey, part_count(bytes.size))
}

fn part_count(file_size: Int) -> Int { (file_size / min_part_size).clamp(1, cores.count()) }

pub fn of_bytes(bytes: [u8], survey: Survey, count: Int, piece: Int = piece_size) -> List<Summary> {
  checked(parallel.filled_by(count, number => {
    read_part(Part { number, count, file_size: bytes.size }, survey, piece, (at, edit into) => {
      size = min(into.size, bytes.size - at)
      into[..size].copy_from(bytes[at..at + size])
      size
    })
  }))
}

fn checked(take summaries: List<Summary>) -> List<Summary> {
  var number = 0
  for summary in summaries {
    number += summary.line_count
    if summary.problem is some(problem) { fail BadLine { number, problem } }
  }

  summaries
}

type Part { number: Int, count: Int, file_size: Int }

fn read_part<E>(
  part: Part,
  survey: Survey,
  piece: Int,
  read_at: fn(Int, edit [u8]) -> Int fails E,
) -> Summary {
  var at = start_of(part, read_at)
  end = start_of(Part { ..part, number: part.number + 1 }, read_at)

  var tally = Tally.new(), buffer = List<u8>(), held = 0
  while at < end and tally.problem is none {
    wanted = min(piece, end - at)
    buffer.grow_to(held + wanted + 1 + padding, 0)
    var filled = held + read_at(at, edit buffer[held..held + wanted])
    at += wanted
    if at == end and filled > 0 and buffer[filled - 1] != '\n' {
      buffer[filled] = '\n'
      filled += 1
    }

    // The start of a line is held over until its end has been read.
    size = buffer[held..filled].find_last('\n').map(last => held + last + 1) else 0
    if size > 0 {
      tally.add_lines(Padded { bytes: buffer, size }, survey)
      buffer.copy_items(size, 0, filled - size)
    }

    held = filled - size
  }

  summarize(tally)
}

// A part starts after the first line feed in its share of the file.
fn start_of<E>(part: Part, read_at: fn(Int, edit [u8]) -> Int fails E) -> Int {
  if part.number == 0 { return 0 }

  var window = [u8(0); 256]
  for at in part.file_size * part.number / part.count..part.file_size by window.size {
    size = read_at(at, edit window)
    if window[..size].find('\n') is some(found) { return min(at + found + 1, part.file_size) }
  }

  part.file_size
}
