// A slot with many choices, laid out so that each vector lane hashes a different one.
//
// A step mixes a byte only into the state's low bits. So if two states agree in those, the same
// text leads them to states that differ by their own difference times a power of the hash's
// factor. One row of states for the choices thus serves every start in that class, with one
// addition for each name.
import ./buckets { Buckets }
import ./catalog { Catalog, Piece }
import ./hasher { Hasher, block_size }

pub const min_wide_count = 512
pub const max_row_size = 16 * block_size

// Some choices that are all the same size.
pub data Row { first: Size, count: Size, text_size: Size, first_byte: Size }

pub type Wide {
  pub readonly rows: List<Row>,
  pub readonly picks: List<u32>,  // The choices, in the rows' order.
  pub readonly class_count: Size,
  // For each block of a row, the choices' first bytes, then their second and so on.
  bytes: List<u8>,
}

pub fn Wide.new(catalog: Catalog, piece: Piece) -> Wide {
  sizes = List.filled_by(catalog.choice_count(piece), pick => catalog.choice(piece, pick).size)
  by_size = Buckets.of((sizes.max() else 0) + 1, sizes.size, pick => sizes[pick], pick => u32(pick))

  var rows = List<Row>(), byte_count = 0
  for text_size in 0..by_size.starts.size - 1 {
    end = by_size.starts[text_size + 1]
    for first in by_size.starts[text_size]..end by max_row_size {
      count = min(max_row_size, end - first)
      rows.push(Row { first, count, text_size, first_byte: byte_count })
      byte_count += count.round_up(block_size) * text_size
    }
  }

  var bytes = List.filled(byte_count, u8(0))
  for row in rows {
    for lane, pick in by_size.items[row.first..row.first + row.count] {
      start = row.first_byte + lane / block_size * block_size * row.text_size + lane % block_size
      for at, byte in catalog.choice(piece, pick) { bytes[start + at * block_size] = byte }
    }
  }

  class_count = if bytes.is_ascii() { 128 } else { 256 }
  Wide { rows, picks: by_size.items, class_count, bytes }
}

pub inline fn Wide.class_of(self, state: u32) -> Int { Int(state) & (@class_count - 1) }

// Computes the states that the row's choices lead to from one start, in whole blocks.
pub simd fn Wide.fill(
  self,
  hasher: Hasher,
  row: Row,
  start: u32,
  edit states: [u32; max_row_size],
) {
  for first in 0..row.count by block_size {
    columns = @bytes[row.first_byte + first * row.text_size..]
    var lanes = [start; block_size]
    hasher.each_place(row.text_size, at => {
      column = columns[at * block_size..(at + 1) * block_size]
      hasher.step(edit lanes, k => column[k])
    })

    states[first..first + block_size].copy_from(lanes)
  }
}

// The catalog, with the wide slots of the patterns that are being swept.
pub data Material { catalog: read Catalog, wides: Map<u32, Wide> }

pub inline fn Material.wide(self, piece: Piece) -> read Wide? {
  if @catalog.choice_count(piece) < min_wide_count { none } else { @wides.get(piece.code) }
}
