// A slot with many choices, laid out so that each vector lane hashes a different one.
//
// A step mixes a byte only into the state's low bits. So if two states agree in those, the same
// text leads them to states that differ by their own difference times a power of the hash's
// factor. One row of states for the choices thus serves every start in that class, with one
// addition for each name.
import ./buckets { Buckets }
import ./catalog { Catalog, Piece }
import ./hasher { Hasher, block_size }

pub const min_wide_count = 512
pub const max_row_size = 16 * block_size

// Some choices that are all the same size.
pub data Row { first: Size, count: Size, text_size: Size, first_column: Size }

// All the choices of one size.
pub data SameSize { first: Size, count: Size, text_size: Size }

pub type Wide {
  pub readonly sizes: List<SameSize>,
  pub readonly rows: List<Row>,
  pub readonly picks: List<u32>,   // The choices, in the rows' order.
  pub readonly places: List<u32>,  // Where each choice is in that order.
  pub readonly class_count: Size,
  // For each block of a row, the choices' first bytes, then their second and so on.
  columns: List<[u8; block_size]>,
}

pub fn Wide.new(catalog: Catalog, piece: Piece) -> Wide {
  text_sizes = List.filled_by(catalog.choice_count(piece), pick => catalog.choice(piece, pick).size)
  by_size = Buckets.of(
    (text_sizes.max() else 0) + 1,
    text_sizes.size,
    pick => text_sizes[pick],
    pick => u32(pick),
  )

  var sizes = List<SameSize>(), rows = List<Row>(), column_count = 0
  for text_size in 0..by_size.starts.size - 1 {
    (start, end) = (by_size.starts[text_size], by_size.starts[text_size + 1])
    if start < end {
      sizes.push(SameSize { first: start, count: end - start, text_size })
    }

    for first in start..end by max_row_size {
      count = min(max_row_size, end - first)
      rows.push(Row { first, count, text_size, first_column: column_count })
      column_count += count.ceil_div(block_size) * text_size
    }
  }

  var columns = List.filled(column_count, [u8(0); block_size]), all_bits: u8 = 0
  for row in rows {
    for lane, pick in by_size.items[row.first..row.first + row.count] {
      first = row.first_column + lane / block_size * row.text_size
      for at, byte in catalog.choice(piece, pick) {
        columns[first + at][lane % block_size] = byte
        all_bits |= byte
      }
    }
  }

  var places = List.filled(text_sizes.size, u32(0))
  for place, pick in by_size.items { places[pick] = u32(place) }
  Wide {
    sizes,
    rows,
    picks: by_size.items,
    places,
    class_count: if all_bits < 128 { 128 } else { 256 },
    columns,
  }
}

pub inline fn Wide.class_of(self, state: u32) -> Int { Int(state) & (@class_count - 1) }

// Computes the states that the row's choices lead to from one start, in whole blocks.
pub simd fn Wide.fill(self, hasher: Hasher, row: Row, start: u32, edit states: [u32]) {
  hasher.specialized(special => {
    var first = row.first_column
    for at in 0..row.count by block_size {
      lanes = special.run_columns(start, @columns[first..first + row.text_size])
      states[at..at + block_size].copy_from(lanes)
      first += row.text_size
    }
  })
}

// The same for all the rows, one after another.
pub fn Wide.fill_all(self, hasher: Hasher, start: u32, edit states: [u32]) {
  for row in @rows { @fill(hasher, row, start, edit states[row.first..]) }
}

// The catalog, with the wide slots of the patterns that are being swept.
pub data Material { catalog: read Catalog, wides: Map<u32, Wide> }

pub inline fn Material.wide(self, piece: Piece) -> read Wide? {
  if @catalog.choice_count(piece) < min_wide_count { none } else { @wides.get(piece.code) }
}
