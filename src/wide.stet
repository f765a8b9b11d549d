// A slot with many choices, laid out so that each vector lane hashes a different one.
//
// A step mixes a byte only into the state's low bits. So if two states agree in those, the same
// text leads them to states that differ by their own difference times a power of the hash's
// factor. One row of states for the choices thus serves every start in that class, with one
// addition for each name.
part proofs/wide

import parallel
import ./buckets { Buckets }
import ./catalog { Catalog, Piece }
import ./hasher { Hasher, block_size }

pub const min_wide_count = 512
pub const max_row_size = 16 * block_size

// Some choices that are all the same size.
pub data Row { first: Size, count: Size, text_size: Size, first_column: Size }

// All the choices of one size.
pub data SameSize { first: Size, count: Size, text_size: Size }

pub type Wide {
  pub readonly sizes: List<SameSize>,
  pub readonly rows: List<Row>,
  pub readonly picks: List<u32>,   // The choices, in the rows' order.
  pub readonly places: List<u32>,  // Where each choice is in that order.
  pub readonly class_count: Size,
  // For each block of a row, the choices' first bytes, then their second and so on.
  columns: List<[u8; block_size]>,
}

pub fn Wide.new(catalog: Catalog, piece: Piece) -> Wide {
  claim result.holds(catalog, piece)

  wide = laid_out(catalog, piece)
  if not wide.check(catalog, piece) { panic("a wide slot's rows have all of its choices") }
  wide
}

// Each choice is in one lane of one row, and all its bytes are below the number of classes.
pub spec fn Wide.holds(self, catalog: Catalog, piece: Piece) -> Bool {
  @picks.size == @places.size == catalog.count_of(piece)
    and (@class_count == 128 or @class_count == 256)
    and (every pick, place in @places { place < @picks.size and @picks[place] == pick })
    and @has_rows_in_order()
    and every row in @rows { @has_row(row, catalog, piece) }
}

pub spec fn Wide.has_rows_in_order(self) -> Bool {
  @start_of(0) == 0 and every at, row in @rows { @start_of(at + 1) == row.first + row.count }
}

spec fn Wide.start_of(self, row: Int) -> Int { @rows.get(row)?.first else @picks.size }

pub spec fn Wide.has_row(self, row: Row, catalog: Catalog, piece: Piece) -> Bool {
  row.first + row.count <= @picks.size and every lane in 0..row.count {
    @has_lane(row, lane, catalog.text_at(piece, @picks[row.first + lane]))
  }
}

pub spec fn Wide.has_lane(self, row: Row, lane: Int, text: [u8]) -> Bool {
  text == @lane_text(row, lane)
    and text.size == row.text_size
    and every byte in text { byte < @class_count }
}

pub spec fn Wide.lane_text(self, row: Row, lane: Int) -> [u8] {
  first = row.first_column + lane / block_size * row.text_size
  if lane < 0 or first + row.text_size > @columns.size { return [] }
  @columns[first..first + row.text_size].map(column => column[lane % block_size])
}

// This reads the choices back, so that how they were laid out needs no proof.
fn Wide.check(self, catalog: Catalog, piece: Piece) -> Bool {
  claim if result { @holds(catalog, piece) }

  @picks.size == @places.size == catalog.choice_count(piece)
    and (@class_count == 128 or @class_count == 256)
    and (every pick, place in @places { place < @picks.size and @picks[place] == pick })
    and (@rows.first()?.first else @picks.size) == 0
    and every at, row in @rows {
      (@rows.get(at + 1)?.first else @picks.size) == row.first + row.count
        and @check_row(row, catalog, piece)
    }
}

fn Wide.check_row(self, row: Row, catalog: Catalog, piece: Piece) -> Bool {
  claim if result { @has_row(row, catalog, piece) }

  picks = @picks[row.first..row.first + row.count]
  for lane, pick in picks {
    text = catalog.choice(piece, pick)
    first = row.first_column + lane / block_size * row.text_size
    columns = @columns[first..first + row.text_size]
    if text.size != row.text_size or any at, byte in text {
      byte != columns[at][lane % block_size] or byte >= @class_count
    } {
      return false
    }
  }

  true
}

fn laid_out(catalog: Catalog, piece: Piece) -> Wide {
  text_sizes = List.filled_by(catalog.choice_count(piece), pick => catalog.choice(piece, pick).size)
  by_size = Buckets.of(
    (text_sizes.max() else 0) + 1,
    text_sizes.size,
    pick => text_sizes[pick],
    pick => u32(pick),
  )

  var sizes = List<SameSize>(), rows = List<Row>(), column_count = 0
  for text_size in 0..by_size.starts.size - 1 {
    (start, end) = (by_size.starts[text_size], by_size.starts[text_size + 1])
    if start < end {
      sizes.push(SameSize { first: start, count: end - start, text_size })
    }

    for first in start..end by max_row_size {
      count = min(max_row_size, end - first)
      rows.push(Row { first, count, text_size, first_column: column_count })
      column_count += count.ceil_div(block_size) * text_size
    }
  }

  var columns = List.filled(column_count, [u8(0); block_size]), all_bits: u8 = 0
  for row in rows {
    for lane, pick in by_size.items[row.first..row.first + row.count] {
      first = row.first_column + lane / block_size * row.text_size
      for at, byte in catalog.choice(piece, pick) {
        columns[first + at][lane % block_size] = byte
        all_bits |= byte
      }
    }
  }

  var places = List.filled(text_sizes.size, u32(0))
  for place, pick in by_size.items { places[pick] = u32(place) }
  Wide {
    sizes,
    rows,
    picks: by_size.items,
    places,
    class_count: if all_bits < 128 { 128 } else { 256 },
    columns,
  }
}

pub inline fn Wide.class_of(self, state: u32) -> Int { Int(state) & (@class_count - 1) }

// Computes the states that the row's choices lead to from one start, in whole blocks.
pub simd fn Wide.fill(self, hasher: Hasher, row: Row, start: u32, edit states: [u32]) {
  claim row.count <= states.size
  claim every lane in 0..row.count { states[lane] == hasher.through(start, @lane_text(row, lane)) }

  hasher.specialized(special => {
    var first = row.first_column
    for at in 0..row.count by block_size {
      invariant special == hasher and at <= states.size
      invariant first == row.first_column + at / block_size * row.text_size
      invariant every lane in 0..at {
        states[lane] == special.through(start, @lane_text(row, lane))
      }

      lanes = special.run_columns(start, @columns[first..first + row.text_size])
      states[at..at + block_size].copy_from(lanes)
      first += row.text_size
    }
  })
}

// The same for all the rows, one after another.
pub fn Wide.fill_all(self, hasher: Hasher, start: u32, edit states: [u32]) {
  claim if @has_rows_in_order() {
    every row in @rows { @is_filled(row, states, hasher, start) }
  }

  for row in @rows { @fill(hasher, row, start, edit states[row.first..]) }
}

pub spec fn Wide.is_filled(self, row: Row, states: [u32], hasher: Hasher, start: u32) -> Bool {
  row.first + row.count <= states.size and every place in row.first..row.first + row.count {
    states[place] == hasher.through(start, @lane_text(row, place - row.first))
  }
}

// After `fill_all`, each choice's state is at its place.
pub proof fn fills_each_choice(
  wide: Wide,
  catalog: Catalog,
  piece: Piece,
  states: [u32],
  hasher: Hasher,
  start: u32,
) {
  require wide.holds(catalog, piece),
    every row in wide.rows { wide.is_filled(row, states, hasher, start) }
  claim every pick, place in wide.places {
    place < states.size and states[place] == hasher.through(start, catalog.text_at(piece, pick))
  }

  fills_first_rows(wide, catalog, piece, states, hasher, start, wide.rows.size)
}

// The catalog, with the wide slots of the patterns that are being swept.
pub type Material { pub readonly catalog: read Catalog, pub readonly wides: Map<u32, Wide> }
  claim every code, wide in @wides { wide.holds(@catalog, Piece { code }) }

pub fn Material.new(catalog: Catalog, wide_slots: [Piece] = []) -> Material {
  wides = parallel.map(wide_slots, piece => (piece.code, Wide.new(catalog, piece)))
  Material { catalog, wides: Map.of_pairs(wides) }
}

pub inline fn Material.wide(self, piece: Piece) -> read Wide? {
  claim if result is some(wide) { wide.holds(@catalog, piece) }

  if @catalog.choice_count(piece) < min_wide_count { none } else { @wides.get(piece.code) }
}
