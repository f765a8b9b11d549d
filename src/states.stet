// Hashes every way to fill a run of pieces.
//
// The states are numbered as a Half's are: the lowest digit picks the starting state, and the
// others pick a choice in each piece, in the order that they're hashed.
import ./catalog { Catalog, Piece }
import ./hasher { Hasher, block_size }
import ./wide { Material, Wide, max_row_size }

pub type States {
  pub readonly size: Size = 0,
  pub readonly padded: List<u32> = [],  // A block longer than the states, or more.
  spare: List<u32> = [],
}

pub fn States.new() -> States { States {} }

pub fn States.values(self) -> [u32] { @padded[..@size] }

// Replaces the states with those that the starts lead to.
pub simd fn States.expand(
  edit self,
  hasher: Hasher,
  starts: [u32],
  material: Material,
  pieces: [Piece],
) {
  catalog = material.catalog
  @size = starts.size
  @padded.grow_to(@size + block_size, 0)
  @padded[..@size].copy_from(starts)
  hasher.each_place(pieces.size, at => {
    piece = pieces[at]
    if @size == 1 and catalog.choice_count(piece) == 1 {
      @padded[0] = hasher.run<1>(@padded, catalog.choice(piece, 0))[0]
    } else if @size < block_size / 2 and material.wide(piece) is some(wide) {
      @add_wide(hasher, wide)
    } else {
      @add_piece(hasher, catalog, piece)
    }
  })
}

inline fn States.add_piece(edit self, hasher: Hasher, catalog: Catalog, piece: Piece) {
  count = catalog.choice_count(piece)
  @spare.grow_to(@size * count + block_size, 0)
  for pick in 0..count {
    text = catalog.choice(piece, pick)
    edit out = @spare[pick * @size..]
    if @size <= 16 {
      out[..16].copy_from(hasher.run<16>(@padded, text))
    } else {
      for at in 0..@size by block_size {
        out[at..at + block_size].copy_from(hasher.run<block_size>(@padded[at..], text))
      }
    }
  }

  @size *= count
  swap(edit @padded, edit @spare)
}

// With too few states to fill the lanes, each lane takes a choice.
fn States.add_wide(edit self, hasher: Hasher, wide: Wide) {
  size = @size
  @spare.grow_to(size * wide.picks.size + block_size, 0)
  var states = [u32(0); max_row_size]
  for row in wide.rows {
    for at, start in @padded[..size] {
      wide.fill(hasher, row, start, edit states)
      edit out = @spare[at..]
      for lane, pick in wide.picks[row.first..row.first + row.count] {
        out[Int(pick) * size] = states[lane]
      }
    }
  }

  @size *= wide.picks.size
  swap(edit @padded, edit @spare)
}

// Names are numbered with the last piece as the lowest digit, which is also how they're hashed
// backward. This converts the number of a state that was hashed forward.
pub fn name_number(catalog: Catalog, pieces: [Piece], forward_number: Int) -> Int {
  var number = 0, digits = forward_number
  for piece in pieces {
    count = catalog.choice_count(piece)
    if count == 1 { continue }
    number = number * count + digits % count
    digits /= count
  }

  number
}
