// Hashes every way to fill a run of pieces.
//
// The states are numbered as a Half's are: the lowest digit picks the starting state, and the
// others pick a choice in each piece, in the order that they're hashed.
import cpu/simd
import ./catalog { Catalog, Piece }
import ./hasher { Hasher, block_size }
import ./strings { Strings }
import ./wide { Material, Wide }

pub type States {
  pub readonly size: Size = 0,
  pub readonly padded: List<u32> = [],  // A block longer than the states, or more.
  spare: List<u32> = [],
  by_size: List<u32> = [],
}

pub fn States.new() -> States { States {} }

pub fn States.values(self) -> [u32] { @padded[..@size] }

pub fn States.extend(edit self, more: [u32]) {
  @padded.grow_to(@size + more.size + block_size, 0)
  @padded[@size..@size + more.size].copy_from(more)
  @size += more.size
}

// Replaces the states with those that the starts lead to.
pub simd fn States.expand(
  edit self,
  hasher: Hasher,
  starts: [u32],
  material: Material,
  pieces: [Piece],
) {
  catalog = material.catalog
  @size = 0
  @extend(starts)
  hasher.specialized(special => special.each_place(pieces.size, at => {
    count = catalog.choice_count(pieces[at])
    if count == 1 {
      @add_literal(special, catalog.choice(pieces[at], 0))
    } else if @size < block_size / 2 and material.wide(pieces[at]) is some(wide) {
      @add_wide(hasher, wide)
    } else {
      @add_slot(special, catalog.texts, catalog.choice_ids(pieces[at]))
    }
  }))
}

inline fn States.add_literal(edit self, hasher: Hasher, text: [u8]) {
  edit states = @padded[..]
  if @size == 1 {
    states[0] = hasher.run<1>(states, text)[0]
  } else if @size <= 16 {
    row = hasher.run<16>(states, text)
    states[..16].copy_from(row)
  } else {
    for at in 0..@size by block_size {
      row = hasher.run<block_size>(states[at..], text)
      states[at..at + block_size].copy_from(row)
    }
  }
}

inline fn States.add_slot(edit self, hasher: Hasher, texts: Strings, ids: [u32]) {
  (size, states) = (@size, @padded[..])
  @spare.grow_to(size * ids.size + block_size, 0)
  edit out = @spare[..]
  if size == 1 {
    for pick, id in ids { out[pick] = hasher.run<1>(states, texts.get(id))[0] }
  } else if size <= 16 {
    for pick, id in ids {
      out[pick * size..pick * size + 16].copy_from(hasher.run<16>(states, texts.get(id)))
    }
  } else {
    for pick, id in ids {
      text = texts.get(id)
      for at in 0..size by block_size {
        start = pick * size + at
        out[start..start + block_size].copy_from(hasher.run<block_size>(states[at..], text))
      }
    }
  }

  @size *= ids.size
  swap(edit @padded, edit @spare)
}

// With too few states to fill the lanes, each lane takes a choice.
fn States.add_wide(edit self, hasher: Hasher, wide: Wide) {
  count = wide.picks.size
  @spare.grow_to(@size * count + block_size, 0)
  @by_size.grow_to(count + block_size, 0)
  for at, start in @padded[..@size] {
    wide.fill_all(hasher, start, edit @by_size)
    if @size == 1 {
      gather(@by_size, wide.places, edit @spare[..count])
    } else {
      for pick, place in wide.places { @spare[pick * @size + at] = @by_size[place] }
    }
  }

  @size *= count
  swap(edit @padded, edit @spare)
}

simd fn gather(from: [u32], places: [u32], edit to: [u32]) {
  require places.size == to.size

  simd.enable_gathers()

  whole = to.size.round_down(16)
  for first in 0..whole by 16 {
    var row = [u32(0); 16]
    for k in 0..16 { row[k] = from[places[first + k]] }
    to[first..first + 16].copy_from(row)
  }

  for at in whole..to.size { to[at] = from[places[at]] }
}

// Names are numbered with the last piece as the lowest digit, which is also how they're hashed
// backward. This converts the number of a state that was hashed forward.
pub fn name_number(catalog: Catalog, pieces: [Piece], forward_number: Int) -> Int {
  var number = 0, digits = forward_number
  for piece in pieces {
    count = catalog.choice_count(piece)
    if count == 1 { continue }
    number = number * count + digits % count
    digits /= count
  }

  number
}
