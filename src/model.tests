// Slow and obvious versions, for the tests of other modules to compare with.
import sim
import ./catalog { Catalog }
import ./hash { Algorithm }
import ./pattern { Notation, Pattern }
import ./room { Room, RoomSize }

pub fn parsed(text: Str) -> Pattern {
  var notation = Notation.new()
  notation.parse(text)
}

pub fn catalog_of(patterns: [Pattern]) -> Catalog {
  var catalog = Catalog.new(Notation.new())
  for pattern in patterns { catalog.add_pattern(pattern) }
  catalog
}

pub fn room_for(size: RoomSize) -> Room { Room.new(size, 1) else panic("there's only one core") }

// Spells out a whole pattern, with the last slot changing fastest.
pub fn every_name(pattern: Pattern) -> List<Text> {
  var names: List<Text> = [""]
  for slot in pattern.slots {
    names = names.flat_map(name => slot.value.map(choice => name + choice))
  }

  names
}

// The numbers of a pattern's matches, as a sweep gives them.
pub fn every_match(algorithm: Algorithm, pattern: Pattern, targets: [u32]) -> List<Int> {
  places = Map.of_pairs(List.filled_by(targets.size, at => (targets[at], at)))
  var matches = List<Int>()
  for number, name in every_name(pattern) {
    if places.get(algorithm.hash(name)) is some(at) { matches.push(number * targets.size + at) }
  }

  matches
}

// The hashes of some names that fit the patterns.
pub fn some_hashes(algorithm: Algorithm, texts: [Text], count: Int) -> List<u32> {
  hashes = List.filled_by(count, _ => {
    pattern = parsed(sim.one_of(texts))
    algorithm.hash(pattern.spell(pattern.slots.map(slot => Sim.below(slot.value.size))))
  })

  Set.of(hashes).keys()
}

// Pieces for generated patterns. Some spell one name in two ways, and under djb2, "az", "bY" and
// "c8" have the same hash, so there are plenty of collisions.
pub table Piece | text: Str {
  folder        | "sfx/"
  digit         | `{0..4}`
  optional      | `{|a|aa}`
  colliding     | `{az|bY|c8}`
  accented      | `{é|ü}`
}

pub type Pieces = List<Piece> where it.size <= 5

pub fn pattern_of(pieces: Pieces) -> Pattern { parsed(pieces.map(piece => piece.text).join("")) }

// Parts of generated names. They meet in all the ways that decide where a token ends.
pub table Fragment | text: Str {
  slash            | "/"
  backslash        | `\`
  dot              | "."
  underscore       | "_"
  hyphen           | "-"
  notation         | `{@|}`
  accented         | "é"
  lower            | "ox"
  long             | "supercalifragilisticexpialidocious"
  capitalized      | "Cat"
  upper            | "X"
  language         | "en"
  region           | "BR"
  language_name    | "German"
  zero             | "0"
  number           | "95"
}

pub fn name_of(fragments: [Fragment]) -> Text { fragments.map(fragment => fragment.text).join("") }

// Leaves out the characters that a file of names can't have.
pub fn printable(text: Str) -> Text {
  text.chars.filter(c => not c.is_unsafe_to_print()).map(c => "{c}").join("")
}
