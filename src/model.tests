// Slow and obvious versions, for the tests of other modules to compare with.
import sim
import ./catalog { Catalog }
import ./hash { Algorithm }
import ./pattern { Notation, Pattern, case_name }
import ./room { Room, RoomSize }
import ./token { Case }

pub fn parsed(text: Str) -> Pattern {
  var notation = Notation.new()
  notation.parse(text)
}

pub fn catalog_of(patterns: [Pattern]) -> Catalog {
  var catalog = Catalog.new(Notation.new())
  for pattern in patterns { catalog.add_pattern(pattern) }
  catalog
}

// A table that most halves overflow.
pub type SmallCapacity = Int where 1 <= it <= 40

pub fn room_for(size: RoomSize) -> Room { Room.new(size, 1) else panic("there's only one core") }

// Spells out a whole pattern, with the last slot changing fastest.
pub fn every_name(pattern: Pattern) -> List<Text> {
  // Each name has what was chosen in the slots that are repeated.
  var names: List<(Text, Map<Int, Text>)> = [("", Map())]
  for at, slot in pattern.slots {
    is_leader = pattern.repeats.any(repeat => repeat?.leader == at)
    names = names.flat_map(((name, chosen)) => slot.value.map(choice => {
      if pattern.repeats[at] is some(repeat) {
        return (
          name + in_case(chosen.get(repeat.leader) else panic("it came first"), repeat.case),
          chosen,
        )
      }

      var more = copy chosen
      if is_leader { more[at] = choice }
      (name + choice, more)
    }))
  }

  names.map(((name, _)) => name)
}

fn in_case(text: Str, case: Case?) -> Text {
  match case {
    none => text
    some(:lower) => text.lower_ascii()
    some(:upper) => text.upper_ascii()
    some(:capitalized) => concat([
      text.bytes.first_items(1).upper_ascii(),
      text.bytes[min(1, text.size)..].lower_ascii(),
    ]).utf8_lossy()
  }
}

// The numbers of a pattern's matches, as a sweep gives them.
pub fn every_match(algorithm: Algorithm, pattern: Pattern, targets: [u32]) -> List<Int> {
  places = Map.of_pairs(List.filled_by(targets.size, at => (targets[at], at)))
  var matches = List<Int>()
  for number, name in every_name(pattern) {
    if places.get(algorithm.hash(name)) is some(at) { matches.push(number * targets.size + at) }
  }

  matches
}

// The hashes of some names that fit the patterns.
pub fn some_hashes(algorithm: Algorithm, texts: [Text], count: Int) -> List<u32> {
  hashes = List.filled_by(count, _ => {
    pattern = parsed(sim.one_of(texts))
    algorithm.hash(pattern.spell(pattern.slots.map(slot => Sim.below(slot.value.size))))
  })

  Set.of(hashes).keys()
}

// Pieces for generated patterns. Some spell one name in two ways, and under djb2, "az", "bY" and
// "c8" have the same hash, so there are plenty of collisions.
pub table Piece | text: Str {
  folder        | "sfx/"
  digit         | `{0..4}`
  optional      | `{|a|aa}`
  colliding     | `{az|bY|c8}`
  accented      | `{é|ü}`
}

// A repeat is of one of the earlier pieces.
pub type Part = piece(Piece) | repeat(u8, Case?)

// It has up to five pieces that aren't repeats.
pub type Pieces = List<Part> where it.size <= 8 and it.count(part => part is :piece(_)) <= 5

pub fn pattern_of(pieces: Pieces) -> Pattern { parsed(text_of(pieces)) }

pub fn text_of(parts: [Part]) -> Text {
  var texts = List<Text>(), pieces = List<(Int, Piece)>()
  for part in parts {
    match part {
      :piece(piece) => {
        pieces.push((texts.size, piece))
        texts.push(piece.text)
      }
      :repeat(which, case) => if not pieces.is_empty() {
        label = Int(which) % pieces.size + 1
        (at, piece) = pieces[label - 1]
        texts[at] = "\{@{label}={piece.text.trim_chars(ascii_set("\{}"))}}"
        texts.push("\{@{label}{case.map(one => ":{case_name(one)}") else ""}}")
      }
    }
  }

  texts.join("")
}

// Parts of generated names. They meet in all the ways that decide where a token ends.
pub table Fragment | text: Str {
  slash            | "/"
  backslash        | `\`
  dot              | "."
  underscore       | "_"
  hyphen           | "-"
  notation         | `{@|}`
  accented         | "é"
  lower            | "ox"
  long             | "supercalifragilisticexpialidocious"
  capitalized      | "Cat"
  upper            | "X"
  language         | "en"
  region           | "BR"
  language_name    | "German"
  zero             | "0"
  number           | "95"
}

pub fn name_of(fragments: [Fragment]) -> Text { fragments.map(fragment => fragment.text).join("") }

// Leaves out the characters that can't be printed.
pub fn printable(text: Str) -> Text {
  text.chars.filter(c => not c.is_unsafe_to_print()).map(c => "{c}").join("")
}
