// Slow and obvious versions, for the tests of other modules to compare with.
import ./pattern { Notation, Pattern }

pub fn parsed(text: Str) -> Pattern {
  var notation = Notation.new()
  notation.parse(text)
}

// Spells out a whole pattern, with the last slot changing fastest.
pub fn every_name(pattern: Pattern) -> List<Text> {
  var names: List<Text> = [""]
  for slot in pattern.slots {
    names = names.flat_map(name => slot.value.map(choice => name + choice))
  }

  names
}
