// Patterns of names, and the notation that states them:
//
//     vo/{guard|thief}/{@words}_{00..19}.wav
//
// Braces hold choices, and a choice is a text, a range of numbers or a named list. `{{` is a plain
// brace. A slot can have a label, and a later one can repeat its choice, as it is or in some case:
//
//     Chars/{@1=Elf|Orc}/{@1:lower}.mesh
//
// A Pattern can only come from its text, so what's printed is what was searched.
import big
import ./token { Case }

// The different texts that can stand at one place in a name. Many patterns share the long ones.
pub type Slot = Frozen<Choices>
type Choices = List<Text> where it.size > 0

// The leader is the place of the labeled slot. With no case, its choice is repeated as it is.
pub data Repeat { leader: Size, case: Case? }

pub spec fn in_case(case: Case?, choice: [u8]) -> [u8] {
  if case is some(one) { one.applied(choice) } else { choice }
}

pub fn Repeat.of(self, choice: Str) -> Text {
  claim result.bytes == in_case(@case, choice.bytes)

  if @case is some(case) { case.apply(choice) } else { choice }
}

pub const max_label = 9

pub type Pattern {
  pub readonly text: Text,
  // A repeat has no choice to make, so its slot has just an empty text.
  pub readonly slots: List<Slot>,
  pub readonly repeats: List<Repeat?>,  // For each slot.
  // How many ways there are to fill the slots. A pattern with fewer is narrower.
  pub readonly size: big.Integer,
} where repeats.size == slots.size, are_repeats(repeats, slots)
  claim @size.value() == ways(@slots)

// Each repeat follows its leader, which isn't a repeat itself, and adds nothing to the size.
pub fn are_repeats(repeats: [Repeat?], slots: [Slot]) -> Bool {
  repeats.size <= slots.size and every at, place in repeats {
    if place is some(repeat) {
      repeat.leader < at and repeats[repeat.leader] is none and slots[at].value.size == 1
    } else {
      true
    }
  }
}

pub spec fn ways(slots: [Slot]) -> Int {
  claim result >= 1

  last = slots.last() else return 1
  ways(slots[..slots.size - 1]) * last.value.size
}

pub fn Pattern.is_narrower_than(self, other: Pattern) -> Bool { @size.compare(other.size) < 0 }

// Whether the name is one choice from each slot, in order, and each repeat is what was chosen at
// its label, in its own case.
pub spec fn Pattern.fits(self, name: [u8]) -> Bool {
  any picks: List<Int> {
    are_picks(picks, @slots) and name == spelled(@slots, @repeats, picks)
  }
}

pub spec fn are_picks(picks: [Int], slots: [Slot]) -> Bool {
  picks.size == slots.size and every at, pick in picks { 0 <= pick < slots[at].value.size }
}

// The slots beyond the end of `repeats` aren't repeats.
pub spec fn spelled(slots: [Slot], repeats: [Repeat?], picks: [Int]) -> [u8] {
  joined(texts(slots, repeats, picks))
}

pub spec fn texts(slots: [Slot], repeats: [Repeat?], picks: [Int]) -> [[u8]] {
  range_list(0, slots.size).map(at => text_at(slots, repeats, picks, at))
}

pub spec fn text_at(slots: [Slot], repeats: [Repeat?], picks: [Int], at: Int) -> [u8] {
  if 0 <= at < repeats.size and repeats[at] is some(repeat) {
    in_case(repeat.case, chosen_at(slots, picks, repeat.leader))
  } else {
    chosen_at(slots, picks, at)
  }
}

pub spec fn chosen_at(slots: [Slot], picks: [Int], at: Int) -> [u8] {
  if 0 <= at < min(slots.size, picks.size) { choice_in(slots[at], picks[at]) } else { [] }
}

pub spec fn joined(parts: [[u8]]) -> [u8] {
  last = parts.last() else return []
  joined(parts[..parts.size - 1]) + last
}

pub spec fn choice_in(slot: Slot, pick: Int) -> [u8] {
  if 0 <= pick < slot.value.size { slot.value[pick].bytes } else { [] }
}

pub proof fn cut_anywhere(parts: [[u8]], cut: Int) {
  require 0 <= cut <= parts.size
  claim joined(parts) == joined(parts[..cut]) + joined(parts[cut..])

  if cut < parts.size { cut_anywhere(parts[..parts.size - 1], cut) }
}

pub proof fn ways_multiply(slots: [Slot], cut: Int) {
  require 0 <= cut <= slots.size
  claim ways(slots) == ways(slots[..cut]) * ways(slots[cut..])

  if cut < slots.size { ways_multiply(slots[..slots.size - 1], cut) }
}

// Returns the name that has choice number picks[i] in slot i.
pub fn Pattern.spell(self, picks: [Int]) -> Text {
  require picks.size == @slots.size
  claim @fits(result.bytes) and result.bytes == spelled(@slots, @repeats, picks)

  var name = ""
  for at, slot in @slots {
    invariant are_picks(picks[..at], @slots[..at])
    invariant name.bytes == joined(texts(@slots, @repeats, picks)[..at])

    choice = slot.value[picks[at]]
    if @repeats[at] is some(repeat) { name.add(@repeated(repeat, picks)) } else { name.add(choice) }
  }

  name
}

pub fn Pattern.repeated(self, repeat: Repeat, picks: [Int]) -> Text {
  claim result.bytes == in_case(repeat.case, chosen_at(@slots, picks, repeat.leader))

  repeat.of(@slots[repeat.leader].value[picks[repeat.leader]])
}

// A slot that's repeated: its place, its last repeat's and how many choices it has.
pub data Tie { leader: Size, last: Size, count: Size }

pub fn Pattern.ties(self) -> List<Tie> {
  ties_among(@slots.size, at => @repeats[at], at => @slots[at].value.size)
}

pub inline fn ties_among(
  place_count: Size,
  repeat_at: fn(Int) -> Repeat?,
  count_at: fn(Int) -> Size,
) -> List<Tie> {
  var ties = List<Tie>()
  for at in reverse 0..place_count {
    if repeat_at(at)?.leader is some(leader) and not ties.any(tie => tie.leader == leader) {
      ties.push(Tie { leader, last: at, count: count_at(leader) })
    }
  }

  ties
}

// A range is held as a list, so a longer number has to be written as ranges side by side. That also
// lets the search meet in the middle of it.
const max_range_digits = 6

pub type PatternError =
  | unclosed_brace
  | bad_range(Text)
  | unknown_list(Text)
  | bad_label(Text)
  | bad_case(Text)
  | label_given_twice(Int)
  | label_among_choices(Int)
  | unknown_label(Int)
  | repeat_among_choices(Int)

pub fn PatternError.message(self) -> Text {
  match self {
    :unclosed_brace => "a brace isn't closed"
    :bad_range(range) => "the range {range} must rise, and have at most {max_range_digits} digits"
    :unknown_list(name) => "there's no list called @{name}"
    :bad_label(label) => "a label must be from @1 to @{max_label}, and not @{label}"
    :bad_case(case) => "a repeat's case must be :lower, :upper or :title, and not :{case}"
    :label_given_twice(label) => "the label @{label} is given twice"
    :label_among_choices(label) => "the label @{label} must be at the start of its slot"
    :unknown_label(label) => "the repeat @{label} has no slot labeled @{label} before it"
    :repeat_among_choices(label) => "the repeat @{label} must be alone in its braces"
  }
}

pub table case_name(case: Case) -> Str {
  :lower       => "lower"
  :capitalized => "title"
  :upper       => "upper"
}

// What a choice can say about a tie: `@1=` gives a label, and `@1` or `@1:lower` repeats one.
type Mark = label(Int) | repeat(Int, Case?)

// Returns none for any other choice. A list's name starts with a letter, and has no `=` or `:`.
fn mark_in(choice: Str) -> Mark? {
  name = try choice.strip_prefix("@")
  if name.cut('=') is (label, some(_)) { return :label(label_of(label)) }
  if name.cut(':') is (label, some(written)) {
    number = label_of(label)
    case = Case.all.first_where(case => case_name(case) == written)
      else fail PatternError.bad_case(written)
    return :repeat(number, case)
  }

  if is_number(name) { :repeat(label_of(name), none) } else { none }
}

fn label_of(text: Str) -> Int {
  if text.size == 1 and text.to_int() is some(label) and 1 <= label <= max_label { return label }
  fail PatternError.bad_label(text)
}

// Reads patterns, and holds the named lists that they can refer to.
pub type Notation { pub readonly lists: Map<Text, Slot>, slots_by_source: Map<Text, Slot> }

pub fn Notation.new() -> Notation { Notation { lists: Map(), slots_by_source: Map() } }

// The choices are all different.
pub fn Notation.define(edit self, name: Str, take choices: List<Text>) {
  require choices.size > 0, not @lists.has(name)

  @lists[name] = Frozen.of<Choices>(choices)
}

pub fn Notation.parse(edit self, text: Str) -> Pattern {
  var slots = List<Slot>(), repeats = List<Repeat?>(), leaders = Map<Int, Size>()
  var literal = "", rest = text
  while rest.cut('{') is (before, some(after)) {
    literal.add(before)
    if after.strip_prefix("\{") is some(after_escape) {
      literal.push('{')
      rest = after_escape
      continue
    }

    (source, some(after_slot)) = after.cut('}') else fail PatternError.unclosed_brace
    if source.has('{') { fail PatternError.unclosed_brace }
    if not literal.is_empty() { slots.push(only(replace(edit literal, ""))) }
    (first_choice, other_choices) = source.cut('|')
    match mark_in(first_choice) {
      some(:label(label)) => {
        if leaders.has(label) { fail PatternError.label_given_twice(label) }
        leaders[label] = slots.size
        slots.push(@parse_slot(source["@1=".size..]))
      }
      some(:repeat(label, case)) if other_choices is none => {
        leader = leaders.get(label) else fail PatternError.unknown_label(label)
        repeats.grow_to(slots.size, none)
        repeats.push(Repeat { leader, case })
        slots.push(only(""))
      }
      else => slots.push(@parse_slot(source))
    }

    rest = after_slot
  }

  literal.add(rest)
  if not literal.is_empty() { slots.push(only(literal)) }
  repeats.grow_to(slots.size, none)
  Pattern { text, size: combinations(slots), slots, repeats }
}

// Returns the pattern that only this text fits.
pub fn escaped(text: Str) -> Text { text.replace("\{", "\{\{") }

// Reads the choices between a pair of braces.
pub fn Notation.parse_slot(edit self, source: Str) -> Slot {
  if source.strip_prefix("@") is some(name) and @lists.get(name) is some(slot) { return slot }
  if @slots_by_source.get(source) is some(slot) { return slot }

  var choices = Set<Text>()
  for choice in source.split('|') {
    match mark_in(choice) {
      some(:label(label)) => fail PatternError.label_among_choices(label)
      some(:repeat(label, _)) => fail PatternError.repeat_among_choices(label)
      none => {}
    }

    if choice.strip_prefix("@") is some(name) {
      list = @lists.get(name) else fail PatternError.unknown_list(name)
      choices.extend(list.value)
    } else if choice.cut_text("..") is (low, some(high)) and is_number(low) and is_number(high) {
      choices.extend(range(low, high) else fail PatternError.bad_range(choice))
    } else {
      choices.add(choice)
    }
  }

  slot = Frozen.of<Choices>(choices.keys())
  @slots_by_source[source] = slot
  slot
}

fn is_number(text: Str) -> Bool {
  not text.is_empty() and text.bytes.all(byte => byte.is_digit())
}

// The numbers are padded with zeros to the width of the first.
fn range(low: Str, high: Str) -> List<Text>? {
  if max(low.size, high.size) > max_range_digits { return none }
  first = try low.to_int()
  last = try high.to_int()
  if first > last { return none }
  List.filled_by(last - first + 1, i => (first + i).zero_pad(low.size))
}

pub fn only(take text: Text) -> Slot { Frozen.of<Choices>([text]) }

fn combinations(slots: [Slot]) -> big.Integer {
  claim result.value() == ways(slots)

  var product = big.Integer.from_int(1)
  for slot in slots { product = product.mul_int(slot.value.size) }
  product
}
