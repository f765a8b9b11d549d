// All the patterns to search, in a few flat lists.
//
// A large game teaches over 100,000 patterns, and few of them are ever printed. So a pattern is
// kept here as a short run of pieces, and its text and its Pattern are made only when they're
// needed.
import big
import parallel
import ./order
import ./pattern { Notation, Pattern, Repeat, Slot, Tie, case_name, escaped, ties_among }
import ./strings { Padded, Span, Strings }
import ./token { Case }

// A literal text or a slot, in the catalog that made it.
pub data Piece { code: u32 }

// A code with this bit is a slot's number, and any other is a text's.
const slot_flag: u32 = 1 << 31

type StoredSlot {
  first: Size,  // In `choices`.
  count: Size,
  source: u32?,    // The text between its braces, unless that just lists the choices.
  is_whole: Bool,  // Or else the next piece is the rest of the same slot.
  // A repeat counts as one choice, but from `first` on it has a text for each of its leader's.
  repeat: Repeat? = none,
}

pub data Entry {
  size: Int,  // How many names the pattern has. It stops at the largest Int.
  start: u32,
  end: u32,
}

pub type Catalog {
  pub notation: Notation,  // This leaves out the numbered lists.
  pub readonly entries: List<Entry> = [],
  pub readonly texts: Strings,
  choices: List<u32> = [],
  slots: List<StoredSlot> = [],
  pieces: List<Piece> = [],
  numbered_lists: List<Piece> = [],
  stated: Map<u32, Frozen<Pattern>> = Map(),  // Those that came as Patterns, by their start.
  stated_slots: List<(Slot, Bool, List<Piece>)> = [],  // With whether each is repeated.
  repeated_texts: Map<(Piece, Case?), Size> = Map(),  // Where they start in `choices`.
}
  claim every entry in @entries { is_counted(@slots, @pieces, entry) }

spec fn is_counted(slots: [StoredSlot], pieces: [Piece], entry: Entry) -> Bool {
  entry.start <= entry.end <= pieces.size
    and are_known(slots, pieces[entry.start..entry.end])
    and entry.size == min(ways(slots, pieces[entry.start..entry.end]), Int.max_value())
}

spec fn are_known(slots: [StoredSlot], pieces: [Piece]) -> Bool {
  every piece in pieces { piece.code < slot_flag + slots.size }
}

// How many ways there are to pick one choice for each piece.
spec fn ways(slots: [StoredSlot], pieces: [Piece]) -> Int {
  claim result >= 0

  last = pieces.last() else return 1
  count = if last.code < slot_flag { 1 } else { slots.get(last.code - slot_flag)?.count else 0 }
  ways(slots, pieces[..pieces.size - 1]) * count
}

// How many names a pattern has, however many that is.
pub spec fn Catalog.breadth(self, entry: Entry) -> Int {
  if entry.start <= entry.end <= @pieces.size {
    ways(@slots, @pieces[entry.start..entry.end])
  } else {
    0
  }
}

// The texts keep their numbers.
pub fn Catalog.new(take notation: Notation, take texts: Strings = Strings.new()) -> Catalog {
  Catalog { notation, texts }
}

pub inline fn Catalog.pieces_of(self, entry: Entry) -> [Piece] { @pieces[entry.start..entry.end] }

// A repeat's leader is a place among its pattern's pieces.
pub inline fn Catalog.repeat_of(self, piece: Piece) -> Repeat? {
  if piece.code < slot_flag { none } else { @slots[piece.code - slot_flag].repeat }
}

pub inline fn Catalog.is_tied(self, entry: Entry) -> Bool {
  @pieces_of(entry).any(piece => @repeat_of(piece) is not none)
}

pub inline fn Catalog.ties_of(self, entry: Entry) -> List<Tie> {
  pieces = @pieces_of(entry)
  ties_among(pieces.size, at => @repeat_of(pieces[at]), at => @choice_count(pieces[at]))
}

pub inline fn Catalog.choice_count(self, piece: Piece) -> Size {
  claim result == @count_of(piece)

  if piece.code < slot_flag { 1 } else { @slots[piece.code - slot_flag].count }
}

pub inline fn Catalog.choice(self, piece: Piece, pick: Int) -> [u8] {
  claim result == @text_at(piece, pick)

  @texts.get(@choice_id(piece, pick))
}

pub spec fn Catalog.count_of(self, piece: Piece) -> Int {
  claim result >= 0

  if piece.code < slot_flag { 1 } else { @slots.get(piece.code - slot_flag)?.count else 0 }
}

pub spec fn Catalog.text_at(self, piece: Piece, pick: Int) -> [u8] {
  opaque

  if piece.code < slot_flag { return @texts.text(piece.code) }
  slot = @slots.get(piece.code - slot_flag) else return []
  id = @choices.get(slot.first + pick) else return []
  @texts.text(id)
}

// The texts of a piece that's a slot.
pub inline fn Catalog.choice_ids(self, piece: Piece) -> [u32] {
  claim result.size == @count_of(piece)
  claim every pick, id in result { @texts.text(id) == @text_at(piece, pick) }

  slot = @slots[piece.code - slot_flag]
  @choices[slot.first..slot.first + slot.count]
}

// Where the texts of one of a pattern's pieces are in `texts.whole()`.
pub fn Catalog.text_spans(self, pieces: [Piece], at: Size) -> List<Span> {
  count = @choice_count(pieces[@repeat_of(pieces[at])?.leader else at])
  List.filled_by(count, pick => @texts.span(@choice_id(pieces[at], pick)))
}

// This stops at the largest Int.
pub inline fn Catalog.combinations(self, pieces: [Piece]) -> Int {
  claim are_known(@slots, pieces) and result == min(ways(@slots, pieces), Int.max_value())

  var product = 1
  for piece in pieces { product = product.saturating_mul(@choice_count(piece)) }

  product
}

// Adds a text that's equal for two runs of pieces only if they have the same names.
pub fn Catalog.add_key(self, pieces: [Piece], edit keys: Strings) {
  for piece in pieces {
    if piece.code < slot_flag {
      keys.append(@texts.padded(piece.code))
    } else {
      keys.append_byte(0xff)  // UTF-8 never has this.
      keys.append_u32(piece.code)
    }
  }

  keys.end_text()
}

inline fn Catalog.choice_id(self, piece: Piece, pick: Int) -> u32 {
  if piece.code < slot_flag { return piece.code }
  @choices[@slots[piece.code - slot_flag].first + pick]
}

pub inline fn Piece.of_text(id: u32) -> Piece {
  require id < slot_flag

  Piece { code: id }
}

pub fn Catalog.literal(edit self, text: [u8]) -> Piece { Piece.of_text(@texts.add(text)) }

pub inline fn Catalog.padded_literal(edit self, text: Padded) -> Piece {
  @texts.append(text)
  Piece.of_text(@texts.end_text())
}

// A slot whose choices are texts that the catalog has, and that's written as a list of them.
pub fn Catalog.inline_slot(edit self, ids: [u32]) -> Piece { @add_slot(ids, none) }

pub const numbered_list_prefix = "@list"

// A slot like an inline one, but written with a name such as "@list7".
pub fn Catalog.numbered_list(edit self, ids: [u32]) -> Piece {
  piece = @add_slot(ids, @texts.add("{numbered_list_prefix}{@numbered_lists.size + 1}"))
  @numbered_lists.push(piece)
  piece
}

// The slot that the notation reads from this text between braces.
pub fn Catalog.written_slot(edit self, source: Str) -> Piece {
  slot = @notation.parse_slot(source) catch _ { panic("a learned slot is well formed") }
  @add_slot(slot.value.map(choice => @texts.add(choice)), @texts.add(source))
}

fn Catalog.add_slot(edit self, ids: [u32], source: u32?, is_whole: Bool = true) -> Piece {
  piece = @store(StoredSlot { first: @choices.size, count: ids.size, source, is_whole })
  @choices.extend(ids)
  piece
}

// The piece that repeats one of its pattern's earlier ones.
pub fn Catalog.add_repeat(edit self, earlier: [Piece], repeat: Repeat) -> Piece {
  leader = earlier[repeat.leader]
  first = @repeated_texts.get((leader, repeat.case)) else @choices.size
  if first == @choices.size {
    @repeated_texts[(leader, repeat.case)] = first
    for pick in 0..@choice_count(leader) {
      id = @choice_id(leader, pick)
      @choices.push(if repeat.case is none { id } else { @texts.add(repeat.of(@texts.str(id))) })
    }
  }

  @store(StoredSlot { first, count: 1, source: none, is_whole: true, repeat })
}

fn Catalog.store(edit self, slot: StoredSlot) -> Piece {
  prove every entry in @entries { is_counted(@slots + [slot], @pieces, entry) }

  @slots.push(slot)
  Piece { code: slot_flag + u32(@slots.size - 1) }
}

// Each span of the pieces is a pattern. The lists that the old patterns used are kept.
pub fn Catalog.replace_patterns(edit self, take pieces: List<Piece>, spans: [Span]) {
  entries = parallel.map(spans, span => {
    end = span.start + span.size
    Entry { size: @combinations(pieces[span.start..end]), start: span.start, end }
  })

  (@pieces, @entries, @stated) = (pieces, entries, Map())
}

pub fn Catalog.add_pattern(edit self, take pattern: Pattern) {
  ties = pattern.ties()
  var pieces = List<Piece>(), places = List<Size>()
  for at, slot in pattern.slots {
    places.push(pieces.size)
    if pattern.repeats[at] is some(repeat) {
      pieces.push(@add_repeat(pieces, Repeat { ..repeat, leader: places[repeat.leader] }))
    } else {
      pieces.extend(@pieces_for(slot, ties.any(tie => tie.leader == at)))
    }
  }

  if pieces.is_empty() { pieces.push(@literal("")) }  // No two patterns may have the same start.
  start = u32(@pieces.size)
  @pieces.extend(pieces)
  entry = Entry { size: @combinations(pieces), start, end: u32(@pieces.size) }
  @stated[entry.start] = Frozen.of(pattern)
  @entries.push(entry)
}

// A range such as 000..999 becomes a piece for each digit, so that a sweep can meet inside it. The
// names keep their numbers. A slot that's repeated stays whole.
fn Catalog.pieces_for(edit self, slot: Slot, is_repeated: Bool) -> List<Piece> {
  if slot.value is [only] { return [@literal(only)] }
  if @stated_slots.last_items(16).first_where(known => known.1 == is_repeated and known.0 == slot)
      is some(known) {
    return known.2
  }

  var stems = slot.value.map(choice => choice.bytes), parts = List<List<[u8]>>()
  while not is_repeated and last_digit_count(stems) is some(count) {
    parts.push(stems[..count].map(choice => choice.last_items(1)))
    stems = List.filled_by(stems.size / count, at => but_last(stems[at * count]))
  }

  parts.push(stems)
  var pieces = List<Piece>()
  for at, part in reverse parts {
    pieces.push(@add_slot(part.map(choice => @texts.add(choice)), none, is_whole: at == 0))
  }

  @stated_slots.push((slot, is_repeated, pieces))
  pieces
}

// If the choices are several texts that are each followed by the same digits, this says how many
// digits those are.
fn last_digit_count(choices: [[u8]]) -> Size? {
  if not choices.all(choice => choice.last() is some(last) and last.is_digit()) { return none }

  count = try choices.find_where(choice => but_last(choice) != but_last(choices[0]))
  if count < 2 or choices.size % count != 0 { return none }
  for at, choice in choices {
    if choice.last() != choices[at % count].last()
        or but_last(choice) != but_last(choices[at - at % count]) {
      return none
    }
  }

  count
}

fn but_last(text: [u8]) -> [u8] { text[..text.size - 1] }

// Whether the pattern's text has a slot that ends with this piece.
pub inline fn Catalog.ends_slot(self, piece: Piece) -> Bool {
  piece.code >= slot_flag and @slots[piece.code - slot_flag].is_whole
}

// Puts the narrowest first. Patterns of one size stay in their order.
pub fn Catalog.rank(edit self) {
  claim is_permutation(@entries, old @entries)
  claim every i in 1..@entries.size { @breadth(@entries[i - 1]) <= @breadth(@entries[i]) }
  claim every entry in @entries { @breadth(entry) == (old self).breadth(entry) }

  places = order.by_number(@entries.size, at => @entries[at].size)
  var ranked = places.map(at => @entries[at])
  proof reordered(@entries, places, ranked)
  spec rough = ranked
  prove every entry in rough { @entries.has(entry) }
  prove every i in 1..rough.size { rough[i - 1].size <= rough[i].size }

  // The sizes that stopped at the largest Int are compared in full.
  start = ranked.partition_point(entry => entry.size < Int.max_value())
  var vast = ranked.split_off(start).map(entry => (@size_of(entry), entry))
  spec unsorted = vast
  vast.sort_with((a, b) => a.0.compare(b.0) < 0)
  prove unsorted.map(pair => pair.1) == rough[start..]
  prove every pair in unsorted { pair.0.value() == @breadth(pair.1) >= Int.max_value() }
  prove every pair in vast { pair.0.value() == @breadth(pair.1) >= Int.max_value() }
  prove every entry in ranked { entry.size == @breadth(entry) }
  ranked.append(vast.map(pair => pair.1))
  prove is_permutation(ranked, rough)
  proof permutation_transitive(ranked, rough, @entries)
  prove every i in 1..ranked.size { @breadth(ranked[i - 1]) <= @breadth(ranked[i]) }
  @entries = ranked
}

proof fn reordered(entries: [Entry], places: [u32], ranked: [Entry]) {
  require order.is_order_of(places, entries.size), ranked.size == places.size
  require every i, at in places { at < entries.size and ranked[i] == entries[at] }
  claim is_permutation(ranked, entries)

  if entries.first() is some(first) {
    spec numbers = places.map(at => Int(at))
    prove numbers.map(at => entries.get(at) else first) == ranked
    prove range_list(0, entries.size).map(at => entries.get(at) else first) == entries
  }
}

pub fn Catalog.size_of(self, entry: Entry) -> big.Integer {
  claim if @entries.has(entry) { result.value() == @breadth(entry) }

  if entry.size < Int.max_value() { return big.Integer.from_int(entry.size) }

  var product = big.Integer.from_int(1)
  pieces = @pieces_of(entry)
  for piece in pieces { product = product.mul_int(@choice_count(piece)) }

  product
}

pub fn Catalog.text_of(self, entry: Entry) -> Text {
  if @stated.get(entry.start) is some(pattern) { return pattern.text }

  leaders = @ties_of(entry).map(tie => tie.leader).sorted()
  var text = ""
  for at, piece in @pieces_of(entry) {
    if @repeat_of(piece) is some(repeat) {
      label = leaders.count(leader => leader <= repeat.leader)
      text.add("\{@{label}{repeat.case.map(case => ":{case_name(case)}") else ""}}")
    } else if leaders.find(at) is some(earlier_count) {
      text.add("\{@{earlier_count + 1}={@source_of(piece)}}")
    } else if piece.code < slot_flag {
      text.add(escaped(@texts.str(piece.code)))
    } else {
      text.add("\{{@source_of(piece)}}")
    }
  }

  text
}

// How a piece's choices are written between braces.
fn Catalog.source_of(self, piece: Piece) -> Text {
  if piece.code >= slot_flag and @slots[piece.code - slot_flag].source is some(source) {
    return @texts.str(source)
  }

  @choices_of(piece).join("|")
}

// Reads a pattern back from its text, so that a name is checked against what's printed. The
// notation starts as a copy of the catalog's.
pub fn Catalog.pattern_of(self, entry: Entry, edit notation: Notation) -> Frozen<Pattern> {
  claim if @entries.has(entry) { result.size.value() == @breadth(entry) }

  pattern = copy @stated.get(entry.start)
    else Frozen.of(@parse(@text_of(entry), edit notation) catch _ {
      panic("a learned pattern is well formed")
    })

  if pattern.size != @size_of(entry) { panic("a pattern has as many names as its pieces") }
  pattern
}

// This first gives the notation the numbered lists that the text may refer to.
pub fn Catalog.parse(self, text: Str, edit notation: Notation) -> Pattern {
  for rest in text.split_text(numbered_list_prefix) {
    number = rest[..rest.skip(0, digits)].to_int() else continue
    if not notation.lists.has("list{number}") and @numbered_lists.get(number - 1) is some(piece) {
      notation.define("list{number}", @choices_of(piece))
    }
  }

  notation.parse(text)
}

const digits = ascii_set_where(c => c is '0'..='9')

pub fn Catalog.each_list(self, visit: fn(Str, [Text])) {
  for name, slot in @notation.lists { visit(name, slot.value) }
  for at, piece in @numbered_lists { visit("list{at + 1}", @choices_of(piece)) }
}

fn Catalog.choices_of(self, piece: Piece) -> List<Text> {
  List.filled_by(@choice_count(piece), pick => @texts.str(@choice_id(piece, pick)))
}
