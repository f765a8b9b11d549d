// Learns patterns from the groups of known names.
//
// Each group gives a pattern that has a slot for each column, with what was seen there and a little
// more. Broader patterns then open some of those slots to words and languages that were never seen
// there.
import parallel
import ./catalog { Catalog, Entry, Piece }
import ./groups { Folder, Group, Groups }
import ./interner { Interner }
import ./numbers { Numbers, range_id_count }
import ./pattern { Notation, escaped }
import ./strings { Strings }
import ./summary { Summary, folders_size }
import ./tally { Depth }
import ./token { Case, Kind, kind_of_marker }

// A slot with more choices than this refers to a named list, to keep its pattern readable.
const max_inline_choices = 6

table word_list(case: Case) -> Str {
  :lower       => "words"
  :capitalized => "Words"
  :upper       => "WORDS"
}

// Returns a catalog with lists of the words and languages, and at full depth the patterns.
pub fn catalog_from(take summaries: List<Summary>, depth: Depth, extra_words: [Text]) -> Catalog {
  languages = Set.of(summaries.flat_map(summary => summary.languages.list()))
  if depth is not :groups {
    return Catalog.new(vocabulary(groups.words_of(summaries).texts, extra_words, languages))
  }

  (words, forms) =
    parallel.both_complete(() => groups.words_of(summaries), () => groups.forms_of(summaries))
  notation = vocabulary(words.texts, extra_words, languages)
  grouped = groups.groups_of(summaries, words, forms)
  _ = take summaries  // Their rows are the largest thing in memory.

  var learner = Learner {
    catalog: Catalog.new(notation, take words.texts),
    word_sets: Interner.new(),
    key: Strings.new(),
  }

  learner.add_all(grouped)
  take learner.catalog
}

fn vocabulary(known_words: Strings, extra_words: [Text], languages: Set<Text>) -> Notation {
  lists = parallel.map(Case.all, case => {
    var words = List.filled_by(known_words.count(), id => case.apply(known_words.str(id)))
    words.append(extra_words.map(word => case.apply(word)))
    words.sort()
    words.dedup()
    words
  })

  var notation = Notation.new()
  for at, words in take lists {
    if not words.is_empty() { notation.define(word_list(Case.all[at]), words) }
  }

  if not languages.is_empty() { notation.define("languages", languages.keys().sorted()) }
  notation.define("all_languages", with_unseen(copy languages))
  notation
}

// A whole language may be missing from the known names, so this adds the common codes.
fn with_unseen(take languages: Set<Text>) -> List<Text> {
  if languages.any(language => language == language.upper_ascii()) {
    languages.extend(token.language_codes.map(code => code.upper_ascii()))
  }

  languages.extend(token.language_codes)
  languages.keys().sorted()
}

// Adds a pattern of one name for each known name that has a target hash. Nothing is narrower, so
// those names rank first.
pub fn add_known_matches(edit catalog: Catalog, names: [Text]) {
  var notation = Notation.new()
  for name in names {
    catalog.add_pattern(notation.parse(escaped(name)) catch _ { panic("the name is escaped") })
  }
}

type Learner {
  catalog: Catalog,

  // The group that's being learned from.
  pieces: List<Piece> = [],
  columns: List<Column> = [],

  // Each slot is made once.
  word_sets: Interner<4>,
  word_set_slots: List<Piece> = [],
  key: Strings,
  range_slots: List<Piece?> = List.filled(range_id_count, none),
  common_slots: [Piece?; 6] = [none; 6],
}

// A piece that stands for one of a form's markers.
type Column { at: Size, kind: Kind, is_in_folder: Bool }

table CommonSlot | source: Str {
  lower          | "@words"
  capitalized    | "@Words"
  upper          | "@WORDS"
  languages      | "@languages"
  all_languages  | "@all_languages"
  digit_group    | "000..999"
}

table open_slot(case: Case) -> CommonSlot {
  :lower       => :lower
  :capitalized => :capitalized
  :upper       => :upper
}

// The series' patterns come first, then the folders' and then the layouts'. A group that has just
// one group within it would repeat that one's patterns, so it only adds those that open more.
fn Learner.add_all(edit self, groups: Groups) {
  var series = List<(Int, Entry)>(), broader = List<Entry>()
  for id, folder in groups.folders {
    @start_group(groups.folder_forms.get(id), folder.group)
    if folder.group.words.any(words => words.size > 1) {
      @store_closed(entry => broader.push(entry))
    }

    @store_opened(_ => true, entry => broader.push(entry))
    for at, seen in folder.first_seen {
      @narrow_to_series(folder, at)
      @store_closed(entry => series.push((seen, entry)))
    }
  }

  for id, layout in groups.layouts {
    @start_group(groups.layout_forms.get(id), layout.group)
    if layout.folder_count > 1 { @store_closed(entry => broader.push(entry)) }
    @store_opened(
      column => layout.folder_count > 1 or column.is_in_folder,
      entry => broader.push(entry),
    )
  }

  // A pattern of one name would only repeat a known one.
  series.sort_by_int(((seen, _)) => seen)
  for (_, entry) in series {
    if entry.size > 1 { @catalog.add(entry) }
  }

  for entry in broader {
    if entry.size > 1 { @catalog.add(entry) }
  }
}

fn Learner.start_group(edit self, form: [u8], group: Group) {
  @pieces.clear()
  @columns.clear()
  file_start = folders_size(form)
  var start = 0, word = 0, number = 0
  for at, byte in form {
    kind = kind_of_marker(byte) else continue
    if start < at { @pieces.push(@catalog.literal(form[start..at])) }
    start = at + 1

    @columns.push(Column { at: @pieces.size, kind, is_in_folder: at < file_start })
    @pieces.push(match kind {
      :word(_) => @words_slot(group.words[word])
      :number => @range_slot(group.numbers[number])
      :language => @common_slot(:languages)
      :digit_group => @common_slot(:digit_group)
      :fixed => panic("a form has no marker for a fixed token")
    })

    word += Int(kind is :word(_))
    number += Int(kind is :number)
  }

  if start < form.size { @pieces.push(@catalog.literal(form[start..])) }
}

fn Learner.narrow_to_series(edit self, folder: Folder, series: Int) {
  var word = series * (folder.group.words.size + folder.group.numbers.size)
  var number = word + folder.group.words.size
  for at in 0..@columns.size {
    column = @columns[at]
    if column.kind is :word(_) {
      @pieces[column.at] = Piece.of_text(folder.series[word])
      word += 1
    } else if column.kind is :number {
      @pieces[column.at] = @range_slot(Numbers { bits: folder.series[number] })
      number += 1
    }
  }
}

// Stores the patterns that keep to the words that were seen: with the known languages, and with
// all.
fn Learner.store_closed(edit self, stored: fn(Entry)) {
  stored(@catalog.store(@pieces))
  if @columns.any(column => column.kind is :language) {
    stored(@store_opening(column => column.kind is :language))
  }
}

// Stores the patterns that open each of the chosen words, and all of those in the file's name.
fn Learner.store_opened(edit self, is_chosen: fn(Column) -> Bool, stored: fn(Entry)) {
  var file_word_count = 0
  for at in 0..@columns.size {
    chosen = @columns[at]
    if chosen.kind is not :word(_) or not is_chosen(chosen) { continue }
    stored(@store_opening(column => column.at == chosen.at))
    file_word_count += Int(not chosen.is_in_folder)
  }

  if file_word_count > 1 {
    stored(@store_opening(column => column.kind is :word(_) and not column.is_in_folder))
  }
}

fn Learner.store_opening(edit self, is_opened: fn(Column) -> Bool) -> Entry {
  var pieces = copy @pieces
  for at in 0..@columns.size {
    column = @columns[at]
    if is_opened(column) {
      slot: CommonSlot = if column.kind is :word(case) { open_slot(case) } else { :all_languages }
      pieces[column.at] = @common_slot(slot)
    }
  }

  @catalog.store(pieces)
}

fn Learner.words_slot(edit self, words: [u32]) -> Piece {
  if words is [only] { return Piece.of_text(only) }

  @key.clear()
  for word in words { @key.append_u32(word) }
  id = @word_sets.id_of(@key.padded(@key.end_text()))
  if id == @word_set_slots.size {
    is_long = words.size > max_inline_choices
    @word_set_slots.push(
      if is_long { @catalog.numbered_list(words) } else { @catalog.inline_slot(words) }
    )
  }

  @word_set_slots[id]
}

fn Learner.range_slot(edit self, numbers: Numbers) -> Piece {
  ranges = numbers.ranges()
  if @range_slots[ranges.id()] is some(piece) { return piece }

  piece = @catalog.written_slot(ranges.source())
  @range_slots[ranges.id()] = piece
  piece
}

fn Learner.common_slot(edit self, slot: CommonSlot) -> Piece {
  if @common_slots[Int(slot)] is some(piece) { return piece }

  piece = @catalog.written_slot(slot.source)
  @common_slots[Int(slot)] = piece
  piece
}
