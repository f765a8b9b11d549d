// The plain way to learn patterns, which the tests compare the fast one with.
import ./pattern { Notation, Pattern, escaped }
import ./plain_token { Token, tokenize }
import ./token { Case, Kind }

// A slot with more choices than this refers to a named list, to keep its pattern readable.
const max_inline_choices = 6

// Which words the names in a group have in common. They always share their separators, their
// extension and the kind of each token.
table Grouping | shares_folder_words: Bool | shares_file_words: Bool {
  series       | true                      | true
  folder       | true                      | false
  layout       | false                     | false
}

type Column { kind: Kind, is_in_folder: Bool, texts: Set<Text> }

table word_list(case: Case) -> Str {
  :lower       => "words"
  :capitalized => "Words"
  :upper       => "WORDS"
}

table given_list(case: Case) -> Str {
  :lower       => "given"
  :capitalized => "Given"
  :upper       => "GIVEN"
}

// Returns a notation that has lists of all the known words and languages.
pub fn vocabulary(names: [Text], extra_words: [Text] = []) -> Notation {
  var words = Set.of(extra_words), languages = Set<Text>()
  for name in names {
    for token in tokenize(name) {
      if token.kind is :word(_) { words.add(token.text) }
      if token.kind is :language { languages.add(token.text) }
    }
  }

  var notation = Notation.new()
  for case in Case.all {
    if not words.is_empty() {
      notation.define(word_list(case), in_case(case, words.keys()))
    }

    if not extra_words.is_empty() {
      notation.define(given_list(case), in_case(case, extra_words))
    }
  }

  if not languages.is_empty() { notation.define("languages", languages.keys().sorted()) }
  notation.define("all_languages", with_unseen(languages))
  notation
}

fn in_case(case: Case, words: [Text]) -> List<Text> {
  Set.of(words.map(word => case.apply(word))).keys().sorted()
}

// A whole language may be missing from the known names, so this adds the common codes.
fn with_unseen(take languages: Set<Text>) -> List<Text> {
  if languages.any(language => language == language.upper_ascii()) {
    languages.extend(token.language_codes.map(code => code.upper_ascii()))
  }

  languages.extend(token.language_codes)
  languages.keys().sorted()
}

// The notation has to be the names' own vocabulary.
pub fn patterns(names: [Text], edit notation: Notation) -> List<Pattern> {
  var numbered = Map<List<Text>, Text>()
  borrowed = names.map(name => name[..])  // Grouping would copy the Texts.
  var texts = Set<Text>()
  for grouping in Grouping.all {
    for _, group in borrowed.group_by(name => group_key(name, grouping)) {
      columns = columns_of(group)
      slots = columns.map(column => slot_text(column, edit notation, edit numbered))
      texts.add(slots.join(""))
      for opening in openings(columns, grouping) {
        var broader = copy slots
        for at in opening { broader[at] = open_slot_text(columns[at].kind) }
        texts.add(broader.join(""))
      }
    }
  }

  // A pattern of one name would only repeat a known one.
  var learned = texts.map(text => parse_own(text, edit notation))
  learned.retain(found => found.size.to_int() != 1)
  for _, group in borrowed.group_by(name => (group_key(name, :layout), labels_of(tokenize(name)))) {
    learned.append(tied_patterns(group, edit notation, edit numbered))
  }

  learned
}

fn is_same(a: Token, b: Token) -> Bool {
  match (a.kind, b.kind) {
    (:word(_), :word(_)) => a.text.lower_ascii() == b.text.lower_ascii()
    (:language, :language) => a.text == b.text
    else => false
  }
}

// For each token, the label of its tie, or 0 if it has none.
fn labels_of(tokens: [Token]) -> List<Int> {
  var labels = List.filled(tokens.size, 0), count = 0
  for at, token in tokens {
    if labels[at] != 0 or count == 9 or not tokens[at + 1..].any(later => is_same(token, later)) {
      continue
    }

    count += 1
    for place, other in tokens {
      if is_same(token, other) { labels[place] = count }
    }
  }

  labels
}

table case_suffix(kind: Kind) -> Str {
  :word(:lower)       => ":lower"
  :word(:capitalized) => ":title"
  else                => ":upper"
}

fn tied_patterns(
  group: [Str],
  edit notation: Notation,
  edit numbered: Map<List<Text>, Text>,
) -> List<Pattern> {
  labels = labels_of(tokenize(group[0]))
  if labels.all(label => label == 0) { return [] }

  columns = columns_of(group)
  var slots = List<Text>(), firsts = List<Int>()
  for at, column in columns {
    label = labels[at]
    if firsts.get(label - 1) is some(first) {
      suffix = if column.kind == columns[first].kind { "" } else { case_suffix(column.kind) }
      slots.push(braced("@{label}{suffix}"))
      continue
    }

    // A language has just what was seen, as a word does.
    kind = if column.kind is :language { Kind.word(:lower) } else { column.kind }
    slot = slot_text(Column { ..column, kind }, edit notation, edit numbered)
    slots.push(if label == 0 { slot } else { labeled(label, slot) })
    if label != 0 { firsts.push(at) }
  }

  var opened = List<(Int, Text)>()
  for at in firsts {
    :word(case) = columns[at].kind else continue
    if notation.lists.has("given") { opened.push((at, "@{given_list(case)}")) }
    opened.push((at, "@{word_list(case)}"))
  }

  for at in firsts.filter(at => columns[at].kind is :language) {
    opened.push((at, "@all_languages"))
  }

  own = parse_own(slots.join(""), edit notation)
  var learned: List<Pattern> = if own.size.to_int() == 1 { [] } else { [own] }
  for (at, list) in opened {
    var broader = copy slots
    broader[at] = labeled(labels[at], list)
    learned.push(parse_own(broader.join(""), edit notation))
  }

  learned
}

fn labeled(label: Int, slot: Str) -> Text { braced("@{label}={slot.trim_chars(ascii_set("\{}"))}") }

fn parse_own(text: Str, edit notation: Notation) -> Pattern {
  notation.parse(text) catch _ { panic("a learned pattern is well formed") }
}

fn Grouping.shares(self, kind: Kind, is_in_folder: Bool) -> Bool {
  match kind {
    :fixed => true
    :word(_) => if is_in_folder { @shares_folder_words } else { @shares_file_words }
    :number | :digit_group | :language => false
  }
}

// The key has a marker for the kind of each token, and the text of those that the group shares.
fn group_key(name: Str, grouping: Grouping) -> List<u8> {
  var key = List<u8>()
  for token in tokenize(name) {
    key.push(marker(token.kind))
    if grouping.shares(token.kind, token.is_in_folder) { key.extend(token.text) }
  }

  key
}

// UTF-8 never has these bytes.
table marker(kind: Kind) -> u8 {
  :fixed              => 0xf8
  :word(:lower)       => 0xf9
  :word(:capitalized) => 0xfa
  :word(:upper)       => 0xfb
  :number             => 0xfc
  :language           => 0xfd
  :digit_group        => 0xfe
}

fn columns_of(group: [Str]) -> List<Column> {
  var columns = tokenize(group[0])
    .map(token => Column { kind: token.kind, is_in_folder: token.is_in_folder, texts: Set() })
  for name in group {
    for at, token in tokenize(name) { columns[at].texts.add(token.text) }
  }

  columns
}

// Returns the columns to open, for each of a group's broader patterns: its languages, each of the
// words that vary, and all the words of the file's name.
// If there are very many words, none of them is opened.
fn openings(columns: [Column], grouping: Grouping) -> List<List<Int>> {
  varying = List
    .filled_by(columns.size, at => at)
    .filter(at => not grouping.shares(columns[at].kind, columns[at].is_in_folder))
  words = varying.filter(at => columns[at].kind is :word(_))

  var choices: List<List<Int>> = [varying.filter(at => columns[at].kind is :language)]
  if words.size > 100 { return choices }

  for at in words { choices.push([at]) }
  choices.push(words.filter(at => not columns[at].is_in_folder))
  choices
}

fn open_slot_text(kind: Kind) -> Text {
  match kind {
    :word(case) => braced("@{word_list(case)}")
    :language => braced("@all_languages")
    :fixed | :number | :digit_group => panic("only words and languages are opened")
  }
}

fn slot_text(
  column: Column,
  edit notation: Notation,
  edit numbered: Map<List<Text>, Text>,
) -> Text {
  texts = column.texts.keys().sorted()
  match column.kind {
    :number => braced(number_ranges(texts).join("|"))
    :digit_group => braced("000..999")
    :language => braced("@languages")
    :word(_) if texts.size > max_inline_choices =>
      braced("@{name_for(texts, edit notation, edit numbered)}")
    :word(_) if texts.size > 1 => braced(texts.join("|"))
    :word(_) | :fixed => escaped(texts[0])
  }
}

fn braced(choices: Str) -> Text { "\{{choices}}" }

// Returns a range for each way that the numbers are padded. A lost asset is often a little past the
// known ones, so a range goes half as far again as they do, and on to a number that ends in 9.
fn number_ranges(numbers: [Text]) -> List<Text> {
  var highest = 0, shortest = token.max_number_digits, widths = Set<Int>()
  for number in numbers {
    highest = max(highest, number.to_int() else panic("a number token is a few digits"))
    shortest = min(shortest, number.size)
    if number.starts_with("0") { widths.add(number.size) }
  }

  widths.add(shortest)
  end = min((highest + highest / 2 + 1).round_up(10), 10.pow(token.max_number_digits))
  widths.keys().sorted().map(width => "{0.zero_pad(width)}..{(end - 1).zero_pad(width)}")
}

// Defines a list with a name such as "list7", unless these choices already have one.
fn name_for(
  choices: List<Text>,
  edit notation: Notation,
  edit numbered: Map<List<Text>, Text>,
) -> Text {
  if numbered.get(choices) is some(known) { return known }

  name = "list{numbered.size + 1}"
  notation.define(name, choices)
  numbered[choices] = name
  name
}
