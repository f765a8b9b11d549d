// Learns patterns from the groups of known names.
//
// Each group gives a pattern that has a slot for each column, with what was seen there and a little
// more. Broader patterns then open some of those slots to words and languages that were never seen
// there.
import ./groups { Group, Groups, Words }
import ./numbers { Numbers }
import ./pattern { Notation, Pattern, escaped }
import ./summary { Summary, folders_size }
import ./token { Case, Kind, kind_of_marker }

// A slot with more choices than this refers to a named list, to keep its pattern readable.
const max_inline_choices = 6

table word_list(case: Case) -> Str {
  :lower       => "words"
  :capitalized => "Words"
  :upper       => "WORDS"
}

// Returns a notation that has lists of all the known words and languages.
pub fn vocabulary(summaries: [Summary], known: Words, extra_words: [Text]) -> Notation {
  words = known.texts.list() + extra_words
  languages = Set.of(summaries.flat_map(summary => summary.languages.list()))
  var notation = Notation.new()
  if not words.is_empty() {
    for case in Case.all {
      notation.define(word_list(case), Set.of(words.map(word => case.apply(word))).keys().sorted())
    }
  }

  if not languages.is_empty() { notation.define("languages", languages.keys().sorted()) }
  notation.define("all_languages", with_unseen(languages))
  notation
}

// A whole language may be missing from the known names, so this adds the common codes.
fn with_unseen(take languages: Set<Text>) -> List<Text> {
  if languages.any(language => language == language.upper_ascii()) {
    languages.extend(token.language_codes.map(code => code.upper_ascii()))
  }

  languages.extend(token.language_codes)
  languages.keys().sorted()
}

// The notation has to be the names' own vocabulary.
pub fn patterns(groups: Groups, words: Words, edit notation: Notation) -> List<Pattern> {
  var series = List<(Int, Int, Int)>()
  for id, folder in groups.folders {
    for at, seen in folder.first_seen { series.push((seen, id, at)) }
  }

  var texts = Set<Text>()
  for (_, id, at) in series.sorted() {
    folder = groups.folders[id]
    word_count = folder.group.words.size
    values = folder.series.chunk(at, word_count + folder.group.numbers.size)
    group = Group {
      words: values[..word_count].map(word => [word].list()),
      numbers: values[word_count..].map(bits => Numbers { bits }),
    }

    texts.extend(texts_of(groups.folder_forms.get(id), group, false, words, edit notation))
  }

  for id, folder in groups.folders {
    texts.extend(texts_of(groups.folder_forms.get(id), folder.group, true, words, edit notation))
  }

  for id, layout in groups.layouts {
    texts.extend(texts_of(groups.layout_forms.get(id), layout.group, true, words, edit notation))
  }

  // A pattern of one name would only repeat a known one.
  var learned = texts.map(text => parse_own(text, edit notation))
  learned.retain(found => found.size.to_int() != 1)
  learned
}

// Returns a group's own pattern, and then those that open its languages, each of its words, and all
// the words of its file's name.
fn texts_of(
  form: [u8],
  group: Group,
  opens_words: Bool,
  words: Words,
  edit notation: Notation,
) -> List<Text> {
  var slots = List<Text>(), open_slots = List<Text>(), word = 0, number = 0, start = 0
  var languages = List<Int>(), single_words = List<List<Int>>(), file_words = List<Int>()
  for at, byte in form {
    kind = kind_of_marker(byte) else continue
    literal = escaped(form[start..at].utf8_lossy())
    start = at + 1
    open_slots.push(literal + open_slot_text(kind))
    if kind is :language { languages.push(slots.size) }
    if kind is :word(_) and opens_words {
      single_words.push([slots.size])
      if at >= folders_size(form) { file_words.push(slots.size) }
    }

    slots.push(
      literal + match kind {
        :word(_) => {
          word += 1
          words_text(group.words[word - 1].map(id => copy words.texts.str(id)), edit notation)
        }
        :number => {
          number += 1
          braced(group.numbers[number - 1].ranges().source())
        }
        :language => braced("@languages")
        else => braced("000..999")
      }
    )
  }

  openings = [List<Int>(), languages] + single_words + [file_words]
  openings.map(opening => {
    var broader = copy slots
    for at in opening { broader[at] = open_slots[at] }
    broader.join("") + escaped(form[start..].utf8_lossy())
  })
}

// Returns a pattern of one name for each known name that has a target hash. Nothing is narrower, so
// those names rank first.
pub fn known_matches(summaries: [Summary]) -> List<Pattern> {
  var notation = Notation.new()
  summaries.flat_map(
    summary => summary.matches.map(name => parse_own(escaped(name), edit notation))
  )
}

fn parse_own(text: Str, edit notation: Notation) -> Pattern {
  notation.parse(text) catch _ { panic("a learned pattern is well formed") }
}

fn open_slot_text(kind: Kind) -> Text {
  if kind is :word(case) { braced("@{word_list(case)}") } else { braced("@all_languages") }
}

fn words_text(texts: List<Text>, edit notation: Notation) -> Text {
  if texts.size > max_inline_choices { return braced("@{notation.name_for(texts)}") }
  if texts.size > 1 { braced(texts.join("|")) } else { texts[0] }
}

fn braced(choices: Str) -> Text { "\{{choices}}" }
