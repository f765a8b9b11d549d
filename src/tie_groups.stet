// Groups the known names that repeat a word or a language.
//
// The names in a group share a layout (see groups.stet), and have their repeats at the same places.
// A place is one of the layout's words and languages, counted from the left.
import parallel
import sorted/numbers as vector_sort
import ./markers { Markers }
import ./numbers { Numbers }
import ./pattern { max_label }
import ./strings { Padded, Strings }
import ./summary { Source, Summary }
import ./token { each_marker }

pub data TieGroup {
  form: List<u8>,
  leaders: List<u32>,      // For each place, the one that it repeats, or else itself.
  texts: List<List<u32>>,  // For each place that isn't a repeat, what was seen there, in order.
  numbers: List<Numbers>,  // For each of the form's numbers.
  first_seen: Int,         // This grows with the line of its first name.
}

// The forms are the groups' own, padded so that they can be read as the untied groups' are.
pub data TieGroups { forms: Strings, groups: List<TieGroup> }

// Returns the groups in the order that they're first seen in. A summary's texts are its words and
// then its languages, and `ids` has the number that each of those is to get.
pub fn tie_groups_of(summaries: [Summary], ids: [List<u32>]) -> TieGroups {
  parts = parallel.filled_by(summaries.size, at => groups_in(summaries[at], ids[at]))
  var merged = Map<(List<u8>, List<u32>), TieGroup>()
  for part in take parts {
    for group in take part {
      key = (copy group.form, copy group.leaders)
      if edit merged.get(key) is some(earlier) { earlier.add(group) } else { merged[key] = group }
    }
  }

  var all = TieGroups { forms: Strings.new(), groups: [] }
  for _, group in take merged {
    _ = all.forms.add(group.form)
    all.groups.push(group)
  }

  all
}

fn TieGroup.add(edit self, later: TieGroup) {
  for at, edit texts in @texts {
    texts.extend(later.texts[at])
    make_distinct(edit texts)
  }

  for at, edit numbers in @numbers { numbers = numbers.with_all(later.numbers[at]) }
}

fn make_distinct(edit ids: List<u32>) {
  vector_sort.sort_u32s(edit ids)
  ids.dedup()
}

fn groups_in(summary: Summary, ids: [u32]) -> List<TieGroup> {
  readers = List.filled_by(
    summary.layout_forms.count(),
    id => RowReader.of(summary.layout_forms.padded(id)),
  )
  var finder = RepeatFinder.new(summary), groups = List<TieGroup>()
  var by_key = Map<List<u32>, Size>(), texts = List<u32>(), key = List<u32>()
  for source in summary.sources {
    layout_id = summary.folders[source.folder].layout
    reader = readers[layout_id]
    var row = source.chain.last_row
    for _ in 0..source.chain.row_count {
      reader.read_texts(summary, source, row, edit texts)
      if finder.find_leaders(texts, edit key) {
        key.push(layout_id)
        number = by_key.get_or_insert(key[..], groups.size)
        if number == groups.size {
          groups.push(reader.new_group(summary.layout_forms.get(layout_id), key[..texts.size]))
        }

        edit group = groups[number]
        group.first_seen = min(group.first_seen, row)
        group.add_texts(texts, ids)
        reader.add_numbers(summary, source, row, edit group.numbers)
      }

      row = summary.rows[row]
    }
  }

  for edit group in groups {
    for edit seen in group.texts { make_distinct(edit seen) }
  }

  groups.sort_by_int(group => group.first_seen)
  groups
}

inline fn TieGroup.add_texts(edit self, texts: [u32], ids: [u32]) {
  for at, text in texts {
    if @leaders[at] == at and @texts[at].last() != ids[text] { @texts[at].push(ids[text]) }
  }
}

// Reads the texts and numbers of one layout's names from a summary.
type RowReader {
  are_languages: List<Bool>,  // For each place.
  folder_places: Size,
  folder_numbers: Size,
  file_words: Size,
  file_numbers: Size,
}

fn RowReader.of(form: Padded) -> RowReader {
  var are_languages = List<Bool>()
  each_marker(form, (_, kind) => {
    if kind is :word(_) | :language { are_languages.push(kind is :language) }
  })

  Markers { all, in_folders } = Markers.of(form)
  RowReader {
    are_languages,
    folder_places: in_folders.places(),
    folder_numbers: in_folders.numbers,
    file_words: all.words - in_folders.words,
    file_numbers: all.numbers - in_folders.numbers,
  }
}

fn RowReader.new_group(self, form: [u8], leaders: [u32]) -> TieGroup {
  TieGroup {
    form,
    leaders,
    texts: List.filled(leaders.size, List<u32>()),
    numbers: List.filled(@folder_numbers + @file_numbers, Numbers { bits: 0 }),
    first_seen: Int.max_value(),
  }
}

// Replaces the texts with those at each of a name's places.
inline fn RowReader.read_texts(
  self,
  summary: Summary,
  source: Source,
  row: Int,
  edit texts: List<u32>,
) {
  texts.clear()
  add_texts(
    @are_languages[..@folder_places],
    summary.folder_words[summary.folders[source.folder].first_word..],
    summary.folder_languages[source.first_language..],
    summary,
    edit texts,
  )

  file = summary.rows[row + 1..]
  add_texts(
    @are_languages[@folder_places..],
    file,
    file[@file_words + @file_numbers..],
    summary,
    edit texts,
  )
}

inline fn add_texts(
  are_languages: [Bool],
  words: [u32],
  languages: [u32],
  summary: Summary,
  edit texts: List<u32>,
) {
  var language_count = 0
  for at, is_language in are_languages {
    texts.push(
      if is_language {
        u32(summary.words.count()) + languages[language_count]
      } else {
        words[at - language_count]
      }
    )

    language_count += Int(is_language)
  }
}

inline fn RowReader.add_numbers(
  self,
  summary: Summary,
  source: Source,
  row: Int,
  edit all: [Numbers],
) {
  for at, edit numbers in all {
    numbers = numbers.with_all(
      if at < @folder_numbers {
        summary.folder_numbers[source.first_number + at]
      } else {
        Numbers { bits: summary.rows[row + 1 + @file_words + at - @folder_numbers] }
      }
    )
  }
}

type RepeatFinder {
  // For each of a summary's texts, the first that counts as the same: a word in any case, or a
  // language exactly.
  firsts: List<u32>,
  places: List<u32>,  // For each of those, where it was last put. That may be in an earlier name.
}

fn RepeatFinder.new(summary: Summary) -> RepeatFinder {
  var by_spelling = Map<List<u8>, u32>()
  var firsts = List.filled_by(summary.words.count(), id => {
    by_spelling.get_or_insert(summary.words.get(id).lower_ascii(), u32(id))
  })

  for _ in 0..summary.languages.count() { firsts.push(u32(firsts.size)) }
  RepeatFinder { places: List.filled(firsts.size, u32(0)), firsts }
}

// Replaces the leaders with a name's, and returns whether it has a repeat.
inline fn RepeatFinder.find_leaders(edit self, texts: [u32], edit leaders: List<u32>) -> Bool {
  leaders.clear()
  var repeat_count = 0
  for at, text in texts {
    edit place = @places[@firsts[text]]
    if place < at and @firsts[texts[place]] == @firsts[text] {
      repeat_count += 1
    } else {
      place = u32(at)
    }

    leaders.push(place)
  }

  if repeat_count > max_label { untie_after_last_label(edit leaders) }
  repeat_count > 0
}

fn untie_after_last_label(edit leaders: [u32]) {
  last = tied_places(leaders).get(max_label - 1) else return
  for at, edit leader in leaders {
    if leader > last { leader = u32(at) }
  }
}

// The places that are repeated, from the left.
pub fn tied_places(leaders: [u32]) -> List<u32> {
  var tied = List<u32>()
  for at, leader in leaders {
    if leader != at { tied.push(leader) }
  }

  make_distinct(edit tied)
  tied
}
