// Puts the known names in groups whose tokens line up in columns.
//
// The names in a group share their separators, their extension and the kind of each token. In a
// series they share all their words too, in a folder just their folders' words, and in a layout
// none.
import parallel
import sorted/numbers as vector_sort
import ./buckets { Buckets }
import ./interner { Interner }
import ./numbers { Numbers }
import ./strings { Strings }
import ./summary { Summary, folders_size }
import ./tally { Chain }
import ./token { kind_of_marker }

// The words that the known names have. A word's id is its place in sorted order.
pub data Words {
  texts: Strings,
  ids: List<List<u32>>,  // For each summary's own ids.
}

// What was seen at each of a form's markers for a word, and for a number.
pub data Group { words: List<List<u32>>, numbers: List<Numbers> }

pub data Folder {
  group: Group,
  series: List<u32>,      // The words and then the numbers of each. It's empty if only words vary.
  first_seen: List<Int>,  // For each series, a number that grows with its first name's line.
}

// Each kind of group is in the order that it's first seen in.
pub data Groups {
  folder_forms: Strings,
  folders: List<Folder>,
  layout_forms: Strings,
  layouts: List<Layout>,
}

pub data Layout { group: Group, folder_count: Int }

pub fn words_of(summaries: [Summary]) -> Words {
  var seen = Interner<2>.new()
  var ids = summaries.map(summary => seen.ids_of(summary.words))

  var order = List.filled_by(seen.texts.count(), id => u32(id))
  order.sort_by(id => seen.texts.get(id))
  var texts = Strings.new(), places = List.filled(order.size, u32(0))
  for id in order { places[id] = texts.add(seen.texts.get(id)) }
  for edit own in ids {
    for edit id in own { id = places[id] }
  }

  Words { texts, ids }
}

// Something in one of the summaries.
type Place { summary: u32, at: u32 }

// The forms of all the summaries together, and the places that each gets its names from.
pub type Forms {
  folder_forms: Strings,
  layout_forms: Strings,
  first_places: List<Place>,  // For each folder.
  layouts: List<u32>,         // For each folder.
  sources: Buckets<Place>,
}

pub fn forms_of(summaries: [Summary]) -> Forms {
  var folder_forms = Interner<6>.new(), layout_forms = Interner<4>.new()
  var first_places = List<Place>(), layouts = List<u32>(), sources = List<(u32, Place)>()
  for number, summary in summaries {
    folder_ids = folder_forms.ids_of(summary.folder_forms)
    layout_ids = layout_forms.ids_of(summary.layout_forms)
    for at, folder in folder_ids {
      if folder < layouts.size { continue }
      first_places.push(Place { summary: u32(number), at: u32(at) })
      layouts.push(layout_ids[summary.folders[at].layout])
    }

    for at, source in summary.sources {
      sources.push((folder_ids[source.folder], Place { summary: u32(number), at: u32(at) }))
    }
  }

  Forms {
    sources: Buckets.of(layouts.size, sources.size, at => sources[at].0, at => sources[at].1),
    folder_forms: folder_forms.into_texts(),
    layout_forms: layout_forms.into_texts(),
    first_places,
    layouts,
  }
}

pub fn groups_of(summaries: [Summary], words: Words, take forms: Forms) -> Groups {
  folders = parallel.filled_by(forms.layouts.size, id => folder_of(summaries, words, forms, id))
  members = Buckets.of(forms.layout_forms.count(), folders.size, id => forms.layouts[id], id => id)
  layouts = parallel.filled_by(forms.layout_forms.count(), layout => {
    form = forms.layout_forms.get(layout)
    folder_word_count = marker_counts(form[..folders_size(form)]).words
    ids = members.get(layout)

    var group = Group { words: [], numbers: folders[ids[0]].group.numbers }
    for column in 0..folder_word_count {
      group.words.push(distinct(ids.map(id => {
        Place { summary, at } = forms.first_places[id]
        first = summaries[summary].folders[at].first_word
        words.ids[summary][summaries[summary].folder_words[Int(first) + column]]
      })))
    }

    for column in 0..folders[ids[0]].group.words.size {
      var all = List<u32>()
      for id in ids { all.extend(folders[id].group.words[column]) }
      group.words.push(distinct(all))
    }

    for id in ids {
      for at, seen in folders[id].group.numbers {
        group.numbers[at] = group.numbers[at].with_all(seen)
      }
    }

    Layout { group, folder_count: ids.size }
  })

  Groups {
    folder_forms: take forms.folder_forms,
    folders,
    layout_forms: take forms.layout_forms,
    layouts,
  }
}

fn folder_of(summaries: [Summary], words: Words, forms: Forms, id: Int) -> Folder {
  form = forms.folder_forms.get(id)
  counts = marker_counts(form)
  shared_count = marker_counts(form[..folders_size(form)]).numbers
  width = counts.words + counts.numbers

  // The chains are followed in turn, so that their waits for memory overlap.
  var cursors =
    forms.sources.get(id).map(place => (place.summary, summaries[place.summary].sources[place.at]))
  row_count = cursors.sum(((_, source)) => Int(source.chain.row_count))
  var table = SeriesTable.new(row_count, counts.words, width)
  while not cursors.is_empty() {
    for edit (number, source) in cursors {
      summary = summaries[number]
      row = summary.rows[source.chain.last_row..]
      summary.rows.prefetch(row[0])

      edit values = table.next_values()
      for at in 0..counts.words { values[at] = words.ids[number][row[1 + at]] }
      for at in 0..shared_count {
        values[counts.words + at] = summary.folder_numbers[Int(source.first_number) + at].bits
      }

      for at in counts.words + shared_count..width { values[at] = row[1 + at - shared_count] }
      table.add_next((Int(number) << 32) + source.chain.last_row)
      source.chain = Chain { last_row: row[0], row_count: source.chain.row_count - 1 }
    }

    cursors.retain(((_, source)) => source.chain.row_count > 0)
  }

  group = table.group()
  if counts.all == counts.words { return Folder { group, series: [], first_seen: [] } }
  Folder {
    group,
    series: table.values[..table.first_seen.size * width],
    first_seen: table.first_seen,
  }
}

// Merges the rows that have the same words.
type SeriesTable {
  word_count: Size,
  width: Size,
  values: List<u32>,
  first_seen: List<Int>,
  slots: List<u32>,  // One more than a series' number, or 0.
}

fn SeriesTable.new(row_count: Size, word_count: Size, width: Size) -> SeriesTable {
  SeriesTable {
    word_count,
    width,
    values: List.filled(row_count * width, u32(0)),
    first_seen: [],
    slots: List.filled(2 << row_count.bit_width(), u32(0)),
  }
}

inline fn SeriesTable.next_values(self) -> edit [u32] { @values.chunk(@first_seen.size, @width) }

inline fn SeriesTable.add_next(edit self, seen: Int) {
  next = @first_seen.size * @width
  var hash: u64 = 0
  for word in @values[next..next + @word_count] { hash = (hash +% word) *% 0x9e37_79b9_7f4a_7c15 }

  var at = Int(hash.mul_high(u64(@slots.size)))
  while @slots[at] != 0 {
    series = Int(@slots[at]) - 1
    start = series * @width
    var difference: u32 = 0
    for k in 0..@word_count { difference |= @values[start + k] ^ @values[next + k] }
    if difference == 0 {
      for k in @word_count..@width {
        @values[start + k] =
          Numbers { bits: @values[start + k] }.with_all(Numbers { bits: @values[next + k] }).bits
      }

      @first_seen[series] = min(@first_seen[series], seen)
      return
    }

    at = (at + 1) & (@slots.size - 1)
  }

  @first_seen.push(seen)
  @slots[at] = u32(@first_seen.size)
}

fn SeriesTable.group(self) -> Group {
  Group {
    words: List.filled_by(@word_count, column => {
      distinct(List.filled_by(@first_seen.size, series => @values[series * @width + column]))
    }),
    numbers: List.filled_by(@width - @word_count, column => {
      var all = Numbers { bits: 0 }
      for series in 0..@first_seen.size {
        all = all.with_all(Numbers { bits: @values[series * @width + @word_count + column] })
      }

      all
    }),
  }
}

fn distinct(take ids: List<u32>) -> List<u32> {
  vector_sort.sort_u32s(edit ids)
  ids.dedup()
  ids
}

type MarkerCounts { all: Size = 0, words: Size = 0, numbers: Size = 0 }

fn marker_counts(form: [u8]) -> MarkerCounts {
  var counts = MarkerCounts {}
  for byte in form {
    kind = kind_of_marker(byte) else continue
    counts.all += 1
    counts.words += Int(kind is :word(_))
    counts.numbers += Int(kind is :number)
  }

  counts
}
