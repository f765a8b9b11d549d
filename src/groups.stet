// Puts the known names in groups whose tokens line up in columns.
//
// The names in a group share their separators, their extension and the kind of each token. In a
// series they share all their words too, in a folder just their folders' words, and in a layout
// none.
import parallel
import ./buckets { Buckets }
import ./interner { Interner }
import ./markers { Markers }
import ./numbers { Numbers }
import ./order
import ./shelf { Shelf }
import ./strings { Strings }
import ./summary { Summary }

// The words that the known names have. A word's id is its place in sorted order.
pub data Words {
  texts: Strings,
  ids: List<List<u32>>,  // For each summary's own ids.
}

// Each kind of group is in the order that it's first seen in.
pub data Groups {
  folder_forms: Strings,
  folders: List<Shelf>,  // Each shelf but the last has `shelf_size` of them.
  layout_forms: Strings,
  layouts: List<Layout>,
}

pub const shelf_size = 64

// A layout has a shelf to itself, and no series.
pub data Layout { shelf: Shelf, folder_count: Int }

pub fn words_of(summaries: [Summary]) -> Words {
  var interner = Interner<2>.new()
  var ids = summaries.map(summary => interner.ids_of(summary.words))
  seen = interner.into_texts()

  var texts = Strings.new(), places = List.filled(seen.count(), u32(0))
  for id in order.by_text(seen.count(), id => seen.get(id)) { places[id] = texts.add(seen.get(id)) }
  for edit own in ids {
    for edit id in own { id = places[id] }
  }

  Words { texts, ids }
}

// Something in one of the summaries.
type Place { summary: u32, at: u32 }

// The forms of all the summaries together, and the places that each gets its names from.
pub type Forms {
  folder_forms: Strings,
  layout_forms: Strings,
  first_places: List<Place>,  // For each folder.
  layouts: List<u32>,         // For each folder.
  sources: Buckets<Place>,
}

pub fn forms_of(summaries: [Summary]) -> Forms {
  var folder_forms = Interner<6>.new(), layout_forms = Interner<4>.new()
  var first_places = List<Place>(), layouts = List<u32>(), sources = List<(u32, Place)>()
  for number, summary in summaries {
    folder_ids = folder_forms.ids_of(summary.folder_forms)
    layout_ids = layout_forms.ids_of(summary.layout_forms)
    for at, folder in folder_ids {
      if folder < layouts.size { continue }
      first_places.push(Place { summary: u32(number), at: u32(at) })
      layouts.push(layout_ids[summary.folders[at].layout])
    }

    for at, source in summary.sources {
      sources.push((folder_ids[source.folder], Place { summary: u32(number), at: u32(at) }))
    }
  }

  Forms {
    sources: Buckets.of(layouts.size, sources.size, at => sources[at].0, at => sources[at].1),
    folder_forms: folder_forms.into_texts(),
    layout_forms: layout_forms.into_texts(),
    first_places,
    layouts,
  }
}

pub fn groups_of(summaries: [Summary], words: Words, take forms: Forms) -> Groups {
  folder_count = forms.layouts.size
  folders = parallel.filled_by(folder_count.ceil_div(shelf_size), number => {
    var shelf = Shelf.new(), table = SeriesTable {}
    for id in number * shelf_size..min((number + 1) * shelf_size, folder_count) {
      table.add_folder(summaries, words, forms, id, edit shelf)
    }

    shelf
  })

  members = Buckets.of(forms.layout_forms.count(), folder_count, id => forms.layouts[id], id => id)
  layouts = parallel.filled_by(forms.layout_forms.count(), layout => {
    layout_of(summaries, words, forms, layout, members.get(layout), folders)
  })

  Groups {
    folder_forms: take forms.folder_forms,
    folders,
    layout_forms: take forms.layout_forms,
    layouts,
  }
}

fn layout_of(
  summaries: [Summary],
  words: Words,
  forms: Forms,
  layout: Int,
  ids: [Int],
  folders: [Shelf],
) -> Layout {
  markers = Markers.of(forms.layout_forms.padded(layout))
  var shelf = Shelf.new(), seen = List<u32>()
  shelf.start_group()
  for column in 0..markers.all.words {
    seen.clear()
    for id in ids {
      if column < markers.in_folders.words {
        Place { summary, at } = forms.first_places[id]
        first = summaries[summary].folders[at].first_word
        seen.push(words.ids[summary][summaries[summary].folder_words[Int(first) + column]])
      } else {
        from = folders[id / shelf_size]
        seen.extend(from.words_of(from.groups[id % shelf_size], column - markers.in_folders.words))
      }
    }

    shelf.add_words(edit seen)
  }

  for column in 0..markers.all.numbers {
    var all = Numbers { bits: 0 }
    for id in ids {
      from = folders[id / shelf_size]
      all = all.with_all(from.numbers_of(from.groups[id % shelf_size])[column])
    }

    shelf.add_numbers(all)
  }

  Layout { shelf, folder_count: ids.size }
}

// A name's row, and the source that leads to it.
type RowPlace { summary: u32, row: u32, first_number: u32, rows_left: u32 }

// Merges the names of a folder that have the same words. Its lists are reused for the next folder.
type SeriesTable {
  places: List<RowPlace> = [],
  values: List<u32> = [],  // The words and then the numbers of each series.
  first_seen: List<Int> = [],
  slots: List<u32> = [],  // One more than a series' number, or 0.
  column: List<u32> = [],
}

simd fn SeriesTable.add_folder(
  edit self,
  summaries: [Summary],
  words: Words,
  forms: Forms,
  id: Int,
  edit shelf: Shelf,
) {
  markers = Markers.of(forms.folder_forms.padded(id))
  width = markers.all.words + markers.all.numbers
  @find_rows(summaries, forms.sources.get(id))
  @merge_rows(summaries, words, markers)

  shelf.start_group()
  values = @values[..@first_seen.size * width]
  for column in 0..markers.all.words {
    @column.clear()
    for at in column..values.size by width { @column.push(values[at]) }
    shelf.add_words(edit @column)
  }

  for column in markers.all.words..width {
    var all = Numbers { bits: 0 }
    for at in column..values.size by width { all = all.with_all(Numbers { bits: values[at] }) }
    shelf.add_numbers(all)
  }

  // A series in which nothing varies would only give a known name.
  if markers.all.total > markers.all.words { shelf.add_series(values, @first_seen) }
}

// The chains are followed in turn, so that their waits for memory overlap.
inline fn SeriesTable.find_rows(edit self, summaries: [Summary], sources: [Place]) {
  @places.clear()
  for Place { summary, at } in sources {
    source = summaries[summary].sources[at]
    (row, rows_left) = (source.chain.last_row, source.chain.row_count - 1)
    @places.push(RowPlace { summary, row, first_number: source.first_number, rows_left })
  }

  var next = 0
  while next < @places.size {
    place = @places[next]
    if place.rows_left > 0 {
      row = summaries[place.summary].rows[place.row]
      summaries[place.summary].rows.prefetch(row)
      @places.push(RowPlace { ..place, row, rows_left: place.rows_left - 1 })
    }

    next += 1
  }
}

inline fn SeriesTable.merge_rows(edit self, summaries: [Summary], words: Words, markers: Markers) {
  (word_count, width) = (markers.all.words, markers.all.words + markers.all.numbers)
  @values.grow_to(@places.size * width, 0)
  @first_seen.clear()
  @slots.clear()
  @slots.grow_to(2 << @places.size.bit_width(), 0)
  edit values = @values[..]
  edit slots = @slots[..]

  for place in @places {
    summary = summaries[place.summary]
    (row, ids) = (summary.rows[place.row + 1..], words.ids[place.summary][..])
    next = @first_seen.size * width
    var hash: u64 = 0, at = 0
    while at < word_count {
      values[next + at] = ids[row[at]]
      hash = (hash +% values[next + at]) *% 0x9e37_79b9_7f4a_7c15
      at += 1
    }

    var slot = Int(hash.mul_high(u64(slots.size)))
    while slots[slot] != 0
        and not are_same(values, (Int(slots[slot]) - 1) * width, next, word_count) {
      slot = (slot + 1) & (slots.size - 1)
    }

    seen = (Int(place.summary) << 32) + place.row
    is_new = slots[slot] == 0
    if is_new {
      @first_seen.push(seen)
      slots[slot] = u32(@first_seen.size)
    }

    series = Int(slots[slot]) - 1
    @first_seen[series] = min(@first_seen[series], seen)
    while at < width {
      numbers = if at < word_count + markers.in_folders.numbers {
        summary.folder_numbers[Int(place.first_number) + at - word_count]
      } else {
        Numbers { bits: row[at - markers.in_folders.numbers] }
      }

      edit bits = values[series * width + at]
      bits = numbers.with_all(Numbers { bits: if is_new { 0 } else { bits } }).bits
      at += 1
    }
  }
}

inline fn are_same(values: [u32], a: Int, b: Int, count: Size) -> Bool {
  var at = 0
  while at < count and values[a + at] == values[b + at] { at += 1 }
  at == count
}
