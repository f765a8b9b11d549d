// Learns patterns from the groups of known names.
//
// Each group gives a pattern that has a slot for each column, with what was seen there and a little
// more. Broader patterns then open some of those slots to words and languages that were never seen
// there. The names that repeat a word or a language also give patterns in which that's tied.
import parallel
import ./catalog { Catalog, Piece }
import ./groups { Groups, Layout, shelf_size }
import ./numbers { Numbers }
import ./order
import ./shelf { Group, Shelf }
import ./strings { Span }
import ./summary { Summary }
import ./tally { Depth }
import ./template { Column, Template, Templates, TiedTemplate }
import ./tie_groups { tie_groups_of }
import ./vocabulary

// Returns a catalog with lists of the words and languages, and at full depth the patterns.
pub fn catalog_from(take summaries: List<Summary>, depth: Depth, extra_words: [Text]) -> Catalog {
  languages = Set.of(summaries.flat_map(summary => summary.languages.list()))
  if depth is not :groups {
    return Catalog.new(
      vocabulary.notation_for(groups.words_of(summaries).texts, extra_words, languages)
    )
  }

  var (words, forms) =
    parallel.both_complete(() => groups.words_of(summaries), () => groups.forms_of(summaries))
  notation = vocabulary.notation_for(words.texts, extra_words, languages)
  grouped = groups.groups_of(summaries, words, forms)
  var catalog = Catalog.new(notation, take words.texts)
  language_ids = add_languages(edit catalog, languages)
  var tie_groups = tie_groups_of(summaries, text_ids(summaries, words.ids, language_ids))
  _ = take summaries  // Their rows are the largest thing in memory.

  var templates = Templates.of(grouped, edit catalog)
  var (pieces, learned) = write_patterns(grouped, templates, catalog)
  var spans = in_order(learned)
  for at, group in take tie_groups.groups {
    template = templates.tied(tie_groups.forms.padded(at), group, edit catalog)
    for pattern in tied_patterns(template, edit catalog) {
      spans.push(Span { start: u32(pieces.size), size: u32(pattern.size) })
      pieces.extend(pattern)
    }
  }

  _ = take templates
  catalog.replace_patterns(pieces, spans)
  catalog
}

// Gives each language a text in the catalog, and returns their ids. Like the words' ids, they're in
// sorted order, which is then the order of a slot's choices.
fn add_languages(edit catalog: Catalog, languages: Set<Text>) -> Map<Text, u32> {
  var ids = Map<Text, u32>()
  for language in languages.keys().sorted() { ids[language] = catalog.literal(language).code }
  ids
}

// For each summary, the catalog's ids for its words and then for its languages.
fn text_ids(
  summaries: [Summary],
  word_ids: [List<u32>],
  language_ids: Map<Text, u32>,
) -> List<List<u32>> {
  List.filled_by(summaries.size, at => {
    word_ids[at] + summaries[at].languages.list().map(language => {
      language_ids.get(language) else panic("each summary's languages were added")
    })
  })
}

// A group's own pattern of one name would only spell a known one, so that's left out.
fn tied_patterns(template: TiedTemplate, edit catalog: Catalog) -> List<List<Piece>> {
  var patterns = List<List<Piece>>()
  if catalog.combinations(template.pieces) > 1 { patterns.push(template.pieces) }
  for (leader, opened) in template.openings {
    var pieces = copy template.pieces
    pieces[leader] = opened
    for at, piece in template.pieces {
      if catalog.repeat_of(piece) is some(repeat) and repeat.leader == leader {
        pieces[at] = catalog.add_repeat(pieces, repeat)
      }
    }

    patterns.push(pieces)
  }

  patterns
}

// Returns all the patterns' pieces, and the spans from each shelf and then from each layout.
fn write_patterns(
  take groups: Groups,
  templates: Templates,
  catalog: Catalog,
) -> (List<Piece>, List<Learned>) {
  folder_count = groups.folder_forms.count()

  // Each shelf writes its patterns' pieces in a part of one list.
  var bounds: List<Int> = [0]
  for number, shelf in groups.folders {
    var end = bounds[number]
    for at, group in shelf.groups {
      end += most_pieces(templates.get(number * shelf_size + at), group)
    }

    bounds.push(end)
  }

  for at, layout in groups.layouts {
    bounds.push(
      bounds[bounds.size - 1]
        + most_pieces(templates.get(folder_count + at), layout.shelf.groups[0])
    )
  }

  var pieces = List.filled(bounds[bounds.size - 1], Piece.of_text(0))
  learned = parallel.map_parts(edit pieces, bounds, (number, edit part) => {
    var writer = Writer { catalog, first: bounds[number] }
    if groups.folders.get(number) is some(shelf) {
      for at, group in shelf.groups {
        writer.add_folder(edit part, templates, number * shelf_size + at, shelf, group)
      }
    } else {
      at = number - groups.folders.size
      writer.add_layout(edit part, templates.get(folder_count + at), groups.layouts[at])
    }

    take writer.learned
  })

  (pieces, learned)
}

// The series' patterns come first, then the folders' and then the layouts'.
fn in_order(take learned: List<Learned>) -> List<Span> {
  var series = List<(u32, u32)>(), first_seen = List<Int>()
  for number, part in learned {
    first_seen.extend(part.first_seen)
    for at in 0..part.series.size { series.push((u32(number), u32(at))) }
  }

  var spans = order
    .by_number(series.size, at => first_seen[at])
    .map(at => learned[series[at].0].series[series[at].1])
  for part in take learned { spans.extend(part.broader) }
  spans
}

// All the room that a group's patterns get.
fn most_pieces(template: Template, group: Group) -> Int {
  // It's in proportion to the group's names, however many words they have.
  claim result <= 200 * (group.series_count + 1) * template.pieces.size

  closed_count = 1 + Int(template.has_language())
  opened_count = if can_open(group) { group.word_count + 1 } else { 0 }
  ((group.series_count + 1) * closed_count + opened_count) * template.pieces.size
}

// Each word that's opened takes a copy of the whole template. A line with more words than this is
// hardly one path, and would take memory by the square of its length.
const max_opened_words = 100

fn can_open(group: Group) -> Bool { group.word_count <= max_opened_words }

type Learned { series: List<Span> = [], first_seen: List<Int> = [], broader: List<Span> = [] }

// Writes patterns in a part of the catalog's pieces, which starts at `first`. A group that has just
// one group within it would repeat that one's patterns, so it only adds those that open more.
type Writer { catalog: read Catalog, first: Int, used: Size = 0, learned: Learned = Learned {} }

fn Writer.add_folder(
  edit self,
  edit part: [Piece],
  templates: Templates,
  id: Int,
  shelf: Shelf,
  group: Group,
) {
  template = templates.get(id)
  has_language = template.has_language()
  for at in 0..group.series_count {
    series = shelf.series_of(group, at)
    for opens_language in [false, true].first_items(1 + Int(has_language)) {
      span = @write(edit part, template, column => match column.kind {
        :word(_) => Piece.of_text(series.words[column.number])
        :number => templates.range_slot(Numbers { bits: series.numbers[column.number] })
        :language if opens_language => column.opened
        else => none
      })

      if span is some(found) {
        @learned.series.push(found)
        @learned.first_seen.push(series.first_seen)
      }
    }
  }

  if template.columns.any(
    column => column.kind is :word(_) and shelf.words_of(group, column.number).size > 1
  ) {
    @add_closed(edit part, template)
  }

  if can_open(group) { @add_opened(edit part, template, _ => true) }
}

fn Writer.add_layout(edit self, edit part: [Piece], template: Template, layout: Layout) {
  if layout.folder_count > 1 { @add_closed(edit part, template) }
  if can_open(layout.shelf.groups[0]) {
    @add_opened(edit part, template, column => layout.folder_count > 1 or column.is_in_folder)
  }
}

// Adds the patterns that keep to the words that were seen: with the known languages, and with all.
fn Writer.add_closed(edit self, edit part: [Piece], template: Template) {
  @add_opening(edit part, template, _ => false)
  if template.has_language() {
    @add_opening(edit part, template, column => column.kind is :language)
  }
}

// Adds the patterns that open each of the chosen words, and all of those in the file's name.
fn Writer.add_opened(
  edit self,
  edit part: [Piece],
  template: Template,
  is_chosen: fn(Column) -> Bool,
) {
  var file_word_count = 0
  for chosen in template.columns {
    if chosen.kind is not :word(_) or not is_chosen(chosen) { continue }
    @add_opening(edit part, template, column => column.at == chosen.at)
    file_word_count += Int(not chosen.is_in_folder)
  }

  if file_word_count > 1 {
    @add_opening(edit part, template, column => column.kind is :word(_) and not column.is_in_folder)
  }
}

fn Writer.add_opening(
  edit self,
  edit part: [Piece],
  template: Template,
  is_opened: fn(Column) -> Bool,
) {
  span = @write(edit part, template, column => if is_opened(column) { column.opened } else { none })
  if span is some(found) { @learned.broader.push(found) }
}

// Writes the template with some of its columns replaced. A pattern of one name would only repeat a
// known one, so that's left out.
inline fn Writer.write(
  edit self,
  edit part: [Piece],
  template: Template,
  replacement: fn(Column) -> Piece?,
) -> Span? {
  edit pieces = part[@used..@used + template.pieces.size]
  pieces.copy_from(template.pieces)
  var has_choice = false
  for column in template.columns {
    if replacement(column) is some(piece) { pieces[column.at] = piece }
    has_choice = has_choice or @catalog.choice_count(pieces[column.at]) > 1
  }

  if not has_choice { return none }
  @used += pieces.size
  Span { start: u32(@first + @used - pieces.size), size: u32(pieces.size) }
}
