// Makes the slots that the groups' patterns use, and each group's own pattern as a template for its
// others. This goes through the groups in order on one core, since that's how lists are numbered.
import ./catalog { Catalog, Piece }
import ./groups { Groups, shelf_size }
import ./markers { Counts }
import ./numbers { Numbers, range_id_count }
import ./pattern { Repeat }
import ./shelf { Group, Shelf }
import ./strings { Padded }
import ./tie_groups { TieGroup, tied_places }
import ./token { Kind, each_marker, folders_size }
import ./vocabulary { NamedList, given_list, word_list }

// A slot with more choices than this refers to a named list, to keep its pattern readable.
const max_inline_choices = 6

// A piece that stands for one of a form's markers.
pub data Column {
  at: u32,
  number: u32,    // Among the words' columns, or among the numbers'.
  opened: Piece,  // What a broader pattern has there.
  kind: Kind,
  is_in_folder: Bool,
}

pub data Template { pieces: [Piece], columns: [Column] }

pub fn Template.has_language(self) -> Bool { @columns.any(column => column.kind is :language) }

// Those of the folders, and then those of the layouts.
pub type Templates {
  pieces: List<Piece> = [],
  columns: List<Column> = [],
  starts: List<(Size, Size)> = [(0, 0)],

  // Each slot is made once.
  text_slots: Map<List<u32>, Piece> = Map(),
  range_slots: List<Piece?> = List.filled(range_id_count, none),
  list_slots: List<Piece?> = List.filled(NamedList.all.size, none),
  digit_group_slot: Piece? = none,
}

pub fn Templates.of(groups: Groups, edit catalog: Catalog) -> Templates {
  var templates = Templates {}
  for number, shelf in groups.folders {
    for at, group in shelf.groups {
      templates.add_untied(
        groups.folder_forms.padded(number * shelf_size + at),
        shelf,
        group,
        edit catalog,
      )
    }
  }

  for at, layout in groups.layouts {
    templates.add_untied(
      groups.layout_forms.padded(at),
      layout.shelf,
      layout.shelf.groups[0],
      edit catalog,
    )
  }

  templates
}

pub inline fn Templates.get(self, at: Int) -> Template {
  (start, end) = (@starts[at], @starts[at + 1])
  Template { pieces: @pieces[start.0..end.0], columns: @columns[start.1..end.1] }
}

pub inline fn Templates.range_slot(self, numbers: Numbers) -> Piece {
  @range_slots[numbers.ranges().id()] else panic("each group's and series' range has been made")
}

// What a template has where its form has a word or a language.
type Content = texts([u32]) | known_languages | repeat(Repeat)

// Adds the pieces and columns of a form. Numbers are learned alike in every group, and `content_of`
// chooses for the other columns. It's given a column's kind, where its piece goes and the markers
// before it.
inline fn Templates.add(
  edit self,
  form: Padded,
  numbers: [Numbers],
  edit catalog: Catalog,
  content_of: fn(Kind, Size, Counts) -> Content,
) {
  (first, file_start) = (@pieces.size, folders_size(form))
  var start = 0, before = Counts {}
  each_marker(form, (at, kind) => {
    if start < at { @pieces.push(catalog.padded_literal(form.part(start, at))) }
    start = at + 1

    piece = match kind {
      :word(_) | :language => match content_of(kind, @pieces.size - first, before) {
        :texts(ids) => @texts_slot(ids, edit catalog)
        :known_languages => @list_slot(:languages, edit catalog)
        :repeat(repeat) => catalog.add_repeat(@pieces[first..], repeat)
      }
      :number => @make_range_slot(numbers[before.numbers], edit catalog)
      :digit_group => @make_digit_group_slot(edit catalog)
      :fixed => panic("a fixed token has no marker")
    }

    opened = match kind {
      :word(case) => @list_slot(word_list(case), edit catalog)
      :language => @list_slot(:all_languages, edit catalog)
      else => piece
    }

    @columns.push(Column {
      at: u32(@pieces.size - first),
      number: u32(if kind is :number { before.numbers } else { before.words }),
      opened,
      kind,
      is_in_folder: at < file_start,
    })

    @pieces.push(piece)
    before.add(kind)
  })

  if start < form.size {
    @pieces.push(catalog.padded_literal(form.part(start, form.size)))
  }
}

simd fn Templates.add_untied(
  edit self,
  form: Padded,
  shelf: Shelf,
  group: Group,
  edit catalog: Catalog,
) {
  @add(form, shelf.numbers_of(group), edit catalog, (kind, _, before) => {
    if kind is :language { :known_languages } else { :texts(shelf.words_of(group, before.words)) }
  })

  @starts.push((@pieces.size, @columns.size))
  for at in 0..group.series_count {
    for bits in shelf.series_of(group, at).numbers {
      _ = @make_range_slot(Numbers { bits }, edit catalog)
    }
  }
}

// A group of ties has its own pattern, and each tie has slots that may stand in its place.
pub data TiedTemplate { pieces: List<Piece>, openings: List<(Size, Piece)> }

// This is used just once, so it isn't kept with the others.
pub fn Templates.tied(
  edit self,
  form: Padded,
  group: TieGroup,
  edit catalog: Catalog,
) -> TiedTemplate {
  (first_piece, first_column) = (@pieces.size, @columns.size)
  var places = List<(Size, Kind)>()
  @add(form, group.numbers, edit catalog, (kind, at, before) => {
    place = before.places()
    places.push((at, kind))
    if group.leaders[place] == place { return :texts(group.texts[place]) }

    (leader, first_kind) = places[group.leaders[place]]
    case = if kind != first_kind and kind is :word(own) { own } else { none }
    :repeat(Repeat { leader, case })
  })

  openings = @openings(tied_places(group.leaders).map(place => places[place]), edit catalog)
  @columns.truncate(first_column)
  TiedTemplate { pieces: @pieces.split_off(first_piece), openings }
}

// The tied words come first, and then the tied languages.
fn Templates.openings(
  edit self,
  ties: [(Size, Kind)],
  edit catalog: Catalog,
) -> List<(Size, Piece)> {
  var openings = List<(Size, Piece)>()
  for (at, kind) in ties {
    :word(case) = kind else continue
    if catalog.notation.lists.has(given_list(case).spelling) {
      openings.push((at, @list_slot(given_list(case), edit catalog)))
    }

    openings.push((at, @list_slot(word_list(case), edit catalog)))
  }

  for (at, kind) in ties {
    if kind is :language {
      openings.push((at, @list_slot(:all_languages, edit catalog)))
    }
  }

  openings
}

fn Templates.texts_slot(edit self, ids: [u32], edit catalog: Catalog) -> Piece {
  if ids is [only] { return Piece.of_text(only) }

  @text_slots.get_or_insert_by(ids, () => {
    if ids.size > max_inline_choices {
      catalog.numbered_list(ids)
    } else {
      catalog.inline_slot(ids)
    }
  })
}

inline fn Templates.make_range_slot(edit self, numbers: Numbers, edit catalog: Catalog) -> Piece {
  ranges = numbers.ranges()
  piece = @range_slots[ranges.id()] else catalog.written_slot(ranges.source())
  @range_slots[ranges.id()] = piece
  piece
}

inline fn Templates.list_slot(edit self, list: NamedList, edit catalog: Catalog) -> Piece {
  piece = @list_slots[Int(list)] else catalog.written_slot("@{list.spelling}")
  @list_slots[Int(list)] = piece
  piece
}

fn Templates.make_digit_group_slot(edit self, edit catalog: Catalog) -> Piece {
  piece = @digit_group_slot else catalog.written_slot("000..999")
  @digit_group_slot = piece
  piece
}
