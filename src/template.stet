// Makes the slots that the groups' patterns use, and each group's own pattern as a template for its
// others. This goes through the groups in order on one core, since that's how lists are numbered.
import ./catalog { Catalog, Piece }
import ./groups { Groups, shelf_size }
import ./numbers { Numbers, range_id_count }
import ./pattern { Repeat }
import ./shelf { Group, Shelf }
import ./strings { Padded }
import ./tie_groups { TieGroup, tied_places }
import ./token { Kind, each_marker, folders_size, kind_of_marker }
import ./vocabulary { NamedList, given_list, word_list }

// A slot with more choices than this refers to a named list, to keep its pattern readable.
const max_inline_choices = 6

// A piece that stands for one of a form's markers.
pub data Column {
  at: u32,
  number: u32,    // Among the words' columns, or among the numbers'.
  opened: Piece,  // What a broader pattern has there.
  kind: Kind,
  is_in_folder: Bool,
}

pub data Template { pieces: [Piece], columns: [Column] }

pub fn Template.has_language(self) -> Bool { @columns.any(column => column.kind is :language) }

// Those of the folders, and then those of the layouts.
pub type Templates {
  pieces: List<Piece> = [],
  columns: List<Column> = [],
  starts: List<(Size, Size)> = [(0, 0)],

  // Each slot is made once.
  word_slots: Map<List<u32>, Piece> = Map(),
  range_slots: List<Piece?> = List.filled(range_id_count, none),
  list_slots: List<Piece?> = List.filled(NamedList.all.size, none),
  digit_group_slot: Piece? = none,
}

pub fn Templates.of(groups: Groups, edit catalog: Catalog) -> Templates {
  var templates = Templates {}
  for number, shelf in groups.folders {
    for at, group in shelf.groups {
      templates.add(
        groups.folder_forms.padded(number * shelf_size + at),
        shelf,
        group,
        edit catalog,
      )
    }
  }

  for at, layout in groups.layouts {
    templates.add(
      groups.layout_forms.padded(at),
      layout.shelf,
      layout.shelf.groups[0],
      edit catalog,
    )
  }

  templates
}

pub inline fn Templates.get(self, at: Int) -> Template {
  (start, end) = (@starts[at], @starts[at + 1])
  Template { pieces: @pieces[start.0..end.0], columns: @columns[start.1..end.1] }
}

pub inline fn Templates.range_slot(self, numbers: Numbers) -> Piece {
  @range_slots[numbers.ranges().id()] else panic("each group's and series' range has been made")
}

simd fn Templates.add(edit self, form: Padded, shelf: Shelf, group: Group, edit catalog: Catalog) {
  (first, file_start) = (@pieces.size, folders_size(form))
  var start = 0, word = 0, number = 0
  each_marker(form, (at, kind) => {
    if start < at { @pieces.push(catalog.padded_literal(form.part(start, at))) }
    start = at + 1

    piece = match kind {
      :word(_) => @words_slot(shelf.words_of(group, word), edit catalog)
      :number => @make_range_slot(shelf.numbers_of(group)[number], edit catalog)
      :language => @list_slot(:languages, edit catalog)
      :digit_group => @make_digit_group_slot(edit catalog)
      :fixed => panic("a fixed token has no marker")
    }

    opened = match kind {
      :word(case) => @list_slot(word_list(case), edit catalog)
      :language => @list_slot(:all_languages, edit catalog)
      else => piece
    }

    @columns.push(Column {
      at: u32(@pieces.size - first),
      number: u32(if kind is :number { number } else { word }),
      opened,
      kind,
      is_in_folder: at < file_start,
    })

    @pieces.push(piece)
    word += Int(kind is :word(_))
    number += Int(kind is :number)
  })

  if start < form.size {
    @pieces.push(catalog.padded_literal(form.part(start, form.size)))
  }

  @starts.push((@pieces.size, @columns.size))
  for at in 0..group.series_count {
    for bits in shelf.series_of(group, at).numbers {
      _ = @make_range_slot(Numbers { bits }, edit catalog)
    }
  }
}

// A group of ties has its own pattern, and each tie has slots that may stand in its place.
pub data TiedTemplate { pieces: List<Piece>, openings: List<(Size, Piece)> }

pub fn Templates.tied(edit self, group: TieGroup, edit catalog: Catalog) -> TiedTemplate {
  var pieces = List<Piece>(), places = List<(Size, Kind)>(), start = 0, number = 0
  for at, byte in group.form {
    kind = kind_of_marker(byte) else continue
    if start < at { pieces.push(catalog.literal(group.form[start..at])) }
    start = at + 1

    pieces.push(match kind {
      :word(_) | :language => {
        place = places.size
        places.push((pieces.size, kind))
        if group.leaders[place] == place {
          @words_slot(group.texts[place], edit catalog)
        } else {
          (leader, first_kind) = places[group.leaders[place]]
          case = if kind != first_kind and kind is :word(own) { own } else { none }
          catalog.add_repeat(pieces, Repeat { leader, case })
        }
      }
      :number => @make_range_slot(group.numbers[number], edit catalog)
      :digit_group => @make_digit_group_slot(edit catalog)
      :fixed => panic("a fixed token has no marker")
    })

    number += Int(kind is :number)
  }

  if start < group.form.size { pieces.push(catalog.literal(group.form[start..])) }
  TiedTemplate {
    pieces,
    openings: @openings(tied_places(group.leaders).map(place => places[place]), edit catalog),
  }
}

// The tied words come first, and then the tied languages.
fn Templates.openings(
  edit self,
  ties: [(Size, Kind)],
  edit catalog: Catalog,
) -> List<(Size, Piece)> {
  var openings = List<(Size, Piece)>()
  for (at, kind) in ties {
    :word(case) = kind else continue
    if catalog.notation.lists.has(given_list(case).spelling) {
      openings.push((at, @list_slot(given_list(case), edit catalog)))
    }

    openings.push((at, @list_slot(word_list(case), edit catalog)))
  }

  for (at, kind) in ties {
    if kind is :language {
      openings.push((at, @list_slot(:all_languages, edit catalog)))
    }
  }

  openings
}

fn Templates.words_slot(edit self, words: [u32], edit catalog: Catalog) -> Piece {
  if words is [only] { return Piece.of_text(only) }

  @word_slots.get_or_insert_by(words, () => {
    if words.size > max_inline_choices {
      catalog.numbered_list(words)
    } else {
      catalog.inline_slot(words)
    }
  })
}

inline fn Templates.make_range_slot(edit self, numbers: Numbers, edit catalog: Catalog) -> Piece {
  ranges = numbers.ranges()
  piece = @range_slots[ranges.id()] else catalog.written_slot(ranges.source())
  @range_slots[ranges.id()] = piece
  piece
}

inline fn Templates.list_slot(edit self, list: NamedList, edit catalog: Catalog) -> Piece {
  piece = @list_slots[Int(list)] else catalog.written_slot("@{list.spelling}")
  @list_slots[Int(list)] = piece
  piece
}

fn Templates.make_digit_group_slot(edit self, edit catalog: Catalog) -> Piece {
  piece = @digit_group_slot else catalog.written_slot("000..999")
  @digit_group_slot = piece
  piece
}
