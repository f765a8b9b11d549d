// Finishes a tally by splitting its folders, which is done once for each form and not for each
// name.
import cpu/simd512
import ./input { Problem }
import ./interner { Interner }
import ./numbers { Numbers }
import ./strings { Padded, Strings, copy_padded }
import ./tally { Chain, Tally }
import ./token { each_token, folders_size, marker }

pub data Summary {
  line_count: Int,
  name_count: Size,
  problem: Problem?,
  matches: List<Text>,
  words: Strings,
  languages: Strings,
  rows: List<u32>,
  sources: List<Source>,
  folder_numbers: List<Numbers>,
  folder_languages: List<u32>,

  // These forms have markers for their folders' numbers and languages too.
  folder_forms: Strings,
  folders: List<Folder>,  // For each of those.
  folder_words: List<u32>,

  // And these have them for every word as well.
  layout_forms: Strings,
}

// Some rows of a folder's form, and where what they share starts in `folder_numbers` and
// `folder_languages`.
pub data Source { folder: u32, chain: Chain, first_number: u32, first_language: u32 }

pub data Folder { layout: u32, first_word: u32 }

pub simd fn summarize(take tally: Tally) -> Summary {
  simd512.enable()

  forms = (take tally.forms).into_texts()
  var folder_forms = Interner<6>.new(), layout_forms = Interner<4>.new()
  var sources = List<Source>(), folder_numbers = List<Numbers>(), folder_languages = List<u32>()
  var folders = List<Folder>(), folder_words = List<u32>()
  var keys = Strings.new(), layouts = Strings.new(), words = List<[u64; 2]>()
  for first in 0..forms.count() by batch_size {
    for id in first..min(first + batch_size, forms.count()) {
      (first_number, first_language) = (u32(folder_numbers.size), u32(folder_languages.size))
      sources.push(Source { folder: 0, chain: tally.chains[id], first_number, first_language })
      add_marked(edit keys, forms.padded(id), (kind, text) => {
        if kind is :number { folder_numbers.push(Numbers.of(text)) }
        if kind is :language { folder_languages.push(tally.languages.id_of(text)) }
        kind is not :word(_)
      })
    }

    first_new = folders.size
    for at, folder in folder_forms.ids_of(keys) {
      sources[first + at].folder = folder
      if folder < folders.size { continue }

      folders.push(Folder { layout: 0, first_word: u32(folder_words.size + words.size) })
      add_marked(edit layouts, forms.padded(first + at), (kind, text) => {
        if kind is :word(_) { words.push(tally.words.key_of(text)) }
        true
      })
    }

    for at, layout in layout_forms.ids_of(layouts) { folders[first_new + at].layout = layout }
    folder_words.append(tally.words.ids_of_keys(words))
    keys.clear()
    layouts.clear()
    words.clear()
  }

  Summary {
    line_count: tally.line_count,
    name_count: tally.name_count,
    problem: tally.problem,
    matches: take tally.matches,
    words: (take tally.words).into_texts(),
    languages: (take tally.languages).into_texts(),
    rows: take tally.rows,
    sources,
    folder_numbers,
    folder_languages,
    folder_forms: folder_forms.into_texts(),
    folders,
    folder_words,
    layout_forms: layout_forms.into_texts(),
  }
}

const batch_size = 256

// Adds the form, with markers for the tokens in its folders that `is_marked` chooses.
inline fn add_marked(edit out: Strings, form: Padded, is_marked: fn(token.Kind, Padded) -> Bool) {
  size = folders_size(form)
  out.write(form.size, (edit marked) => {
    var done = 0, written = 0
    each_token(form.part(0, size), (kind, text) => {
      if kind is not :fixed and is_marked(kind, text) {
        start = form.bytes.size - text.bytes.size
        copy_padded(form.part(done, start), edit marked[written..])
        written += start - done
        marked[written] = marker(kind)
        (done, written) = (start + text.size, written + 1)
      }
    })

    copy_padded(form.part(done, form.size), edit marked[written..])
    written + form.size - done
  })

  out.end_text()
}
