// Counts the markers in a form (see tally.stet), which says where a name's tokens are kept.
import ./strings { Padded }
import ./token { Kind, each_marker, folders_size }

pub data Counts { total: Size = 0, words: Size = 0, numbers: Size = 0, languages: Size = 0 }

pub inline fn Counts.add(edit self, kind: Kind) {
  @total += 1
  @words += Int(kind is :word(_))
  @numbers += Int(kind is :number)
  @languages += Int(kind is :language)
}

// A place is a word or a language, which is what can be tied.
pub inline fn Counts.places(self) -> Size { @words + @languages }

pub data Markers { all: Counts, in_folders: Counts }

pub inline fn Markers.of(form: Padded) -> Markers {
  file_start = folders_size(form)
  var all = Counts {}, in_folders = Counts {}
  each_marker(form, (at, kind) => {
    all.add(kind)
    if at < file_start { in_folders = all }
  })

  Markers { all, in_folders }
}
