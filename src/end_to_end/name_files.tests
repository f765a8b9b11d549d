// How files of names and words are read: bad lines, byte-order marks and several files.
import server/scenarios { CommandResult, run_command, write_file }
import ../input
import ../main { brief, elf_and_orc, hash_of, icons, refusal, with_tool }

test "missing or damaged names are refused" with scenarios {
  with_tool(() => {
    write_file("table", "a\n1f\tb\n")
    expect run_command("find 0x1 -n table")
      == refusal("table, line 2: a name must be printable UTF-8")
    expect run_command("patterns -n x") == refusal(`"x": no such file or folder`)
    expect run_command("find 0x1") == refusal("give --names or --pattern (see --help)")
  })
}

fn too_long(file: Str, line_number: Int) -> CommandResult {
  rule = "a name must be at most 1,024 bytes, and each name needs its own line"
  refusal("{file}, line {line_number}: {rule}")
}

test "a manifest on one line is refused" with scenarios {
  paths = List.filled_by(100, n => "\"textures/environment/rock_{n}_albedo.dds\"")
  with_tool(() => {
    write_file("manifest", "[{paths.join(", ")}]")
    expect run_command("find 0x1 -n manifest --budget 0") == too_long("manifest", 1)
  })
}

// A line is one of these over and over, and the second has two bytes.
table Filler | text: Str {
  ascii      | "a"
  accented   | "é"
  blank      | " "
  control    | "\u{7}"
}

table Length | bytes: Int {
  short      | 2
  just_under | 1023
  longest    | 1024
  just_over  | 1025
  vast       | 5000
}

type FewLines = List<(Filler, Length)> where it.size <= 4

fn line_of(filler: Filler, length: Length) -> Text {
  " ".repeat(length.bytes % filler.text.size) + filler.text.repeat(length.bytes / filler.text.size)
}

test "a file of names or words is refused at its first line that's too long or can't be printed" (
  lines: FewLines,
  has_mark: Bool,
  has_returns: Bool,
  ends_last_line: Bool,
) with scenarios {
  ending = if has_returns { "\r\n" } else { "\n" }
  text = lines.map(((filler, length)) => line_of(filler, length)).join(ending)
  first_bad = lines.find_where(((filler, length)) => {
    filler is :control or (filler is not :blank and length.bytes > 1024)
  })

  with_tool(() => {
    mark = if has_mark { input.byte_order_mark } else { "" }
    write_file("file", "{mark}{text}{if ends_last_line { ending } else { "" }}")
    for command in ["find {hash_of("a")} -p a", "patterns"] {
      for options in ["-n file", "-n known --words file"] {
        result = run_command("{command} {options}")
        match first_bad {
          none => expect result.exit_code == 0 and result.stderr == ""
          some(at) if lines[at].1.bytes > 1024 => expect result == too_long("file", at + 1)
          some(at) =>
            expect result == refusal("file, line {at + 1}: a name must be printable UTF-8")
        }
      }
    }
  })
}

// The first two have one hash, so their order shows.
const listed_names: List<Text> = [
  "liquid",
  "costarring",
  "",
  "ui/icon_1.png",
  "ui/icon_25.png",
  "dlc/map_1_en.bin",
] + elf_and_orc.lines().map(name => copy name)

test "a name may have 1,024 bytes, besides a byte-order mark and its line ending" with scenarios {
  name = "é".repeat(510) + ".png"
  expected = """
    a02df808: 1 candidate, with 4.7e-10 expected by accident
      1. {name}
         fits {name}  (known name)
         likely: 4.7e-10 accidental matches expected up to this pattern

    patterns: 0 finished, 0 unfinished, in 0 steps

    """
  with_tool(() => {
    write_file("names", "\u{feff}{name}\r\nui/ok.png\r\n")
    expect run_command("find -n names a02df808") == CommandResult { stdout: expected }
    write_file("names", "ui/icon_1.png\n\na{name}\nui/icon_2.png\n")
    expect run_command("find -n names b76cfa26") == too_long("names", 3)
  })
}

test "two lists that were joined with their byte-order marks lose no name" with scenarios {
  expected = brief([
    ["bafcd90b", "known", "music/theme_1.ogg", "music/theme_1.ogg"],
    ["4402fb06", "likely", "music/theme_2.ogg", `music/theme_{0..9}.ogg`],
  ])
  with_tool(() => {
    write_file("names.txt", "\u{feff}ui/a.png\r\n\u{feff}\u{feff}music/theme_1.ogg\r\n\u{feff}")
    expect run_command("find --brief --names names.txt bafcd90b 4402fb06")
      == CommandResult { stdout: expected }
  })
}

fn run_together(file: Str, line_number: Int) -> CommandResult {
  rule = "a byte-order mark inside a line means that two names have run together"
  refusal("{file}, line {line_number}: {rule}")
}

test "two names that have run together at a byte-order mark are refused" with scenarios {
  with_tool(() => {
    write_file("base.txt", icons)
    write_file("joined.txt", "\u{feff}ui/a.png\nui/b.png\u{feff}music/theme_1.ogg\n")
    expect run_command("find --names base.txt --names joined.txt bafcd90b")
      == run_together("joined.txt", 2)
  })
}

// A line has up to three byte-order marks before its name, and may have one inside or after it.
type MarkedLine { mark_count: u8, pick: u8, stray: u8? }
type FewMarkedLines = List<MarkedLine> where it.size <= 5

test "byte-order marks change nothing at the start of a line, and are refused anywhere else" (
  lines: FewMarkedLines,
  has_returns: Bool,
) with scenarios {
  choices = listed_names + [" ", " a", "a".repeat(1024)]
  names = lines.map(line => choices[Int(line.pick) % choices.size])
  var marked = List<Text>(), first_bad: Int? = none
  for at, line in lines {
    var text = copy names[at]
    if line.stray is some(place) and 1 <= text.size < 1000 {
      text.insert(1 + Int(place) % text.size, input.byte_order_mark)
      first_bad = first_bad else at
    }

    marked.push(input.byte_order_mark.repeat(line.mark_count % 4) + text)
  }

  ending = if has_returns { "\r\n" } else { "\n" }
  hashes = choices.map(name => hash_of(name)).join(" ")
  with_tool(() => {
    write_file("marked", marked.join(ending))
    write_file("plain", names.join(ending))
    for command in ["find {hashes} --names", "patterns --names", "patterns -n known --words"] {
      expect run_command("{command} marked") == match first_bad {
        some(at) => run_together("marked", at + 1)
        none => run_command("{command} plain")
      }
    }
  })
}

test "a second file of names adds to the first" with scenarios {
  expected = """
    a2053ebf: 1 candidate, with 1.2e-9 expected by accident
      1. ui/icon_4.png
         fits ui/icon_4.png  (known name)
         likely: 1.2e-9 accidental matches expected up to this pattern

    bac24af4: 1 candidate, with 1.2e-9 expected by accident
      1. dlc/map_1.bin
         fits dlc/map_1.bin  (known name)
         likely: 1.2e-9 accidental matches expected up to this pattern

    b76cfa26: 1 candidate, with 4.3e-8 expected by accident
      1. ui/icon_3.png
         fits ui/icon_\{0..9}.png  (10 names)
         likely: 3.5e-9 accidental matches expected up to this pattern

    patterns: 6 finished, 0 unfinished, in 3,276 steps

    """
  with_tool(() => {
    write_file("base.txt", icons.trim_end())
    write_file("addon.txt", "\u{feff}dlc/map_1.bin\ndlc/map_2.bin\n")
    expect run_command("find --names base.txt --names addon.txt a2053ebf bac24af4 b76cfa26")
      == CommandResult { stdout: expected }
  })
}

// Each file's lines, and whether the last has an ending.
type FewFiles = List<(List<u8>, Bool)> where 1 <= it.size <= 4

// Writes the files as OPTION0, OPTION1 and so on, and all their lines as OPTION. Returns the
// arguments that name the files.
fn write_files(option: Str, files: FewFiles) -> Text {
  var arguments = "", whole = ""
  for at, (picks, is_ended) in files {
    text = picks.map(pick => listed_names[Int(pick) % listed_names.size]).join("\n")
    write_file("{option}{at}", if is_ended { "{text}\n" } else { text })
    arguments.add(" --{option} {option}{at}")
    whole.add("{text}\n")
  }

  write_file(option, whole)
  arguments
}

test "several files of names and words count as one list of each, in order" (
  names: FewFiles,
  words: FewFiles,
) with scenarios {
  hashes = (listed_names + ["ui/icon_2.png"]).map(name => hash_of(name)).join(" ")
  with_tool(() => {
    apart = write_files("names", names) + write_files("words", words)
    for command in ["find --verbose {hashes}", "patterns"] {
      expect run_command("{command}{apart}") == run_command("{command} --names names --words words")
    }
  })
}

test "a bad line or a missing file is reported by its own name, wherever it is" (
  files: FewFiles,
  which: u8,
  is_missing: Bool,
) with scenarios {
  (command, option) = (each("find 0x1", "patterns"), each("names", "words"))
  bad = "{option}{Int(which) % files.size}"
  with_tool(() => {
    arguments = write_files(option, files)
    if is_missing {
      expect run_command("{command} -n known{arguments.replace(bad, "absent")}")
        == refusal(`"absent": no such file or folder`)
    } else {
      write_file(bad, "a\n\nb\tc\n")
      expect run_command("{command} -n known{arguments}")
        == refusal("{bad}, line 3: a name must be printable UTF-8")
    }
  })
}

test "the help says that every option that names a file can be repeated" with scenarios {
  (command, count) = each(("find", 3), ("patterns", 2))
  with_tool(() => {
    lines = run_command("{command} --help").stdout.lines()
    with_file = lines.filter(line => line.contains(" PATH ") or line.contains(" FILE "))
    expect with_file.size == count and with_file.all(line => line.contains("can be repeated"))
  })
}
