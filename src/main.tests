// These tests run the real main on a simulated machine.
import shlex
import server/scenarios { CommandResult, run_command, write_file }
import ./model { printable }
import ./pattern

pub const known_names = "vo/cat/hello_01_en.wav\nvo/cat/bye_02_fr.wav\nvo/dog/bark_12_en.wav\n"

pub fn with_tool(scene: fn()) {
  scenarios.run(main, autostart: false, files: [("known", known_names)], scene)
}

pub fn hash_of(name: Str) -> Text { Algorithm.fnv1a.hash(name).hex(8) }

test "hash prints each name's hash" with scenarios {
  with_tool(() => {
    expect run_command("hash foobar a")
      == CommandResult { stdout: "bf9cf968  foobar\ne40c292c  a\n" }
    expect run_command("hash --hash fnv1 a") == CommandResult { stdout: "050c5d7e  a\n" }
    expect run_command("hash --hash md5 a").exit_code == 2
  })
}

pub fn refusal(message: Str) -> CommandResult {
  CommandResult { exit_code: 2, stderr: "assetfind: {message}\n" }
}

test "bad arguments are refused" with scenarios {
  with_tool(() => {
    expect run_command("find -p a") == refusal("there's no hash to look for")
    expect run_command("find 123 -p a") == refusal("123 isn't a hash of 8 hex digits")
    expect run_command(`find 0x1 -p '{a'`) == refusal(`in {a, a brace isn't closed`)
    for option in ["--top 0", "--budget -1", "--table-mib 0", "--table-mib 65536"] {
      expect run_command("find 0x1 -p a {option}").exit_code == 2
    }
  })
}

// Returns the pattern that a name is found in, if it's the first candidate for its hash.
pub fn pattern_that_finds(name: Str, options: Str = "") -> Text? {
  result = run_command("find --names known {options} {hash_of(name)}")
  lines = result.stdout.lines()
  if result.exit_code != 0 or lines[1] != "  1. {name}" { return none }
  lines[2].trim().trim_prefix("fits ")
}

pub const icons = "ui/icon_1.png\nui/icon_2.png\nui/icon_4.png\n"

pub type Few = Int where 1 <= it <= 4

// Under djb2, the first four have one hash, and the next two have another.
pub const colliding_names: List<Text> = ["azaz", "bYaz", "azc8", "c8bY", "x_az", "x_c8", "x_1"]

const not_printable = "must be printable UTF-8 (see --help)"

// A file with Windows line endings leaves a carriage return on each, and a terminal doesn't show
// it. An argument has a stand-in for a byte that isn't UTF-8, such as Latin-1's "é".
test "a name or a pattern that can't be printed as it's hashed is refused" with scenarios {
  text = each("a.wav\r", "caf\u{10fee9}.wav")
  with_tool(() => {
    expect run_command("hash '{text}'") == refusal("NAMES: {not_printable}")
    expect run_command("find {hash_of(text)} -p '{text}'") == refusal("--pattern: {not_printable}")
  })
}

test "any text is taken as a name or a pattern, and printed as it is, just if it's printable" (
  odd: Text,
) with scenarios {
  name = "a" + odd.replace("\u{0}", "")  // No argument can have this.
  with_tool(() => {
    hashed = run_command(shlex.join(["hash", name]))
    found = run_command(shlex.join(["find", hash_of(name), "-p", pattern.escaped(name)]))
    if name == printable(name) {
      expect hashed.stdout == "{hash_of(name)}  {name}\n"
        and found.stdout.lines()[1] == "  1. {name}"
    } else {
      expect (hashed.exit_code, hashed.stdout, found.exit_code, found.stdout) == (2, "", 2, "")
    }
  })
}

pub fn brief(rows: [[Str; 4]]) -> Text { rows.map(fields => fields.join("\t") + "\n").join("") }

test "--brief prints a line for a found name, for no name and for a known one" with scenarios {
  expected = brief([
    ["b76cfa26", "likely", "ui/icon_3.png", `ui/icon_{0..9}.png`],
    ["00c0ffee", "none", "", ""],
    ["b4a2a739", "known", "ui/icon_2.png", "ui/icon_2.png"],
  ])
  with_tool(() => {
    write_file("names.txt", icons)
    expect run_command("find --brief --names names.txt b76cfa26 00c0ffee b4a2a739")
      == CommandResult { exit_code: 1, stdout: expected }
  })
}

test "--brief gives just the narrowest pattern's name, whatever --top is" with scenarios {
  command = `find --brief --top 5 --pattern '{costarring|a|b}' --pattern '{liquid|solid}' 5e4daa9d`
  with_tool(() => {
    expect run_command(command)
      == CommandResult { stdout: brief([["5e4daa9d", "likely", "liquid", `{liquid|solid}`]]) }
  })
}

test "--brief gives the first known name, and quotes nothing" with scenarios {
  odd = `fx/{old} "café", big  (2 names).png`
  expected = brief([
    ["5e4daa9d", "known", "liquid", "liquid"],
    ["5f303b35", "known", odd, `fx/{{old} "café", big  (2 names).png`],
  ])
  with_tool(() => {
    write_file("names.txt", "liquid\n{odd}\ncostarring\n")
    expect run_command("find --brief --names names.txt 5e4daa9d 5f303b35")
      == CommandResult { stdout: expected }
  })
}

test "--brief doesn't call a match from a broad pattern likely" with scenarios {
  (cells, tiles) = (`cell/{0..49999}_{0..49999}.bin`, `tile/{0..9999}_{0..9999}.bin`)
  expected = brief([
    ["f28fce82", "doubtful", "cell/31337_12345.bin", cells],
    ["bd12944e", "possible", "tile/4821_977.bin", tiles],
  ])
  with_tool(() => {
    expect run_command("find --brief --pattern '{cells}' --pattern '{tiles}' f28fce82 bd12944e")
      == CommandResult { stdout: expected }
  })
}

test "--brief is in the help, and is refused with --verbose" with scenarios {
  verbose = each("--verbose", "-v")
  with_tool(() => {
    expect run_command("find --help").stdout.contains("\n  --brief ")
    expect run_command("find --brief {verbose} " + `--pattern '{liquid|solid}' 5e4daa9d`)
      == refusal("give --brief or --verbose, but not both (see --help)")
  })
}

// What a script would pick out of a hash's full list.
fn first_of_list(section: Str) -> Text {
  lines = section.lines()
  [_, name, fits, estimate, ..] = lines else return brief([[section[..8], "none", "", ""]])
  verdict = if fits.ends_with("  (known name)") { "known" } else { estimate.trim().cut(':').0 }
  before_note = fits.cut_last('(').0.trim_suffix("  ").trim_prefix("     fits ")
  brief([[section[..8], verdict, name.trim_prefix("  1. "), before_note]])
}

// The broadest has enough names to be only possible, and the empty one spells the empty name.
table Searched | options: Str {
  learned      | ""
  colliding    | `-p '{az|bY}{az|c8}' -p 'x_{az|c8|1|2}'`
  tied         | `-p '{@1=az|bY|c8}{@1}' -p ''`
  broad        | `-p '{x_2|0..9999}{|0000..9999}'`
}

test "--brief says what the full list puts first, once for each hash and under any options" (
  picks: List<u8>,
  asked: List<u8>,
  searched: Searched,
  top: Few,
  steps: u16,
) with scenarios {
  names = colliding_names + [" a  (1 name) "]
  lines = picks.map(pick => names[Int(pick) % names.size])
  sought = names + ["x_2", "", "12345678", "absent"]
  hashes = (asked + [0]).map(pick => Algorithm.djb2.hash(sought[Int(pick) % sought.size]).hex(8))
  options = "--hash djb2 -n colliding --top {top} --budget {steps} {searched.options}"
  with_tool(() => {
    write_file("colliding", lines.join("\n"))
    full = run_command("find {options} {hashes.join(" ")}")
    short = run_command("find --brief {options} {hashes.join(" ")}")
    rows = short.stdout.lines().map(line => line.split('\t').list())
    expect rows.all(fields => fields.size == 4)
    expect rows.map(fields => fields[0]).join(" ") == Set.of(hashes).keys().join(" ")

    var sections = full.stdout.split_text("\n\n")
    summary = sections.pop() else panic("there's always a summary")
    expect short == CommandResult {
      exit_code: full.exit_code,
      stdout: sections.map(section => first_of_list(section)).join(""),
      stderr: if summary.contains(" 0 unfinished") { "" } else { "assetfind: {summary}" },
    }
  })
}

// Alone, each of these patterns is narrow enough for a likely name.
test "a --brief verdict counts the narrower patterns too" with scenarios {
  (first, second) = (`a{0..2999}_{0..9999}`, `b{0..2999}_{0..9999}`)
  hash = hash_of("b1_2")
  with_tool(() => {
    expect run_command("find --brief -p '{second}' {hash}").stdout
      == brief([[hash, "likely", "b1_2", second]])
    expect run_command("find --brief -p '{first}' -p '{second}' {hash}").stdout
      == brief([[hash, "possible", "b1_2", second]])
  })
}

test "a tab or a line ending can't get into a field" with scenarios {
  name = each("a\tb", "a\rb", "a\u{2028}b")
  with_tool(() => {
    write_file("odd", name)
    for options in ["-n odd", "-p @given --words odd", "-p '{name}'", "-p 'a\nb'"] {
      result = run_command("find --brief {options} {hash_of(name)}")
      expect (result.exit_code, result.stdout) == (2, "")
    }
  })
}

test "patterns needs a file of names" with scenarios {
  with_tool(() => {
    expect run_command("patterns") == refusal("--names is needed (see --help)")
  })
}
