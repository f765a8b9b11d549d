// These tests run the real main on a simulated machine.
import shlex
import server/scenarios { CommandResult, run_command, write_file }
import ./model { printable }
import ./pattern

pub const known_names = "vo/cat/hello_01_en.wav\nvo/cat/bye_02_fr.wav\nvo/dog/bark_12_en.wav\n"

pub fn with_tool(scene: fn()) {
  scenarios.run(main, autostart: false, files: [("known", known_names)], scene)
}

pub fn hash_of(name: Str) -> Text { Algorithm.fnv1a.hash(name).hex(8) }

test "hash prints each name's hash" with scenarios {
  with_tool(() => {
    expect run_command("hash foobar a")
      == CommandResult { stdout: "bf9cf968  foobar\ne40c292c  a\n" }
    expect run_command("hash --hash fnv1 a") == CommandResult { stdout: "050c5d7e  a\n" }
    expect run_command("hash --hash md5 a").exit_code == 2
  })
}

pub fn refusal(message: Str) -> CommandResult {
  CommandResult { exit_code: 2, stderr: "assetfind: {message}\n" }
}

// "costarring" and "liquid" are a well-known collision in FNV-1a.
test "find lists the narrower pattern's name first" with scenarios {
  expected = """
    5e4daa9d: 2 candidates, with 1.6e-9 expected by accident
      1. liquid
         fits \{liqu|sol}id  (2 names)
         likely: 4.7e-10 accidental matches expected up to this pattern
      2. costarring
         fits \{co|re|un|mis|}starring  (5 names)
         likely: 1.6e-9 accidental matches expected up to this pattern

    patterns: 2 finished, 0 unfinished, in 2,039 steps

    """
  with_tool(() => {
    expect run_command(`find 0x5E4DAA9D -p '{co|re|un|mis|}starring' -p '{liqu|sol}id'`)
      == CommandResult { stdout: expected }
  })
}

test "a pattern that's cut short is marked, even beside a name that it found" with scenarios {
  expected = """
    e40c292c: 1 candidate, with 1.1e-7 expected by accident
      1. a
         fits \{a|1..999}  (UNFINISHED: tried 484 of 1,000 names)
         likely: 1.1e-7 accidental matches expected up to this pattern

    patterns: 0 finished, 2 unfinished, in 1,500 steps
      \{a|1..999}  (UNFINISHED: tried 484 of 1,000 names)
      \{0..9999}  (UNFINISHED: tried 0 of 10,000 names)

    """
  with_tool(() => {
    expect run_command(`find e40c292c -p '{a|1..999}' -p '{0..9999}' --budget 1500`)
      == CommandResult { stdout: expected }
  })
}

// The budget pays for one entry, one lookup and its match. The average for the two hashes is 0.
test "in a pattern that's cut short, each hash is told what was tried for it" with scenarios {
  expected = """
    e40c292c: 1 candidate, with 2.3e-10 expected by accident
      1. a
         fits \{a|b}  (UNFINISHED: tried 1 of 2 names)
         likely: 2.3e-10 accidental matches expected up to this pattern

    00000001: 0 candidates, with 0 expected by accident

    patterns: 0 finished, 1 unfinished, in 1,017 steps
      \{a|b}  (UNFINISHED: tried 0 of 2 names)

    """
  with_tool(() => {
    expect run_command(`find e40c292c 0x1 -p '{a|b}' --budget 1017`).stdout == expected
  })
}

test "a long list of unfinished patterns is shortened, unless it's asked for" with scenarios {
  command = "find 00000000 --budget 0" + " -p a".repeat(7)
  with_tool(() => {
    short = run_command(command)
    expect short.exit_code == 1 and short.stdout.count("UNFINISHED") == 5
    expect short.stdout.ends_with("  and 2 more, which --verbose lists\n")
    expect run_command("{command} -v").stdout.count("UNFINISHED") == 7
  })
}

test "a match from a broad pattern isn't called likely" with scenarios {
  target = hash_of("12345678")
  with_tool(() => {
    expect run_command("find {target} " + `-p '{0..9999}{0000..9999}'`).stdout
      .contains("possible: 0.023 ")
    broad = run_command("find {target} --top 1 " + `-p '{0..99999}{00000..99999}'`).stdout
    expect broad.contains("doubtful: 2.3 ") and broad.contains("a higher --top may list more")
  })
}

test "bad arguments are refused" with scenarios {
  with_tool(() => {
    expect run_command("find -p a") == refusal("there's no hash to look for")
    expect run_command("find 123 -p a") == refusal("123 isn't a hash of 8 hex digits")
    expect run_command(`find 0x1 -p '{a'`) == refusal(`in {a, a brace isn't closed`)
    for option in ["--top 0", "--budget -1", "--table-mib 0", "--table-mib 65536"] {
      expect run_command("find 0x1 -p a {option}").exit_code == 2
    }
  })
}

// Returns the pattern that a name is found in, if it's the first candidate for its hash.
pub fn pattern_that_finds(name: Str, options: Str = "") -> Text? {
  result = run_command("find --names known {options} {hash_of(name)}")
  lines = result.stdout.lines()
  if result.exit_code != 0 or lines[1] != "  1. {name}" { return none }
  lines[2].trim().trim_prefix("fits ")
}

pub const icons = "ui/icon_1.png\nui/icon_2.png\nui/icon_4.png\n"

pub type Few = Int where 1 <= it <= 4

// Under djb2, the first four have one hash, and the next two have another.
pub const colliding_names: List<Text> = ["azaz", "bYaz", "azc8", "c8bY", "x_az", "x_c8", "x_1"]

const not_printable = "must be printable UTF-8 (see --help)"

// A file with Windows line endings leaves a carriage return on each, and a terminal doesn't show
// it. An argument has a stand-in for a byte that isn't UTF-8, such as Latin-1's "é".
test "a name or a pattern that can't be printed as it's hashed is refused" with scenarios {
  text = each("a.wav\r", "caf\u{10fee9}.wav")
  with_tool(() => {
    expect run_command("hash '{text}'") == refusal("NAMES: {not_printable}")
    expect run_command("find {hash_of(text)} -p '{text}'") == refusal("--pattern: {not_printable}")
  })
}

test "any text is taken as a name or a pattern, and printed as it is, just if it's printable" (
  odd: Text,
) with scenarios {
  name = "a" + odd.replace("\u{0}", "")  // No argument can have this.
  with_tool(() => {
    hashed = run_command(shlex.join(["hash", name]))
    found = run_command(shlex.join(["find", hash_of(name), "-p", pattern.escaped(name)]))
    if name == printable(name) {
      expect hashed.stdout == "{hash_of(name)}  {name}\n"
        and found.stdout.lines()[1] == "  1. {name}"
    } else {
      expect (hashed.exit_code, hashed.stdout, found.exit_code, found.stdout) == (2, "", 2, "")
    }
  })
}

pub fn brief(rows: [[Str; 4]]) -> Text { rows.map(fields => fields.join("\t") + "\n").join("") }

test "--brief prints a line for a found name, for no name and for a known one" with scenarios {
  expected = brief([
    ["b76cfa26", "likely", "ui/icon_3.png", `ui/icon_{0..9}.png`],
    ["00c0ffee", "none", "", ""],
    ["b4a2a739", "known", "ui/icon_2.png", "ui/icon_2.png"],
  ])
  with_tool(() => {
    write_file("names.txt", icons)
    expect run_command("find --brief --names names.txt b76cfa26 00c0ffee b4a2a739")
      == CommandResult { exit_code: 1, stdout: expected }
  })
}

test "--brief gives just the narrowest pattern's name, whatever --top is" with scenarios {
  command = `find --brief --top 5 --pattern '{costarring|a|b}' --pattern '{liquid|solid}' 5e4daa9d`
  with_tool(() => {
    expect run_command(command)
      == CommandResult { stdout: brief([["5e4daa9d", "likely", "liquid", `{liquid|solid}`]]) }
  })
}

test "--brief gives the first known name, and quotes nothing" with scenarios {
  odd = `fx/{old} "café", big  (2 names).png`
  expected = brief([
    ["5e4daa9d", "known", "liquid", "liquid"],
    ["5f303b35", "known", odd, `fx/{{old} "café", big  (2 names).png`],
  ])
  with_tool(() => {
    write_file("names.txt", "liquid\n{odd}\ncostarring\n")
    expect run_command("find --brief --names names.txt 5e4daa9d 5f303b35")
      == CommandResult { stdout: expected }
  })
}

test "--brief doesn't call a match from a broad pattern likely" with scenarios {
  (cells, tiles) = (`cell/{0..49999}_{0..49999}.bin`, `tile/{0..9999}_{0..9999}.bin`)
  expected = brief([
    ["f28fce82", "doubtful", "cell/31337_12345.bin", cells],
    ["bd12944e", "possible", "tile/4821_977.bin", tiles],
  ])
  with_tool(() => {
    expect run_command("find --brief --pattern '{cells}' --pattern '{tiles}' f28fce82 bd12944e")
      == CommandResult { stdout: expected }
  })
}

test "--brief is in the help, and is refused with --verbose" with scenarios {
  verbose = each("--verbose", "-v")
  with_tool(() => {
    expect run_command("find --help").stdout.contains("\n  --brief ")
    expect run_command("find --brief {verbose} " + `--pattern '{liquid|solid}' 5e4daa9d`)
      == refusal("give --brief or --verbose, but not both (see --help)")
  })
}

test "with --brief, unfinished patterns are marked on standard error" with scenarios {
  lines = brief([["e40c292c", "likely", "a", `{a|1..999}`]])
  summary = """
    assetfind: patterns: 0 finished, 2 unfinished, in 1,500 steps
      \{a|1..999}  (UNFINISHED: tried 484 of 1,000 names)
      \{0..9999}  (UNFINISHED: tried 0 of 10,000 names)

    """
  with_tool(() => {
    expect run_command(`find --brief e40c292c -p '{a|1..999}' -p '{0..9999}' --budget 1500`)
      == CommandResult { stdout: lines, stderr: summary }
  })
}

// What a script would pick out of a hash's full list.
fn first_of_list(section: Str) -> Text {
  lines = section.lines()
  [_, name, fits, estimate, ..] = lines else return brief([[section[..8], "none", "", ""]])
  verdict = if fits.ends_with("  (known name)") { "known" } else { estimate.trim().cut(':').0 }
  before_note = fits.cut_last('(').0.trim_suffix("  ").trim_prefix("     fits ")
  brief([[section[..8], verdict, name.trim_prefix("  1. "), before_note]])
}

// The broadest has enough names to be only possible, and the empty one spells the empty name.
table Searched | options: Str {
  learned      | ""
  colliding    | `-p '{az|bY}{az|c8}' -p 'x_{az|c8|1|2}'`
  tied         | `-p '{@1=az|bY|c8}{@1}' -p ''`
  broad        | `-p '{x_2|0..9999}{|0000..9999}'`
}

test "--brief says what the full list puts first, once for each hash and under any options" (
  picks: List<u8>,
  asked: List<u8>,
  searched: Searched,
  top: Few,
  steps: u16,
) with scenarios {
  names = colliding_names + [" a  (1 name) "]
  lines = picks.map(pick => names[Int(pick) % names.size])
  sought = names + ["x_2", "", "12345678", "absent"]
  hashes = (asked + [0]).map(pick => Algorithm.djb2.hash(sought[Int(pick) % sought.size]).hex(8))
  options = "--hash djb2 -n colliding --top {top} --budget {steps} {searched.options}"
  with_tool(() => {
    write_file("colliding", lines.join("\n"))
    full = run_command("find {options} {hashes.join(" ")}")
    short = run_command("find --brief {options} {hashes.join(" ")}")
    rows = short.stdout.lines().map(line => line.split('\t').list())
    expect rows.all(fields => fields.size == 4)
    expect rows.map(fields => fields[0]).join(" ") == Set.of(hashes).keys().join(" ")

    var sections = full.stdout.split_text("\n\n")
    summary = sections.pop() else panic("there's always a summary")
    expect short == CommandResult {
      exit_code: full.exit_code,
      stdout: sections.map(section => first_of_list(section)).join(""),
      stderr: if summary.contains(" 0 unfinished") { "" } else { "assetfind: {summary}" },
    }
  })
}

// Alone, each of these patterns is narrow enough for a likely name.
test "a --brief verdict counts the narrower patterns too" with scenarios {
  (first, second) = (`a{0..2999}_{0..9999}`, `b{0..2999}_{0..9999}`)
  hash = hash_of("b1_2")
  with_tool(() => {
    expect run_command("find --brief -p '{second}' {hash}").stdout
      == brief([[hash, "likely", "b1_2", second]])
    expect run_command("find --brief -p '{first}' -p '{second}' {hash}").stdout
      == brief([[hash, "possible", "b1_2", second]])
  })
}

test "a tab or a line ending can't get into a field" with scenarios {
  name = each("a\tb", "a\rb", "a\u{2028}b")
  with_tool(() => {
    write_file("odd", name)
    for options in ["-n odd", "-p @given --words odd", "-p '{name}'", "-p 'a\nb'"] {
      result = run_command("find --brief {options} {hash_of(name)}")
      expect (result.exit_code, result.stdout) == (2, "")
    }
  })
}

test "patterns needs a file of names" with scenarios {
  with_tool(() => {
    expect run_command("patterns") == refusal("--names is needed (see --help)")
  })
}

test "a pattern too large for a float has an estimate like any other" with scenarios {
  (first, size, range) = each(("510", "7.7e317", `{000..769}`), ("520", "7.9e317", `{000..789}`))
  group = `{000..999}`
  with_tool(() => {
    write_file("names.txt", "{first}{"0".repeat(315)}.png\n520{"0".repeat(600)}.dds\n")
    result = run_command("patterns --names names.txt")
    expect result.exit_code == 0
      and result.stdout.lines()[1..3].join("\n")
        == [
          "        {size}      1.8e308  {range}{group.repeat(105)}.png",
          "        7.9e602      1.8e593  \{000..789}{group.repeat(200)}.dds",
        ].join("\n")
  })
}

const vast_budget = "--budget 200000000000"

test "full lists end the search of a learned pattern that's far too broad" with scenarios {
  budget = each("--budget 1000000", "", vast_budget)
  expected = brief([
    ["b76cfa26", "likely", "ui/icon_3.png", `ui/icon_{0..9}.png`],
    ["5ffbd0d2", "likely", "ui/icon_7.png", `ui/icon_{0..9}.png`],
    ["63700400", "known", "ui/icon_1.png", "ui/icon_1.png"],
  ])
  with_tool(() => {
    write_file("names.txt", icons + "replays/match_76561198012345678_1767890123.rec\n")
    expect run_command("find --brief --names names.txt {budget} b76cfa26 5ffbd0d2 63700400")
      == CommandResult { stdout: expected }
  })
}

// So few names are tried that this one would be likely, if only those counted.
test "a name from a pattern that was left is judged by the pattern's full size" with scenarios {
  budget = each("--budget 2000", vast_budget)
  broad = "id_" + `{000..999}`.repeat(8) + ".bin"
  expected = brief([["5fe61002", "doubtful", "id_000000000000000000000000.bin", broad]])
  with_tool(() => {
    expect run_command("find --brief --top 1 {budget} --pattern '{broad}' 5fe61002")
      == CommandResult { stdout: expected }
  })
}

test "a pattern that was left isn't counted or marked, and only --verbose lists it" with scenarios {
  broad = `{0..9}`.repeat(320)
  zeros = "0".repeat(320)
  expected = """
    {hash_of(zeros)}: 1 candidate, and a higher --top may list more
      1. {zeros}
         fits {broad}  (1.0e320 names)
         doubtful: 2.3e310 accidental matches expected up to this pattern

    patterns: 1 finished, 0 unfinished, in 5,994 steps

    """
  listed = "  a  (1 name)\n  {broad}  (1.0e320 names), left once every list was full\n"
  command = "find --top 1 --budget 10000 -p '{broad}' -p a -p '{broad}x' {hash_of(zeros)}"
  with_tool(() => {
    expect run_command(command) == CommandResult { stdout: expected }
    expect run_command("{command} --verbose") == CommandResult { stdout: expected + listed }
  })
}

test "a narrow pattern that the budget cuts short is unfinished, even if the lists are full"
    with scenarios {
  with_tool(() => {
    expect run_command(`find e40c292c --top 1 -p '{a|1..999}' --budget 1500`).stdout.ends_with(
      " 1 unfinished, in 1,500 steps\n  \{a|1..999}  (UNFINISHED: tried 484 of 1,000 names)\n"
    )
  })
}
