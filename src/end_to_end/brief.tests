// The one line that --brief prints for each hash.
import server/scenarios { CommandResult, run_command, write_file }
import ../hash { Algorithm }
import ../main { Few, brief, colliding_names, hash_of, icons, refusal, with_tool }

test "--brief prints a line for a found name, for no name and for a known one" with scenarios {
  expected = brief([
    ["b76cfa26", "likely", "ui/icon_3.png", `ui/icon_{0..9}.png`],
    ["00c0ffee", "none", "", ""],
    ["b4a2a739", "known", "ui/icon_2.png", "ui/icon_2.png"],
  ])
  with_tool(() => {
    write_file("names.txt", icons)
    expect run_command("find --brief --names names.txt b76cfa26 00c0ffee b4a2a739")
      == CommandResult { exit_code: 1, stdout: expected }
  })
}

test "--brief gives just the narrowest pattern's name, whatever --top is" with scenarios {
  command = `find --brief --top 5 --pattern '{costarring|a|b}' --pattern '{liquid|solid}' 5e4daa9d`
  with_tool(() => {
    expect run_command(command)
      == CommandResult { stdout: brief([["5e4daa9d", "likely", "liquid", `{liquid|solid}`]]) }
  })
}

test "--brief gives the first known name, and quotes nothing" with scenarios {
  odd = `fx/{old} "café", big  (2 names).png`
  expected = brief([
    ["5e4daa9d", "known", "liquid", "liquid"],
    ["5f303b35", "known", odd, `fx/{{old} "café", big  (2 names).png`],
  ])
  with_tool(() => {
    write_file("names.txt", "liquid\n{odd}\ncostarring\n")
    expect run_command("find --brief --names names.txt 5e4daa9d 5f303b35")
      == CommandResult { stdout: expected }
  })
}

test "--brief doesn't call a match from a broad pattern likely" with scenarios {
  (cells, tiles) = (`cell/{0..49999}_{0..49999}.bin`, `tile/{0..9999}_{0..9999}.bin`)
  expected = brief([
    ["f28fce82", "doubtful", "cell/31337_12345.bin", cells],
    ["bd12944e", "possible", "tile/4821_977.bin", tiles],
  ])
  with_tool(() => {
    expect run_command("find --brief --pattern '{cells}' --pattern '{tiles}' f28fce82 bd12944e")
      == CommandResult { stdout: expected }
  })
}

// Alone, each of these patterns is narrow enough for a likely name.
test "a --brief verdict counts the narrower patterns too" with scenarios {
  (first, second) = (`a{0..2999}_{0..9999}`, `b{0..2999}_{0..9999}`)
  hash = hash_of("b1_2")
  with_tool(() => {
    expect run_command("find --brief -p '{second}' {hash}").stdout
      == brief([[hash, "likely", "b1_2", second]])
    expect run_command("find --brief -p '{first}' -p '{second}' {hash}").stdout
      == brief([[hash, "possible", "b1_2", second]])
  })
}

// What a script would pick out of a hash's full list.
fn first_of_list(section: Str) -> Text {
  lines = section.lines()
  [_, name, fits, estimate, ..] = lines else return brief([[section[..8], "none", "", ""]])
  verdict = if fits.ends_with("  (known name)") { "known" } else { estimate.trim().cut(':').0 }
  before_note = fits.cut_last('(').0.trim_suffix("  ").trim_prefix("     fits ")
  brief([[section[..8], verdict, name.trim_prefix("  1. "), before_note]])
}

// The broadest has enough names to be only possible, and the empty one spells the empty name.
table Searched | options: Str {
  learned      | ""
  colliding    | `-p '{az|bY}{az|c8}' -p 'x_{az|c8|1|2}'`
  tied         | `-p '{@1=az|bY|c8}{@1}' -p ''`
  broad        | `-p '{x_2|0..9999}{|0000..9999}'`
}

test "--brief says what the full list puts first, once for each hash and under any options" (
  picks: List<u8>,
  asked: List<u8>,
  searched: Searched,
  top: Few,
  steps: u16,
) with scenarios {
  names = colliding_names + [" a  (1 name) "]
  lines = picks.map(pick => names[Int(pick) % names.size])
  sought = names + ["x_2", "", "12345678", "absent"]
  hashes = (asked + [0]).map(pick => Algorithm.djb2.hash(sought[Int(pick) % sought.size]).hex(8))
  options = "--hash djb2 -n colliding --top {top} --budget {steps} {searched.options}"
  with_tool(() => {
    write_file("colliding", lines.join("\n"))
    full = run_command("find {options} {hashes.join(" ")}")
    short = run_command("find --brief {options} {hashes.join(" ")}")
    rows = short.stdout.lines().map(line => line.split('\t').list())
    expect rows.all(fields => fields.size == 4)
    expect rows.map(fields => fields[0]).join(" ") == Set.of(hashes).keys().join(" ")

    var sections = full.stdout.split_text("\n\n")
    summary = sections.pop() else panic("there's always a summary")
    expect short == CommandResult {
      exit_code: full.exit_code,
      stdout: sections.map(section => first_of_list(section)).join(""),
      stderr: if summary.contains(" 0 unfinished") { "" } else { "assetfind: {summary}" },
    }
  })
}

test "a tab or a line ending can't get into a field" with scenarios {
  name = each("a\tb", "a\rb", "a\u{2028}b")
  with_tool(() => {
    write_file("odd", name)
    for options in ["-n odd", "-p @given --words odd", "-p '{name}'", "-p 'a\nb'"] {
      result = run_command("find --brief {options} {hash_of(name)}")
      expect (result.exit_code, result.stdout) == (2, "")
    }
  })
}

test "--brief is in the help, and is refused with --verbose" with scenarios {
  verbose = each("--verbose", "-v")
  with_tool(() => {
    expect run_command("find --help").stdout.contains("\n  --brief ")
    expect run_command("find --brief {verbose} " + `--pattern '{liquid|solid}' 5e4daa9d`)
      == refusal("give --brief or --verbose, but not both (see --help)")
  })
}
