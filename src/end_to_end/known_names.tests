// What a hash gets if its name is in the file, and what that leaves to the other hashes.
import server/scenarios { CommandResult, run_command, write_file }
import ../hash { Algorithm }
import ../main { Few, colliding_names, hash_of, icons, known_names, pattern_that_finds, with_tool }

test "known names cost no steps, and aren't patterns" with scenarios {
  expected = """
    5e4daa9d: 2 candidates, with 9.3e-10 expected by accident
      1. liquid
         fits liquid  (known name)
         likely: 9.3e-10 accidental matches expected up to this pattern
      2. costarring
         fits costarring  (known name)
         likely: 9.3e-10 accidental matches expected up to this pattern

    59882a9f: 1 candidate, with 9.3e-10 expected by accident
      1. ui/ok.png
         fits ui/ok.png  (known name)
         likely: 9.3e-10 accidental matches expected up to this pattern

    patterns: 0 finished, 0 unfinished, in 0 steps

    """
  budget = each("--budget 0", "")
  with_tool(() => {
    write_file("names", "liquid\nui/ok.png\n\nliquid\ncostarring\n")
    expect run_command("find -n names {budget} -v 5e4daa9d 59882a9f")
      == CommandResult { stdout: expected }
  })
}

// The names that are listed for a hash, and what each is said to fit.
fn listed_for(hash: Str, output: Str) -> List<(Text, Text)> {
  section = output.split_text("\n\n").first_where(text => text.starts_with(hash)) else ""
  section.lines()[1..].chunks(3).map(lines => {
    (copy lines[0].cut_text(". ").1 else "", copy lines[1].trim().trim_prefix("fits "))
  })
}

test "a hash gets its known names first, in the file's order and once each, on any budget" (
  picks: List<u8>,
  top: Few,
  steps: u16,
  has_pattern: Bool,
) with scenarios {
  lines = picks.map(pick => colliding_names[Int(pick) % colliding_names.size])
  hashes = colliding_names.map(name => Algorithm.djb2.hash(name).hex(8))
  with_tool(() => {
    write_file("colliding", lines.join("\n"))
    given = if has_pattern { `-p '{az|bY}{az|c8}'` } else { "" }
    options = "--hash djb2 -n colliding --top {top} --budget {steps} {given}"
    output = run_command("find {options} {hashes.join(" ")}").stdout
    for hash in hashes {
      known = Set.of(lines).keys().filter(name => Algorithm.djb2.hash(name).hex(8) == hash)
      expected = known.first_items(top).map(name => (name, "{name}  (known name)"))
      listed = listed_for(hash, output)
      expect listed.first_items(expected.size) == expected
      expect has_pattern or known.is_empty() or listed == expected
      expect listed.size <= top and Set.of(listed.map(((name, _)) => name)).size == listed.size
    }
  })
}

test "a known name fits what's printed with it, even if it has braces" with scenarios {
  with_tool(() => {
    write_file("known", `{a|b}.png`)
    expect pattern_that_finds(`{a|b}.png`) == `{{a|b}.png  (known name)`
  })
}

test "a pattern of the user's is searched for a known hash, while its list has room"
    with scenarios {
  with_room = """
    5e4daa9d: 2 candidates, with 1.2e-9 expected by accident
      1. costarring
         fits costarring  (known name)
         likely: 4.7e-10 accidental matches expected up to this pattern
      2. liquid
         fits \{costarring|liquid|solid}  (3 names)
         likely: 1.2e-9 accidental matches expected up to this pattern

    patterns: 1 finished, 0 unfinished, in 2,019 steps
      \{costarring|liquid|solid}  (3 names)

    """
  full = """
    5e4daa9d: 1 candidate, and a higher --top may list more
      1. costarring
         fits costarring  (known name)
         likely: 4.7e-10 accidental matches expected up to this pattern

    patterns: 0 finished, 0 unfinished, in 0 steps

    """
  command = `find -n names -p '{costarring|liquid|solid}' 5e4daa9d`
  with_tool(() => {
    write_file("names", "costarring\nui/ok.png\n")
    expect run_command("{command} -v") == CommandResult { stdout: with_room }
    expect run_command("{command} --top 1") == CommandResult { stdout: full }
  })
}

test "the known hashes in a package's index leave the budget to the lost one" with scenarios {
  expected = """
    63700400: 1 candidate, with 7.0e-10 expected by accident
      1. ui/icon_1.png
         fits ui/icon_1.png  (known name)
         likely: 7.0e-10 accidental matches expected up to this pattern

    b4a2a739: 1 candidate, with 7.0e-10 expected by accident
      1. ui/icon_2.png
         fits ui/icon_2.png  (known name)
         likely: 7.0e-10 accidental matches expected up to this pattern

    a2053ebf: 1 candidate, with 7.0e-10 expected by accident
      1. ui/icon_4.png
         fits ui/icon_4.png  (known name)
         likely: 7.0e-10 accidental matches expected up to this pattern

    b76cfa26: 1 candidate, with 9.3e-9 expected by accident
      1. ui/icon_3.png
         fits ui/icon_\{0..9}.png  (10 names)
         likely: 3.0e-9 accidental matches expected up to this pattern

    patterns: 2 finished, 1 unfinished, in 3,000 steps
      \{@words}/icon_\{0..9}.png  (UNFINISHED: tried 7 of 20 names)

    """
  with_tool(() => {
    write_file("icons", icons)
    write_file("index", "63700400\nb4a2a739\na2053ebf\nb76cfa26\n")
    expect run_command("find -n icons -r index --budget 3000") == CommandResult { stdout: expected }
  })
}

const lost_names: List<Text> = ["vo/cat/bye_03_en.wav", "vo/dog/bye_19_en.wav", "absent"]

test "adding known hashes changes nothing in the other hashes' lists or in the summary" (
  added: List<(u8, u8)>,
  lost_count: u8,
  top: Few,
  steps: u16,
) with scenarios {
  known = known_names.lines().map(name => hash_of(name))
  lost = lost_names[..1 + lost_count % 3].map(name => hash_of(name))
  var mixed = copy lost
  for (which, place) in added {
    mixed.insert(Int(place) % (mixed.size + 1), known[Int(which) % known.size])
  }

  with_tool(() => {
    command = "find -n known --verbose --top {top} --budget {steps}"
    alone = run_command("{command} {lost.join(" ")}")
    together = run_command("{command} {mixed.join(" ")}")
    others = together.stdout.split_text("\n\n").filter(section => not known.has(section[..8]))
    expect others.join("\n\n") == alone.stdout and together.exit_code == alone.exit_code
  })
}

test "the estimate counts the known names, since each of them was tried" with scenarios {
  with_tool(() => {
    write_file("many", List.filled_by(1000, n => "{n}\n\n").join(""))
    lines = run_command("find {hash_of("7")} 0x1 -n many -p a").stdout.lines()
    expect lines[1] == "  1. 7" and lines[3].starts_with("     likely: 2.3e-7 ")
    expect lines[5] == "00000001: 0 candidates, with 2.3e-7 expected by accident"
  })
}

test "copies of a known name don't use up the budget" with scenarios {
  with_tool(() => {
    write_file("loaded", "ui/icon_1.png\n".repeat(30))
    hashes = "{hash_of("ui/icon_1.png")} {hash_of("ui/icon_2.png")}"
    result = run_command("find {hashes} -n loaded --budget 20000")
    expect result.stdout.contains("  1. ui/icon_2.png\n") and result.exit_code == 0
  })
}

// The estimates count each line that was tried.
fn without_estimates(output: Str) -> List<Text> {
  output.lines().filter(line => not line.contains("accident")).map(line => copy line)
}

test "repeating known names changes nothing but the estimates" (repeats: List<u8>, steps: u16)
    with scenarios {
  names = known_names.lines()
  hashes = names.map(name => hash_of(name)).join(" ") + " {hash_of("vo/cat/bye_03_en.wav")}"
  with_tool(() => {
    write_file("more", known_names + repeats.map(n => "{names[Int(n) % names.size]}\n").join(""))
    command = "find {hashes} --verbose --budget {steps} --names"
    expect without_estimates(run_command("{command} more").stdout)
      == without_estimates(run_command("{command} known").stdout)
  })
}
