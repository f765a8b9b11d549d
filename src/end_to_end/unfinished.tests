// What is printed when the budget cuts a pattern short.
import server/scenarios { CommandResult, run_command }
import ../main { brief, with_tool }

test "a pattern that's cut short is marked, even beside a name that it found" with scenarios {
  expected = """
    e40c292c: 1 candidate, with 1.1e-7 expected by accident
      1. a
         fits \{a|1..999}  (UNFINISHED: tried 484 of 1,000 names)
         likely: 1.1e-7 accidental matches expected up to this pattern

    patterns: 0 finished, 2 unfinished, in 1,500 steps
      \{a|1..999}  (UNFINISHED: tried 484 of 1,000 names)
      \{0..9999}  (UNFINISHED: tried 0 of 10,000 names)

    """
  with_tool(() => {
    expect run_command(`find e40c292c -p '{a|1..999}' -p '{0..9999}' --budget 1500`)
      == CommandResult { stdout: expected }
  })
}

// The budget pays for one entry, one lookup and its match. The average for the two hashes is 0.
test "in a pattern that's cut short, each hash is told what was tried for it" with scenarios {
  expected = """
    e40c292c: 1 candidate, with 2.3e-10 expected by accident
      1. a
         fits \{a|b}  (UNFINISHED: tried 1 of 2 names)
         likely: 2.3e-10 accidental matches expected up to this pattern

    00000001: 0 candidates, with 0 expected by accident

    patterns: 0 finished, 1 unfinished, in 1,017 steps
      \{a|b}  (UNFINISHED: tried 0 of 2 names)

    """
  with_tool(() => {
    expect run_command(`find e40c292c 0x1 -p '{a|b}' --budget 1017`).stdout == expected
  })
}

test "a long list of unfinished patterns is shortened, unless it's asked for" with scenarios {
  command = "find 00000000 --budget 0" + " -p a".repeat(7)
  with_tool(() => {
    short = run_command(command)
    expect short.exit_code == 1 and short.stdout.count("UNFINISHED") == 5
    expect short.stdout.ends_with("  and 2 more, which --verbose lists\n")
    expect run_command("{command} -v").stdout.count("UNFINISHED") == 7
  })
}

test "the five unfinished patterns that are shown are the narrowest" with scenarios {
  patterns = List.filled_by(7, n => "--pattern 'map_\{1..{8 - n}}.bin'").join(" ")
  expected = """
    d80ad366: 0 candidates, with 0 expected by accident

    patterns: 0 finished, 7 unfinished, in 0 steps
      map_\{1..2}.bin  (UNFINISHED: tried 0 of 2 names)
      map_\{1..3}.bin  (UNFINISHED: tried 0 of 3 names)
      map_\{1..4}.bin  (UNFINISHED: tried 0 of 4 names)
      map_\{1..5}.bin  (UNFINISHED: tried 0 of 5 names)
      map_\{1..6}.bin  (UNFINISHED: tried 0 of 6 names)
      and 2 more, which --verbose lists

    """
  with_tool(() => {
    expect run_command("find --budget 0 {patterns} d80ad366")
      == CommandResult { exit_code: 1, stdout: expected }
  })
}

test "with --brief, unfinished patterns are marked on standard error" with scenarios {
  lines = brief([["e40c292c", "likely", "a", `{a|1..999}`]])
  summary = """
    assetfind: patterns: 0 finished, 2 unfinished, in 1,500 steps
      \{a|1..999}  (UNFINISHED: tried 484 of 1,000 names)
      \{0..9999}  (UNFINISHED: tried 0 of 10,000 names)

    """
  with_tool(() => {
    expect run_command(`find --brief e40c292c -p '{a|1..999}' -p '{0..9999}' --budget 1500`)
      == CommandResult { stdout: lines, stderr: summary }
  })
}
