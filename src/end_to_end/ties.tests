// Ties and ranges in a pattern of the user's.
import server/scenarios { CommandResult, run_command }
import ../main { brief, refusal, with_tool }

test "a tied pattern finds a name that repeats a word, and none that doesn't" with scenarios {
  pattern = `characters/{@1=elf|orc|troll}/anims/{@1}_{run|walk}.anim`
  found = """
    05e333fb: 1 candidate, with 1.4e-9 expected by accident
      1. characters/troll/anims/troll_walk.anim
         fits {pattern}  (6 names)
         likely: 1.4e-9 accidental matches expected up to this pattern

    patterns: 1 finished, 0 unfinished, in 1,022 steps

    """
  missing = """
    bc31d03c: 0 candidates, with 1.4e-9 expected by accident

    patterns: 1 finished, 0 unfinished, in 22 steps

    """
  with_tool(() => {
    expect run_command("find --pattern '{pattern}' 05e333fb") == CommandResult { stdout: found }
    expect run_command("find --pattern '{pattern}' bc31d03c")
      == CommandResult { exit_code: 1, stdout: missing }
  })
}

test "a pattern can have several ties, in several cases" with scenarios {
  pattern = `Maps/{@1=Cave|McCoy}{@2=01..03}/SK_{@1:upper}_{@1:lower}{@2}_{@1:title}.bin`
  expected = """
    7d1c2206: 1 candidate, with 1.4e-9 expected by accident
      1. Maps/McCoy02/SK_MCCOY_mccoy02_Mccoy.bin
         fits {pattern}  (6 names)
         likely: 1.4e-9 accidental matches expected up to this pattern

    patterns: 1 finished, 0 unfinished, in 1,022 steps

    """
  with_tool(() => {
    expect run_command("find --pattern '{pattern}' 7d1c2206") == CommandResult { stdout: expected }
  })
}

test "a range of letters is plain text, and a repeat only changes the case of ASCII letters"
    with scenarios {
  patterns = `--pattern 'ui/icon_{a..z}.png' --pattern '{@1=élan}/{@1:upper}'`
  expected = brief([
    ["38600849", "none", "", ""],
    ["329a9240", "likely", "ui/icon_a..z.png", `ui/icon_{a..z}.png`],
    ["c256cfe8", "none", "", ""],
    ["b027c9c8", "likely", "élan/éLAN", `{@1=élan}/{@1:upper}`],
  ])
  with_tool(() => {
    expect run_command("find --brief {patterns} 38600849 329a9240 c256cfe8 b027c9c8")
      == CommandResult { exit_code: 1, stdout: expected }
  })
}

test "a repeat with no label before it is bad input" with scenarios {
  with_tool(() => {
    expect run_command(`find --pattern '{@1}/{@1=elf|orc}.png' 4b19a089`)
      == refusal(`in {@1}/{@1=elf|orc}.png, the repeat @1 has no slot labeled @1 before it`)
  })
}

test "a tied pattern is ranked and estimated by its true size" with scenarios {
  expected = """
    2f14bd21: 1 candidate, with 2.1e-9 expected by accident
      1. b/b.png
         fits \{@1=a|b|c}/\{@1}.png  (3 names)
         likely: 7.0e-10 accidental matches expected up to this pattern

    patterns: 2 finished, 0 unfinished, in 2,041 steps
      \{@1=a|b|c}/\{@1}.png  (3 names)
      \{a|b|c}/\{a|b}.png  (6 names)

    """
  with_tool(() => {
    expect run_command(
      `find --verbose --pattern '{a|b|c}/{a|b}.png' --pattern '{@1=a|b|c}/{@1}.png' 2f14bd21`
    ) == CommandResult { stdout: expected }
  })
}

test "a tied pattern that's never reached is unfinished, at its true size" with scenarios {
  expected = """
    862f1215: 0 candidates, with 0 expected by accident

    patterns: 0 finished, 1 unfinished, in 0 steps
      \{@1=0..999}/\{@1}_\{0..99999}_\{@1}.bin  (UNFINISHED: tried 0 of 100,000,000 names)

    """
  with_tool(() => {
    expect run_command(`find --budget 0 --pattern '{@1=0..999}/{@1}_{0..99999}_{@1}.bin' 862f1215`)
      == CommandResult { exit_code: 1, stdout: expected }
  })
}
