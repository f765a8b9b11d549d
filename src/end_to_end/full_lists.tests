// What becomes of a pattern when every list is full.
import server/scenarios { CommandResult, run_command, write_file }
import ../main { brief, hash_of, icons, with_tool }

const vast_budget = "--budget 200000000000"

test "full lists end the search of a learned pattern that's far too broad" with scenarios {
  budget = each("--budget 1000000", "", vast_budget)
  expected = brief([
    ["b76cfa26", "likely", "ui/icon_3.png", `ui/icon_{0..9}.png`],
    ["5ffbd0d2", "likely", "ui/icon_7.png", `ui/icon_{0..9}.png`],
    ["63700400", "known", "ui/icon_1.png", "ui/icon_1.png"],
  ])
  with_tool(() => {
    write_file("names.txt", icons + "replays/match_76561198012345678_1767890123.rec\n")
    expect run_command("find --brief --names names.txt {budget} b76cfa26 5ffbd0d2 63700400")
      == CommandResult { stdout: expected }
  })
}

// So few names are tried that this one would be likely, if only those counted.
test "a name from an abandoned pattern is judged by the pattern's full size" with scenarios {
  budget = each("--budget 2000", vast_budget)
  broad = "id_" + `{000..999}`.repeat(8) + ".bin"
  expected = brief([["5fe61002", "doubtful", "id_000000000000000000000000.bin", broad]])
  with_tool(() => {
    expect run_command("find --brief --top 1 {budget} --pattern '{broad}' 5fe61002")
      == CommandResult { stdout: expected }
  })
}

test "an abandoned pattern isn't counted or marked, and only --verbose lists it" with scenarios {
  broad = `{0..9}`.repeat(320)
  zeros = "0".repeat(320)
  expected = """
    {hash_of(zeros)}: 1 candidate, and a higher --top may list more
      1. {zeros}
         fits {broad}  (1.0e320 names)
         doubtful: 2.3e310 accidental matches expected up to this pattern

    patterns: 1 finished, 0 unfinished, in 5,994 steps

    """
  listed = "  a  (1 name)\n  {broad}  (1.0e320 names), left once every list was full\n"
  command = "find --top 1 --budget 10000 -p '{broad}' -p a -p '{broad}x' {hash_of(zeros)}"
  with_tool(() => {
    expect run_command(command) == CommandResult { stdout: expected }
    expect run_command("{command} --verbose") == CommandResult { stdout: expected + listed }
  })
}

test "a pattern that's abandoned on the default budget is charged up to the match that fills the list"
    with scenarios {
  broad = "id_" + `{000..999}`.repeat(8) + ".bin"
  expected = """
    5fe61002: 1 candidate, and a higher --top may list more
      1. id_000000000000000000000000.bin
         fits {broad}  (1.0e24 names)
         doubtful: 2.3e14 accidental matches expected up to this pattern

    patterns: 1 finished, 0 unfinished, in 16,778,243 steps
      id_\{0..9}.bin  (10 names)
      {broad}  (1.0e24 names), left once every list was full

    """
  with_tool(() => {
    expect run_command(
      "find --verbose --top 1 --pattern '{broad}' --pattern 'id_\{0..9}.bin' 5fe61002"
    ) == CommandResult { stdout: expected }
  })
}

test "a narrow pattern that the budget cuts short is unfinished, even if the lists are full"
    with scenarios {
  with_tool(() => {
    expect run_command(`find e40c292c --top 1 -p '{a|1..999}' --budget 1500`).stdout.ends_with(
      " 1 unfinished, in 1,500 steps\n  \{a|1..999}  (UNFINISHED: tried 484 of 1,000 names)\n"
    )
  })
}

test "a full list's name from an unfinished pattern is judged by the names that were tried"
    with scenarios {
  expected = """
    28938429: 1 candidate, and a higher --top may list more
      1. map_0.bin
         fits map_\{0..999}.bin  (UNFINISHED: tried 484 of 1,000 names)
         likely: 1.1e-7 accidental matches expected up to this pattern

    patterns: 0 finished, 1 unfinished, in 1,500 steps
      map_\{0..999}.bin  (UNFINISHED: tried 484 of 1,000 names)

    """
  with_tool(() => {
    expect run_command(`find --top 1 --budget 1500 --pattern 'map_{0..999}.bin' 28938429`)
      == CommandResult { stdout: expected }
  })
}
