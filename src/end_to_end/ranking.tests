// The order of a hash's names, and their estimates.
import server/scenarios { CommandResult, run_command, write_file }
import ../main { hash_of, with_tool }

// "costarring" and "liquid" are a well-known collision in FNV-1a.
test "find lists the narrower pattern's name first" with scenarios {
  expected = """
    5e4daa9d: 2 candidates, with 1.6e-9 expected by accident
      1. liquid
         fits \{liqu|sol}id  (2 names)
         likely: 4.7e-10 accidental matches expected up to this pattern
      2. costarring
         fits \{co|re|un|mis|}starring  (5 names)
         likely: 1.6e-9 accidental matches expected up to this pattern

    patterns: 2 finished, 0 unfinished, in 2,039 steps

    """
  with_tool(() => {
    expect run_command(`find 0x5E4DAA9D -p '{co|re|un|mis|}starring' -p '{liqu|sol}id'`)
      == CommandResult { stdout: expected }
  })
}

test "a match from a broad pattern isn't called likely" with scenarios {
  target = hash_of("12345678")
  with_tool(() => {
    expect run_command("find {target} " + `-p '{0..9999}{0000..9999}'`).stdout
      .contains("possible: 0.023 ")
    broad = run_command("find {target} --top 1 " + `-p '{0..99999}{00000..99999}'`).stdout
    expect broad.contains("doubtful: 2.3 ") and broad.contains("a higher --top may list more")
  })
}

test "a pattern too large for a float has an estimate like any other" with scenarios {
  (first, size, range) = each(("510", "7.7e317", `{000..769}`), ("520", "7.9e317", `{000..789}`))
  group = `{000..999}`
  with_tool(() => {
    write_file("names.txt", "{first}{"0".repeat(315)}.png\n520{"0".repeat(600)}.dds\n")
    result = run_command("patterns --names names.txt")
    expect result.exit_code == 0
      and result.stdout.lines()[1..3].join("\n")
        == [
          "        {size}      1.8e308  {range}{group.repeat(105)}.png",
          "        7.9e602      1.8e593  \{000..789}{group.repeat(200)}.dds",
        ].join("\n")
  })
}
