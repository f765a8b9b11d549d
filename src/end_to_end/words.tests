// The words from --words, and where they are tried.
import server/scenarios { CommandResult, run_command, write_file }
import ../main { brief, elf_and_orc, hash_of, pattern_that_finds, refusal, with_tool }

test "a lost name may have a new language, a word from elsewhere or one from --words"
    with scenarios {
  with_tool(() => {
    expect pattern_that_finds("vo/cat/bye_02_pl.wav")
      == `vo/cat/bye_{00..09}_{@all_languages}.wav  (260 names)`
    expect pattern_that_finds("vo/cat/dog_02_en.wav")
      == `vo/cat/{@words}_{00..09}_{@languages}.wav  (120 names)`

    write_file("script", "Purr\n")
    expect pattern_that_finds("vo/cat/purr_02_en.wav") is none
    expect pattern_that_finds("vo/cat/purr_02_en.wav", "--words script")
      == `vo/cat/{@words}_{00..09}_{@languages}.wav  (140 names)`
  })
}

test "the words from --words have lists of their own, in the three cases" with scenarios {
  with_tool(() => {
    write_file("script", "troll\nMcCoy\nTROLL\ncat\n")
    lines = run_command("patterns -n known --words script").stdout.lines()
    expect lines.has("@given = cat|mccoy|troll") and lines.has("@Given = Cat|Mccoy|Troll")
    expect lines.has("@GIVEN = CAT|MCCOY|TROLL")
    expect lines.has("@words = bark|bye|cat|dog|hello|mccoy|troll|vo")
    expect pattern_that_finds("Mccoy.fbx", `--words script -p '{@Given}.fbx'`)
      == `{@Given}.fbx  (3 names)`
    expect run_command("find {hash_of("CAT")} --words script " + `-p '{@GIVEN}'`).exit_code == 0
  })
}

test "with no words of the user's, there's no list of them" with scenarios {
  with_tool(() => {
    write_file("blank", "\n \n")
    for option in ["", "--words blank"] {
      expect not run_command("patterns -n known {option}").stdout.contains("@given")
      expect run_command("find 0x1 -n known {option} " + `-p '{@given}'`)
        == refusal(`in {@given}, there's no list called @given`)
    }
  })
}

// What the Elf's and the Orc's names teach, if there are words to try.
const given_tie = `Chars/{@1=@Given}/{@1:lower}.mesh`

test "a new character's file is found with its word from --words" with scenarios {
  expected = """
    2a7143a1: 1 candidate, and a higher --top may list more
      1. Chars/Troll/troll.mesh
         fits {given_tie}  (1 name)
         likely: 7.0e-10 accidental matches expected up to this pattern

    patterns: 1 finished, 0 unfinished, in 1,017 steps

    """
  with_tool(() => {
    write_file("names.txt", elf_and_orc)
    write_file("words.txt", "troll\n")
    expect run_command("find --names names.txt --words words.txt --top 1 2a7143a1")
      == CommandResult { stdout: expected }
  })
}

test "--brief writes a learned tie as the full list does" with scenarios {
  expected = brief([["2a7143a1", "likely", "Chars/Troll/troll.mesh", given_tie]])
  with_tool(() => {
    write_file("names.txt", elf_and_orc)
    write_file("words.txt", "troll\n")
    expect run_command("find --brief --names names.txt --words words.txt 2a7143a1")
      == CommandResult { stdout: expected }
  })
}

test "a learned tie opens to another language, and to a word from --words" with scenarios {
  expected = brief([
    [
      "ec11008a",
      "likely",
      "pl/Elf/ELF_pl.wav",
      `{@1=@all_languages}/{@2=Elf|Orc}/{@2:upper}_{@1}.wav`,
    ],
    ["1c64ec6a", "likely", "fr/Troll/TROLL_fr.wav", `{@1=en|fr}/{@2=@Given}/{@2:upper}_{@1}.wav`],
  ])
  with_tool(() => {
    write_file("names.txt", "en/Elf/ELF_en.wav\nfr/Orc/ORC_fr.wav\n")
    write_file("words.txt", "troll\n")
    expect run_command(`find --brief --names names.txt --words words.txt ec11008a 1c64ec6a`)
      == CommandResult { stdout: expected }
  })
}

test "a second file of words adds to the first" with scenarios {
  expected = brief([
    ["2a7143a1", "likely", "Chars/Troll/troll.mesh", given_tie],
    ["d2854625", "likely", "Chars/Imp/imp.mesh", given_tie],
    ["2227daf5", "likely", "Chars/Goblin/goblin.mesh", given_tie],
  ])
  with_tool(() => {
    write_file("names.txt", elf_and_orc)
    write_file("a.txt", "\u{feff}troll\n\u{feff}imp\n")
    write_file("b.txt", "goblin\n")
    options = "--brief --names names.txt --words a.txt --words b.txt"
    expect run_command("find {options} 2a7143a1 d2854625 2227daf5")
      == CommandResult { stdout: expected }
  })
}
