// The patterns that are learned from the known names, and the lists that they use.
import server/scenarios { CommandResult, run_command, write_file }
import ../main { pattern_that_finds, with_tool }

test "a lost name is found in the narrowest pattern that was learned" with scenarios {
  with_tool(() => {
    expect pattern_that_finds("vo/cat/bye_02_fr.wav") == "vo/cat/bye_02_fr.wav  (known name)"
    expect pattern_that_finds("vo/cat/bye_03_en.wav")
      == `vo/cat/bye_{00..09}_{@languages}.wav  (20 names)`
    expect pattern_that_finds("vo/dog/bye_19_en.wav")
      == `vo/dog/{@words}_{00..19}_{@languages}.wav  (240 names)`
    expect pattern_that_finds("vo/cat/bark_19_en.wav")
      == `vo/{cat|dog}/{bark|bye|hello}_{00..19}_{@languages}.wav  (240 names)`
    expect pattern_that_finds("something else") is none
  })
}

test "patterns lists what was learned, narrowest first" with scenarios {
  with_tool(() => {
    result = run_command("patterns --names known")
    lines = result.stdout.lines()
    expect lines[0] == "          names  by accident  pattern"
    expect lines[1] == `             20       4.7e-9  vo/cat/hello_{00..09}_{@languages}.wav`
    expect lines.has("@words = bark|bye|cat|dog|hello|vo") and lines.has("@languages = en|fr")
  })
}

test "a pattern of the user's replaces the learned ones, and can use their lists" with scenarios {
  with_tool(() => {
    expect pattern_that_finds("Dog.fbx", `-p '{@Words}.fbx'`) == `{@Words}.fbx  (6 names)`
    expect pattern_that_finds("vo/cat/bye_03_en.wav", `-p '{@Words}.fbx'`) is none
  })
}

test "a name without the repeat doesn't spoil a learned tie" with scenarios {
  expected = """
    8069cdf5: 1 candidate, and a higher --top may list more
      1. Chars/Elf/elf_walk.anim
         fits Chars/\{@1=Elf|Orc}/\{@1:lower}_\{run|walk}.anim  (4 names)
         likely: 1.6e-9 accidental matches expected up to this pattern

    patterns: 1 finished, 0 unfinished, in 1,020 steps

    """
  with_tool(() => {
    write_file(
      "names.txt",
      "Chars/Elf/elf_run.anim\nChars/Imp/bat_fly.anim\nChars/Orc/orc_walk.anim\n",
    )
    expect run_command("find --names names.txt --top 1 8069cdf5")
      == CommandResult { stdout: expected }
  })
}

test "a learned tie means the same when it's given back" with scenarios {
  names = "A B C D E F G".words().list().map(word => "en/\{{word}x/{word}X_1_en.wav\n")
  with_tool(() => {
    write_file("known", names.join("") + "en/\{Hx/IX_1_fr.wav\n")
    write_file("script", "mc|Coy\n")
    for name in [`en/{Cx/CX_2_en.wav`, `en/{Mc|coy/MC|COY_2_en.wav`, `pl/{Gx/GX_0_pl.wav`] {
      found = pattern_that_finds(name, "--words script") else panic("{name} wasn't found")
      text = found.cut_text("  (").0
      expect pattern_that_finds(name, "--words script -p '{text}'") == found
    }
  })
}
