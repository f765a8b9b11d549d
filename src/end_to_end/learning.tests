// The patterns that are learned from the known names, and the lists that they use.
import server/scenarios { CommandResult, run_command, write_file }
import ../main { pattern_that_finds, with_tool }

test "a lost name is found in the narrowest pattern that was learned" with scenarios {
  with_tool(() => {
    expect pattern_that_finds("vo/cat/bye_02_fr.wav") == "vo/cat/bye_02_fr.wav  (known name)"
    expect pattern_that_finds("vo/cat/bye_03_en.wav")
      == `vo/cat/bye_{00..09}_{@languages}.wav  (20 names)`
    expect pattern_that_finds("vo/dog/bye_19_en.wav")
      == `vo/dog/{@words}_{00..19}_{@languages}.wav  (240 names)`
    expect pattern_that_finds("vo/cat/bark_19_en.wav")
      == `vo/{cat|dog}/{bark|bye|hello}_{00..19}_{@languages}.wav  (240 names)`
    expect pattern_that_finds("something else") is none
  })
}

test "patterns lists what was learned, narrowest first" with scenarios {
  with_tool(() => {
    result = run_command("patterns --names known")
    lines = result.stdout.lines()
    expect lines[0] == "          names  by accident  pattern"
    expect lines[1] == `             20       4.7e-9  vo/cat/hello_{00..09}_{@languages}.wav`
    expect lines.has("@words = bark|bye|cat|dog|hello|vo") and lines.has("@languages = en|fr")
  })
}

test "a number keeps its padding, and a language keeps its region" with scenarios {
  expected = """
              names  by accident  pattern
                 40       9.3e-9  vo/cat_\{00..19}_\{@languages}.wav
                 40       9.3e-9  vo/dog_\{0..19}_\{@languages}.wav
                120       2.8e-8  vo/\{cat|dog}_\{0..19|00..19}_\{@languages}.wav
                180       4.2e-8  vo/\{@words}_\{0..19|00..19}_\{@languages}.wav
                360       8.4e-8  \{@words}/\{cat|dog}_\{0..19|00..19}_\{@languages}.wav
                540       1.3e-7  vo/cat_\{00..19}_\{@all_languages}.wav
                540       1.3e-7  vo/dog_\{0..19}_\{@all_languages}.wav
              1,620       3.8e-7  vo/\{cat|dog}_\{0..19|00..19}_\{@all_languages}.wav

    @words = cat|dog|vo
    @Words = Cat|Dog|Vo
    @WORDS = CAT|DOG|VO
    @languages = en|pt-BR
    @all_languages = ar|cs|da|de|el|en|es|fi|fr|he|hu|it|ja|ko|nb|nl|pl|pt|pt-BR|ro|ru|sv|th|tr|uk|vi|zh

    """
  with_tool(() => {
    write_file("names.txt", "vo/cat_09_en.wav\nvo/dog_7_pt-BR.wav\n")
    expect run_command(`patterns --names names.txt`) == CommandResult { stdout: expected }
  })
}

test "a pattern of the user's replaces the learned ones, and can use their lists" with scenarios {
  with_tool(() => {
    expect pattern_that_finds("Dog.fbx", `-p '{@Words}.fbx'`) == `{@Words}.fbx  (6 names)`
    expect pattern_that_finds("vo/cat/bye_03_en.wav", `-p '{@Words}.fbx'`) is none
  })
}

test "a pattern of the user's can use a numbered list" with scenarios {
  pets = ["ant", "bee", "cat", "dog", "eel", "fox", "gnu"]
  expected = """
    07ed2452: 1 candidate, with 3.3e-9 expected by accident
      1. icons/fox.png
         fits icons/\{@list1}.png  (7 names)
         likely: 3.3e-9 accidental matches expected up to this pattern

    patterns: 1 finished, 0 unfinished, in 1,023 steps

    """
  with_tool(() => {
    write_file("names.txt", pets.map(pet => "pets/{pet}.dds\n").join(""))
    expect run_command(`find --names names.txt --pattern 'icons/{@list1}.png' 07ed2452`)
      == CommandResult { stdout: expected }
  })
}

test "a name without the repeat doesn't spoil a learned tie" with scenarios {
  expected = """
    8069cdf5: 1 candidate, and a higher --top may list more
      1. Chars/Elf/elf_walk.anim
         fits Chars/\{@1=Elf|Orc}/\{@1:lower}_\{run|walk}.anim  (4 names)
         likely: 1.6e-9 accidental matches expected up to this pattern

    patterns: 1 finished, 0 unfinished, in 1,020 steps

    """
  with_tool(() => {
    write_file(
      "names.txt",
      "Chars/Elf/elf_run.anim\nChars/Imp/bat_fly.anim\nChars/Orc/orc_walk.anim\n",
    )
    expect run_command("find --names names.txt --top 1 8069cdf5")
      == CommandResult { stdout: expected }
  })
}

test "a learned tie means the same when it's given back" with scenarios {
  names = "A B C D E F G".words().list().map(word => "en/\{{word}x/{word}X_1_en.wav\n")
  with_tool(() => {
    write_file("known", names.join("") + "en/\{Hx/IX_1_fr.wav\n")
    write_file("script", "mc|Coy\n")
    for name in [`en/{Cx/CX_2_en.wav`, `en/{Mc|coy/MC|COY_2_en.wav`, `pl/{Gx/GX_0_pl.wav`] {
      found = pattern_that_finds(name, "--words script") else panic("{name} wasn't found")
      text = found.cut_text("  (").0
      expect pattern_that_finds(name, "--words script -p '{text}'") == found
    }
  })
}
