// Runs the real main on a simulated machine. The tests here are of the command line itself. Those
// of the other rules are in end_to_end/, with a file for each topic, and share the helpers below.
import shlex
import server/scenarios { CommandResult, run_command, write_file }
import ./model { printable }
import ./pattern

pub const known_names = "vo/cat/hello_01_en.wav\nvo/cat/bye_02_fr.wav\nvo/dog/bark_12_en.wav\n"

pub const icons = "ui/icon_1.png\nui/icon_2.png\nui/icon_4.png\n"

pub const elf_and_orc = "Chars/Elf/elf.mesh\nChars/Orc/orc.mesh\n"

// Under djb2, the first four have one hash, and the next two have another.
pub const colliding_names: List<Text> = ["azaz", "bYaz", "azc8", "c8bY", "x_az", "x_c8", "x_1"]

pub type Few = Int where 1 <= it <= 4

pub fn with_tool(scene: fn()) {
  scenarios.run(main, autostart: false, files: [("known", known_names)], scene)
}

pub fn hash_of(name: Str) -> Text { Algorithm.fnv1a.hash(name).hex(8) }

pub fn refusal(message: Str) -> CommandResult {
  CommandResult { exit_code: 2, stderr: "assetfind: {message}\n" }
}

pub fn brief(rows: [[Str; 4]]) -> Text { rows.map(fields => fields.join("\t") + "\n").join("") }

// Returns the pattern that a name is found in, if it's the first candidate for its hash.
pub fn pattern_that_finds(name: Str, options: Str = "") -> Text? {
  result = run_command("find --names known {options} {hash_of(name)}")
  lines = result.stdout.lines()
  if result.exit_code != 0 or lines[1] != "  1. {name}" { return none }
  lines[2].trim().trim_prefix("fits ")
}

test "hash prints each name's hash" with scenarios {
  with_tool(() => {
    expect run_command("hash foobar a")
      == CommandResult { stdout: "bf9cf968  foobar\ne40c292c  a\n" }
    expect run_command("hash --hash fnv1 a") == CommandResult { stdout: "050c5d7e  a\n" }
    expect run_command("hash --hash md5 a").exit_code == 2
  })
}

test "a name is hashed as its UTF-8 bytes, with no folding of case or slashes" with scenarios {
  expected = """
    00a7c572  ui/OK.png
    23ddc21f  UI\\ok.png
    29b4ddf6  vo/café.wav

    """
  with_tool(() => {
    expect run_command(`hash --hash sdbm ui/OK.png 'UI\ok.png' 'vo/café.wav'`)
      == CommandResult { stdout: expected }
  })
}

test "bad arguments are refused" with scenarios {
  with_tool(() => {
    expect run_command("find -p a") == refusal("there's no hash to look for")
    expect run_command("find 123 -p a") == refusal("123 isn't a hash of 8 hex digits")
    expect run_command(`find 0x1 -p '{a'`) == refusal(`in {a, a brace isn't closed`)
    for option in ["--top 0", "--budget -1", "--table-mib 0", "--table-mib 65536"] {
      expect run_command("find 0x1 -p a {option}").exit_code == 2
    }
  })
}

test "patterns needs a file of names" with scenarios {
  with_tool(() => {
    expect run_command("patterns") == refusal("--names is needed (see --help)")
  })
}

const not_printable = "must be printable UTF-8 (see --help)"

// A file with Windows line endings leaves a carriage return on each, and a terminal doesn't show
// it. An argument has a stand-in for a byte that isn't UTF-8, such as Latin-1's "é".
test "a name or a pattern that can't be printed as it's hashed is refused" with scenarios {
  text = each("a.wav\r", "caf\u{10fee9}.wav")
  with_tool(() => {
    expect run_command("hash '{text}'") == refusal("NAMES: {not_printable}")
    expect run_command("find {hash_of(text)} -p '{text}'") == refusal("--pattern: {not_printable}")
  })
}

test "any text is taken as a name or a pattern, and printed as it is, just if it's printable" (
  odd: Text,
) with scenarios {
  name = "a" + odd.replace("\u{0}", "")  // No argument can have this.
  with_tool(() => {
    hashed = run_command(shlex.join(["hash", name]))
    found = run_command(shlex.join(["find", hash_of(name), "-p", pattern.escaped(name)]))
    if name == printable(name) {
      expect hashed.stdout == "{hash_of(name)}  {name}\n"
        and found.stdout.lines()[1] == "  1. {name}"
    } else {
      expect (hashed.exit_code, hashed.stdout, found.exit_code, found.stdout) == (2, "", 2, "")
    }
  })
}
