// Which hashes are picked out of an error report, and when one is refused or named.
import server/scenarios { CommandResult, run_command, write_file }
import ../input
import ../main { brief, hash_of, icons, refusal, with_tool }

fn no_hash_in(report: Str) -> Text { "assetfind: {report}: no hash was found in this report\n" }

test "hashes come from arguments and reports, once each and in order" with scenarios {
  with_tool(() => {
    write_file("log", "missing 0x00000003\nmissing 0x00000001 again\n")
    result = run_command("find 0x1 -p a --report log --report -", input: "00000002, 00000003")
    headings = result.stdout.lines().filter(line => line.contains("0 candidates"))
    expect headings.map(line => line[..8]) == ["00000001", "00000003", "00000002"]
    expect run_command("find -p a -r -", input: "all well") == CommandResult {
      exit_code: 2,
      stderr: no_hash_in("-") + "assetfind: there's no hash to look for\n",
    }
  })
}

test "--brief has a report's hashes once each, after those that were named" with scenarios {
  report = "missing asset 0x5D605F24\nmissing asset 5ce1b39d\nmissing asset 5d605f24\n"
  expected = brief([
    ["5ce1b39d", "likely", "ui/icon_0.png", `ui/icon_{0..9}.png`],
    ["5d605f24", "likely", "ui/icon_7.png", `ui/icon_{0..9}.png`],
  ])
  with_tool(() => {
    write_file("names.txt", icons)
    command = "find --brief --hash djb2 --names names.txt --report - 5ce1b39d"
    expect run_command(command, input: report) == CommandResult { stdout: expected }
  })
}

test "a report's hashes count after color codes and JSON's escapes" with scenarios {
  report = [
    "error: no asset \u{1b}[1m0xB76CFA26\u{1b}[0m",
    "error: no asset \u{1b}[01;31m\u{1b}[K794a1bf3\u{1b}[m\u{1b}[K",
    "error: no asset 0xb4a2a739",
    `{"log":"missing:\n0x890873ac\t5987a4d8\r5ce1cc05 \u001b[31m0x5ffbd0d2\u001b[0m"}`,
    "not hashes: item56bd51eb 0x56bd51ebu 0x0000000056bd51eb\n",
  ].join("\n")

  fits = `ui/icon_{0..9}.png`
  expected = brief([
    ["b76cfa26", "likely", "ui/icon_3.png", fits],
    ["794a1bf3", "likely", "ui/icon_0.png", fits],
    ["b4a2a739", "known", "ui/icon_2.png", "ui/icon_2.png"],
    ["890873ac", "likely", "ui/icon_5.png", fits],
    ["5987a4d8", "likely", "ui/icon_9.png", fits],
    ["5ce1cc05", "likely", "ui/icon_6.png", fits],
    ["5ffbd0d2", "likely", "ui/icon_7.png", fits],
  ])
  with_tool(() => {
    write_file("names.txt", icons)
    expect run_command("find --brief --names names.txt --report -", input: report)
      == CommandResult { stdout: expected }
  })
}

test "a report may have damaged lines" with scenarios {
  with_tool(() => {
    log = concat([[0xff, 0, '\n', 0xff, 0xfe], "00000002"])
    expect run_command("find -p a -r -", input: log).stdout.starts_with("00000002: ")
  })
}

test "a report in UTF-16 with no byte-order mark isn't passed over in silence" with scenarios {
  expected = """
    b76cfa26: 1 candidate, with 1.2e-8 expected by accident
      1. ui/icon_3.png
         fits ui/icon_\{0..9}.png  (10 names)
         likely: 3.0e-9 accidental matches expected up to this pattern

    patterns: 3 finished, 0 unfinished, in 3,098 steps

    """
  with_tool(() => {
    write_file("icons", icons)
    write_file("wide.log", "missing 0x792fb870\r\n".bytes.flat_map(byte => [byte, 0]))
    expect run_command("find -n icons -r wide.log b76cfa26")
      == CommandResult { stdout: expected, stderr: no_hash_in("wide.log") }
  })
}

test "--brief still names a report that has no hash" with scenarios {
  expected = brief([["b76cfa26", "likely", "ui/icon_3.png", `ui/icon_{0..9}.png`]])
  with_tool(() => {
    write_file("names.txt", icons)
    write_file("empty.log", "all is well\n")
    expect run_command("find --brief --names names.txt --report empty.log b76cfa26")
      == CommandResult { stdout: expected, stderr: no_hash_in("empty.log") }
  })
}

test "a report's name can't add a line or a color to its warning" with scenarios {
  with_tool(() => {
    write_file("a\n\u{1b}[1m b", "all is well\n")
    expect run_command("find 0x1 -p a -r 'a\n\u{1b}[1m b'").stderr == no_hash_in(`a\x0a\x1b[1m b`)
  })
}

table ReportLine | text: Str             | hash: Str {
  prose          | "all well, error 0x5" | ""
  wide           | "0\u{0}x\u{0}2\u{0}"  | ""
  blank          | ""                    | ""
  same_hash      | "missing 00000001"    | "00000001"
  other_hash     | "missing 0x00000002"  | "00000002"
}

type FewReports = List<List<ReportLine>> where it.size <= 4

// The first report is standard input. One that only repeats hashes still has some.
test "just the reports that have no hash are named, and nothing else changes" (reports: FewReports)
    with scenarios {
  texts = reports.map(lines => lines.map(line => line.text).join("\n"))
  hashes = reports.flat_map(lines => lines.map(line => line.hash)).join(" ")
  with_tool(() => {
    var options = "", warnings = ""
    for at, lines in reports {
      name = if at == 0 { "-" } else { "log{at}" }
      if at > 0 { write_file(name, texts[at]) }
      options.add(" -r {name}")
      if lines.all(line => line.hash.is_empty()) { warnings.add(no_hash_in(name)) }
    }

    expect run_command("find -p a 0x1{options}", input: texts.first() else "")
      == CommandResult { ..run_command("find -p a 0x1 {hashes}"), stderr: warnings }
  })
}

// Windows PowerShell's `>` writes this.
test "a report in UTF-16 isn't taken for one that has no hashes" with scenarios {
  with_tool(() => {
    write_file("log", concat([[0xff, 0xfe], "00000002\r\n".bytes.flat_map(byte => [byte, 0])]))
    expect run_command("find {hash_of("a")} -p a --report log")
      == refusal("log: a report must be UTF-8, and not UTF-16 or UTF-32")
  })
}

table Encoding | unit_size: Int | is_little_endian: Bool {
  utf8         | 1              | false
  utf16le      | 2              | true
  utf16be      | 2              | false
  utf32le      | 4              | true
  utf32be      | 4              | false
}

// The text is ASCII, and gets a byte-order mark.
fn Encoding.encode(self, text: Str) -> List<u8> {
  if self is :utf8 { return concat([input.byte_order_mark, text]) }

  "\u{feff}{text}".char_list().flat_map(c => {
    unit = u32(Int(c)).be_bytes()[4 - @unit_size..].list()
    if @is_little_endian { unit.reversed() } else { unit }
  })
}

test "a report's hashes are all looked for, or else it's refused" (hashes: List<u32>)
    with scenarios {
  encoding = each(Encoding.all)
  words = hashes.map(hash => hash.hex(8))
  with_tool(() => {
    result = run_command("find 0x1 -p a -r -", input: encoding.encode(words.join("\r\n")))
    if encoding is :utf8 {
      expect words.all(word => result.stdout.contains("{word}: "))
    } else {
      expect result == refusal("-: a report must be UTF-8, and not UTF-16 or UTF-32")
    }
  })
}
