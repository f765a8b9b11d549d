# Reviews

## 2027-01-08, of f215d17

Three bugs, none of them in `--brief` itself. No wrong name, wrong order or panic was seen.

### What was tried
- 2,500 random searches of given patterns, against a separate model: all four hashes, ties, up to
  10^12 names and 70,000 hashes, small tables and budgets, and 1 to 64 cores. Planted names were all
  found in finished searches, and small patterns agreed with brute force.
- 7,400 random files of odd names, with braces, bars, `@`, other scripts, CRLF and many copies.
  Names planted in the learned patterns were found, and printed patterns worked in `--pattern`.
- In both, `--brief` gave just the first candidates of the usual output, and the same exit code.
- Files that were empty, cut short, linked, piped, or replaced while being read. The program's own
  output as a report, a report line of 120 MB, a full disk, and the options' largest values.
- The 730,000 names of slow/launch_day.py under each hash, and 200,000 names made of random hex.

### Bugs

**1. A hash that's in color in a report is dropped, with no warning.**

    printf 'error: no asset \033[1m0x792FB870\033[0m\nerror: no asset 0x54AA9B8D\n' |
      tmp/assetfind find --brief --names demo/names.txt --report -

- Right: two lines, the first with `sound/vo/guard/alert_03_pl.wav`, or else a warning. On a terminal
  that report shows two ordinary hashes. NOTES.md says that `0x` with 8 digits counts, and rule 11
  gives each hash a line. A saved console log often has such codes, as does `grep --color=always`.
- Seen: just the line for 54aa9b8d, nothing on standard error, and exit code 0, which says that every
  hash got a candidate. There's a warning only if the whole report has nothing else like a hash.
- A JSON log loses a hash after `\n` or `\t` in the same way. Of the three in
  `{"log":"missing:\n0x792FB870\n0x838FF264","last":"0x54AA9B8D"}`, only the last gets a line.

**2. The search can run for minutes after every list is full.**

    { cat demo/names.txt; echo replays/match_76561198012345678_1767890123.rec; } > tmp/names.txt
    tmp/assetfind find --names tmp/names.txt --report demo/report.log --budget 200000000000

- Right: an answer within a second. All three lists fill at once, and NOTES.md says "When no hash is
  left the search ends". With `--budget 100000000`, the same nine names come in 0.16 s.
- Seen: it spends the whole budget, and prints those nine names after 3 min 10 s. At the default
  budget it takes 6 s and says `UNFINISHED`, which invites a larger budget. The time grows with it.
- A given pattern does it too. With the names of slow/launch_day.py, the hash 792fb870 and
  `props/{@words}/{@words}_{@words}_{@words}_lod{0..9}.mesh`, the list is full in 0.2 s. With
  `--budget 1000000000000`, nothing had been printed when it was stopped after 100 s.

**3. When two files of names with byte-order marks are joined, the second's first name is lost.**

    printf '\357\273\277ui/a.png\n\357\273\277music/theme_1.ogg\n' > tmp/names.txt
    tmp/assetfind find --brief --names tmp/names.txt bafcd90b 4402fb06

- Right: `known` for `music/theme_1.ogg` and `likely` for `music/theme_2.ogg`, as without the second
  mark, or else an error for line 2. That file is what `cat` makes of two such exports. Rule 7 says
  that a name in the file is always found, and README.md that a byte-order mark doesn't count.
- Seen: `none` for both, and no warning. The unseen mark is taken as part of the name.

### For the owner to decide
These are deliberate, or already named in README.md or NOTES.md, but could hurt.

- **Should `--brief` show that a first name has an equal rival?** With `--hash djb2`, the pattern
  `ui/icon_{c0|ar}.png` and 700f4920, the usual list has both names as `likely`. `--brief` has just
  `likely ui/icon_c0.png`, so a script may put the wrong one in the logs.
- **Should a `known` name be trusted outright?** A lost name can share a known one's hash, and then
  nothing is searched. With 730,000 known names, expect that once in three reports of 2,000 lost
  hashes. It happened under fnv1: the lost `props/guvinur/serfanpili.mat` came back as
  `known sound/vo/ja/binmigansin/fundemir_04.wav`. Up to 5 of 1,824 `likely` names were wrong too.
- **Should a report's other ways to write a hash count, or get a warning?** `0x838FF264u`,
  `0x00000000792FB870` and `0xABCDE` are skipped in silence, as is an unpadded hash with no `0x`,
  which is one in 16. So is a part in UTF-16 that follows a part in UTF-8. Meanwhile a date such as
  20270108, or the start of a GUID, gets a line.
- **Should `:upper` and `:title` change letters outside ASCII?** `{@1=élan}/{@1:upper}` spells
  `élan/éLAN`, so the search finishes without finding `élan/ÉLAN`.

## 2027-01-08, second review, of e5825bd

Two more bugs, of which only the first is likely to be met. The code hasn't changed since the review
above, so its three are still open. The search itself gave no wrong answer.

### What was tried
- Repeated options, odd values and hashes, `hash`, `patterns`, and a full or closed standard error.
- 449 searches with sizes drawn from 10^10 to 10^16 names, under all four hashes, with ties, other
  scripts and tables of 1 to 300 MiB. In the 404 that finished, every planted name was found.
- 108,000 real paths of installed software, with some hidden. On 1 to 64 cores, `find` and `patterns`
  printed the same. A bad line got the right number in each part of that file.
- 150 samples of those paths, with all the learned patterns given back by `--pattern`. The output
  was the same to the byte, steps and estimates included.
- The time for names with GUIDs, base64, coordinates, sentences or Japanese, for 2 million names,
  for 3 million words and for 3 million hashes. None took more than 17 s at the default budget.
- The same names or report twice, a game inside its own `dlc/` folder, and results fed back as names.

### Bugs

**1. If `--names` or `--words` is given twice, all but the last file are ignored, with no warning.**

    tmp/assetfind find --brief --names demo/names.txt --names demo/characters.txt ee4b8fcd 792fb870

- Right: `known` for ee4b8fcd and `likely` for 792fb870, as with the two files joined, or else bad
  input. A base game and its add-on can each have a list, and rule 7 says that a name in my file is
  always found. `--report` and `--pattern` do add up. `--help` marks just those as repeatable, but
  nothing says that another file would be dropped.
- Seen: `none` for both, and nothing on standard error. The first file needn't even exist.
- With a large second file the answers are wrong, and not just missing. With sorted.txt from
  slow/launch_day.py there, the hashes of all 56 names in demo/names.txt got other names: 3 `likely`,
  17 `possible` and 36 `doubtful`. The exit code was 0.
- For words, add a second `--words` to README.md's example for a new character, and b85bf41c is lost.

**2. `patterns` panics if a pattern has about 7.7e317 names.** This input is allowed, but was made
for the purpose, and a real file would very rarely hit that size.

    python3 -c 'print("510" + "0" * 315 + ".png")' > tmp/names.txt
    tmp/assetfind patterns --names tmp/names.txt

- Right: the list of patterns. The name has 322 bytes of the 1,024 that are allowed, and with 500 or
  520 in place of 510 it's listed, with the estimate `1.8e308` or `Infinity`.
- Seen: `Panic at src/output.stet:190 "an estimate is never negative"`, no list and exit code 101.

### For the owner to decide
These are deliberate, or follow from README.md or NOTES.md, but could hurt. In the first five, the
answer is `none` with no pattern unfinished and no warning.

- **Should `--words` be tried where a language stands?** With `vo/english/hello.wav` and
  `vo/french/hello.wav` known, `vo/de/hello.wav` is found, but `vo/german/hello.wav` isn't, even with
  `german` in `--words`. Nor is `de-DE` beside `en-US` and `fr-FR`, or `hi` beside `en` and `fr`.
- **Should a word from `--words` also be tried as it's written, and without spaces at its ends?**
  With demo/characters.txt, `McCoy` doesn't find `characters/mccoy/T_McCoy_head.dds`, and `troll`
  with a space after it doesn't find b85bf41c.
- **Should something that only looks like a range be refused?** `{a..z}`, `{00..ff}` and `{-5..5}` are
  each one plain text, so `ui/icon_{a..z}.png` finishes without finding `ui/icon_b.png`.
- **Should a word after the last dot be able to vary?** Unreal's object paths end that way. With
  `Game/Elf/SK_Elf.SK_Elf` and `Game/Orc/SK_Orc.SK_Orc` known, and `troll` in `--words`,
  `Game/Troll/SK_Troll.SK_Troll` isn't found.
- **Should a number with no leading zero in sight be tried unpadded too?** With `fx/frame_10.png` to
  `fx/frame_25.png` known, `fx/frame_9.png` isn't found.
- **Should README.md warn about verdicts in a large report?** They're for one hash, so accidents add
  up when many lost names fit no pattern. For 2,000 hidden real paths, 17 of 262 `likely` names
  were wrong, and 324 of 759 `possible` ones. That agrees with the estimates, but a script that puts
  names back into logs would trust them.
- **Should learning have a limit on memory?** 400,000 names such as `bundles/GUID/SHA1.bundle`, a
  file of 36 MB, give 9.9 million patterns and take 3.9 GB, even with `--budget 0`.
