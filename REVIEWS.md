# Reviews

## 2027-01-08, of f215d17

Three bugs, none of them in `--brief` itself. No wrong name, wrong order or panic was seen.

### What was tried
- 2,500 random searches of given patterns, against a separate model: all four hashes, ties, up to
  10^12 names and 70,000 hashes, small tables and budgets, and 1 to 64 cores. Planted names were all
  found in finished searches, and small patterns agreed with brute force.
- 7,400 random files of odd names, with braces, bars, `@`, other scripts, CRLF and many copies.
  Names planted in the learned patterns were found, and printed patterns worked in `--pattern`.
- In both, `--brief` gave just the first candidates of the usual output, and the same exit code.
- Files that were empty, cut short, linked, piped, or replaced while being read. The program's own
  output as a report, a report line of 120 MB, a full disk, and the options' largest values.
- The 730,000 names of slow/launch_day.py under each hash, and 200,000 names made of random hex.

### Bugs

**1. A hash that's in color in a report is dropped, with no warning.**

    printf 'error: no asset \033[1m0x792FB870\033[0m\nerror: no asset 0x54AA9B8D\n' |
      tmp/assetfind find --brief --names demo/names.txt --report -

- Right: two lines, the first with `sound/vo/guard/alert_03_pl.wav`, or else a warning. On a terminal
  that report shows two ordinary hashes. NOTES.md says that `0x` with 8 digits counts, and rule 11
  gives each hash a line. A saved console log often has such codes, as does `grep --color=always`.
- Seen: just the line for 54aa9b8d, nothing on standard error, and exit code 0, which says that every
  hash got a candidate. There's a warning only if the whole report has nothing else like a hash.
- A JSON log loses a hash after `\n` or `\t` in the same way. Of the three in
  `{"log":"missing:\n0x792FB870\n0x838FF264","last":"0x54AA9B8D"}`, only the last gets a line.

**2. The search can run for minutes after every list is full.**

    { cat demo/names.txt; echo replays/match_76561198012345678_1767890123.rec; } > tmp/names.txt
    tmp/assetfind find --names tmp/names.txt --report demo/report.log --budget 200000000000

- Right: an answer within a second. All three lists fill at once, and NOTES.md says "When no hash is
  left the search ends". With `--budget 100000000`, the same nine names come in 0.16 s.
- Seen: it spends the whole budget, and prints those nine names after 3 min 10 s. At the default
  budget it takes 6 s and says `UNFINISHED`, which invites a larger budget. The time grows with it.
- A given pattern does it too. With the names of slow/launch_day.py, the hash 792fb870 and
  `props/{@words}/{@words}_{@words}_{@words}_lod{0..9}.mesh`, the list is full in 0.2 s. With
  `--budget 1000000000000`, nothing had been printed when it was stopped after 100 s.

**3. When two files of names with byte-order marks are joined, the second's first name is lost.**

    printf '\357\273\277ui/a.png\n\357\273\277music/theme_1.ogg\n' > tmp/names.txt
    tmp/assetfind find --brief --names tmp/names.txt bafcd90b 4402fb06

- Right: `known` for `music/theme_1.ogg` and `likely` for `music/theme_2.ogg`, as without the second
  mark, or else an error for line 2. That file is what `cat` makes of two such exports. Rule 7 says
  that a name in the file is always found, and README.md that a byte-order mark doesn't count.
- Seen: `none` for both, and no warning. The unseen mark is taken as part of the name.

### For the owner to decide
These are deliberate, or already named in README.md or NOTES.md, but could hurt.

- **Should `--brief` show that a first name has an equal rival?** With `--hash djb2`, the pattern
  `ui/icon_{c0|ar}.png` and 700f4920, the usual list has both names as `likely`. `--brief` has just
  `likely ui/icon_c0.png`, so a script may put the wrong one in the logs.
- **Should a `known` name be trusted outright?** A lost name can share a known one's hash, and then
  nothing is searched. With 730,000 known names, expect that once in three reports of 2,000 lost
  hashes. It happened under fnv1: the lost `props/guvinur/serfanpili.mat` came back as
  `known sound/vo/ja/binmigansin/fundemir_04.wav`. Up to 5 of 1,824 `likely` names were wrong too.
- **Should a report's other ways to write a hash count, or get a warning?** `0x838FF264u`,
  `0x00000000792FB870` and `0xABCDE` are skipped in silence, as is an unpadded hash with no `0x`,
  which is one in 16. So is a part in UTF-16 that follows a part in UTF-8. Meanwhile a date such as
  20270108, or the start of a GUID, gets a line.
- **Should `:upper` and `:title` change letters outside ASCII?** `{@1=élan}/{@1:upper}` spells
  `élan/éLAN`, so the search finishes without finding `élan/ÉLAN`.
