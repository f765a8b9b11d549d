# Notes

## Rules that must always hold
1. Every name that I'm offered hashes to exactly the value that I asked about.
2. Every name that I'm offered fits the pattern that's printed with it. Each repeat in it is what
   was chosen at its label, in the stated case.
3. A name from a narrower pattern is never listed below one from a broader pattern. A tied pattern
   is ranked by its true size.
4. If the budget cuts a pattern short, I'm told that it's unfinished. Otherwise, tied or not, it has
   missed no name that belongs on my list. The learned patterns aren't searched for a known name's
   hash.
5. The tables of all the cores together never outgrow the size that I allow, and the search never
   spends more than my budget.
6. The estimate of accidental matches counts everything that was tried, with a tied pattern at its
   true size, so luck doesn't pass for evidence.
7. A hash whose name is in my file always gets a known name first, whatever the budget.
8. Without `--pattern`, adding known hashes to a search changes nothing in the other hashes' lists
   or in the summary.
9. With `--brief`, every hash that I ask about gets exactly one line, of four fields. Its name is
   the one that the same command lists first without `--brief`.
10. Every name and word in every file that I give is used, or I'm told which line is bad.
11. A report with color codes or `\n`, `\r` or `\t` before its hashes gives every hash that it would
    with spaces there.
12. A search that stops because my lists are full gives the same names, and no better verdicts, than
    one that goes on.

## Other rules

### Reading
- A name is hashed as its UTF-8 bytes, with no folding of case or slashes.
- In a report, a hash also counts directly after the two characters `\n`, `\r` or `\t`, and after a
  color code. That's `[`, any digits and semicolons, and `m` or `K`, whatever stands before it. A
  word of 8 hex digits counts even inside a color code.
- A report in which no hash is found is named on standard error, which doesn't change the exit code.
  One that starts with the byte-order mark of UTF-16 or UTF-32 is bad input.
- `--names` and `--words` can be repeated, and their files count as one list, in the order given. A
  bad line is reported by its own file's name and its number there.
- In those files, blank lines are skipped, and so are byte-order marks at the start of any line. Any
  other line is bad input if it has more than 1,024 bytes besides those marks and its ending, if it
  isn't printable UTF-8, or if it has a mark anywhere else. The first of those faults is reported.
- A pattern that isn't printable UTF-8 is bad input, and so is such a name given to `hash`.

### Patterns
- A range has at most six digits. Longer numbers are written as ranges side by side.
- `@given`, `@Given` and `@GIVEN` exist only if `--words` has a word.
- A repeat with no such label before it, a label given twice, a label other than 1 to 9, a case
  other than `lower`, `upper` or `title`, and a repeat among other choices are bad input. So are a
  label that isn't at the start of its slot, and a repeat as a labeled slot's only choice.
- A pattern's breadth is the number of ways to fill its slots, to which a repeat adds nothing. So a
  name that can be spelled in two ways, or by two patterns, counts twice in the estimate. It's
  listed once, under the narrowest.
- Patterns of equal breadth rank in the order that they were learned or given. Learned ties come
  after the untied patterns, in the order that their groups are first seen.

### Learning
- Learned patterns keep a known name's separators, extension and number of words.
- A learned number runs from 0 to about half as far again as the highest that was seen, and is
  padded to the shortest. It doesn't gain a group of three digits, so 998 leads to 999 and not to
  1000.
- A language is a common code or English name at the end of a folder's name or a file's stem, with
  an optional region, as in `pt-BR`. Any other, including `hi`, `id` and `no`, is learned as a word.
- A known name with more than 100 words isn't tried with other words in their place, apart from its
  tied words. If its file's name has no more than 100, those still are.
- Known names form a group for ties if they have the same separators, extension and kinds of part,
  and repeat a word or a language at just the same places. One name is enough, and a name is in one
  group.
- A word repeats in any case of its ASCII letters, and a language only exactly. A word isn't tied to
  a language that's spelled the same. Numbers and extensions aren't tied.
- A name's first nine ties are those whose first places come first. Each is tied at all its places,
  and any other word or language that repeats varies freely. Their labels count from 1, and a repeat
  names its case only if it differs from the first's.
- A group gives a pattern with what it has at each place, unless that has just one name. So it has
  just its own languages, where an untied pattern has `@languages`. For each tied word it then gives
  one with `@given`, if there's such a list, and one with `@words`, in the first place's case. Last,
  for each tied language, it gives one with `@all_languages`.

### The budget and the tables
- The budget is shared by all the hashes, and goes to the narrowest patterns first. It doesn't cover
  reading and learning. A pattern that it never reached is unfinished too.
- Steps are what a plain join of each pattern in turn would take. The real search may look ahead of
  where the budget ends, but reports only what those steps pay for.
- Matches aside, finishing a tied pattern costs no more than one plain pattern for each way to fill
  its labeled slots. If the table has room for the hashes, it also costs no more than a step for
  each name and 16 for each hash.
- A pattern that's cut short may have had more names tried for one hash than for another. Each
  hash's list and estimates give its own count, and the summary gives the average. The pattern is
  marked unfinished on every list, even for a hash that had all of its names tried.
- The lists of states that feed the tables, and the matches that are waiting to be ranked, come on
  top of `--table-mib`. So does the table for reading the known names, which has 16 bytes for each
  hash.

### Full lists
- A hash whose list is full isn't sought in broader patterns. When every list is full, the remaining
  patterns count as neither finished nor unfinished, and so does one that's abandoned. `--verbose`
  lists that one as "left once every list was full".
- A pattern is too broad to finish for full lists if its steps and the narrower patterns' come to
  more than the default budget, however large my own is. But one that takes at most a tenth of the
  default is quick, and is still finished if my budget covers it. So with full lists, a search on
  the default budget or more never says `UNFINISHED`.
- A pattern is never abandoned on a guess. That happens at the first match at which every list is
  full and it's sure to be too broad, and its steps are charged up to there. If a budget below the
  default runs out before then, the pattern is unfinished, even though the lists are full.

### Printing
- Known names cost no steps. Several with one hash come in the file's order, up to `--top`, and
  before any names from a `--pattern`. Without that option, the hash's estimates count just the known
  names.
- Every known name was a chance for an accident, so they all count in each estimate. One that's on
  several lines is listed once, but counts for each line.
- Names from one pattern are in no particular order, but the same command always prints the same
  thing.
- An estimate has two digits, however large it is.
- A known name's `fits` line writes it as a pattern, so an opening brace in it is doubled. So does
  the last field of its `--brief` line.
- `--brief` quotes nothing, and changes neither the search nor the exit code. Giving it with
  `--verbose` is bad input.
- With the verdict `none`, the last two fields are empty. A pattern can spell the empty name, so
  only that verdict means that there's no candidate.
- If the output can't be written, the exit code is 2, or 101 from `hash`.
