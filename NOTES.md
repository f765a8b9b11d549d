# Notes

## Rules that must always hold
1. Every name that I'm offered hashes to exactly the value that I asked about.
2. Every name that I'm offered fits the pattern that's printed with it. Each repeat in it is what was
   chosen at its label, in the stated case.
3. A name from a narrower pattern is never listed below one from a broader pattern. A tied pattern
   is ranked by its true size.
4. If the budget cuts a pattern short, I'm told that it's unfinished. Otherwise, tied or not, it has
   missed no name that belongs on my list. The learned patterns aren't searched for a known name's
   hash.
5. The tables of all the cores together never outgrow the size that I allow, and the search never
   spends more than my budget.
6. The estimate of accidental matches counts everything that was tried, with a tied pattern at its
   true size, so luck doesn't pass for evidence.
7. A hash whose name is in my file always gets a known name first, whatever the budget.
8. Without `--pattern`, adding known hashes to a search changes nothing in the other hashes' lists or
   in the summary.
9. With `--brief`, every hash that I ask about gets exactly one line, of four fields. Its name is the
   one that the same command lists first without `--brief`.
10. Every name and word in every file that I give is used, or I'm told which line is bad.
11. A report with color codes or `\n`, `\r` or `\t` before its hashes gives every hash that it would
    with spaces there.
12. A search that stops because my lists are full gives the same names, and no better verdicts, than
    one that goes on.

## Other rules
- A name is hashed as its UTF-8 bytes, with no folding of case or slashes.
- The budget counts steps and not time, so that every machine gives the same answer.
- A pattern's breadth is the number of ways to fill its slots, so a name that can be spelled in two
  ways, or by two patterns, counts twice in the estimate. It's listed once, under the narrowest.
- Patterns of equal breadth rank in the order that they were learned or given. Names from one pattern
  are in no particular order, but the same command always prints the same thing.
- The budget is shared by all the hashes, and goes to the narrowest patterns first. It doesn't cover
  reading and learning. A pattern that it never reached is unfinished too.
- A pattern that's cut short may have had more names tried for one hash than for another. Each hash's
  list and estimates give its own count, and the summary gives the average. The pattern is marked
  unfinished on every list, even for a hash that had all of its names tried.
- Steps are what a plain join of each pattern in turn would take. The real search is mostly much
  quicker, and may look ahead of where the budget ends (README.md says how far), but reports only what
  those steps pay for.
- `--table-mib` is shared by the tables of all the cores. The lists of states that feed them, and the
  matches that are waiting to be ranked, come on top of it. It doesn't cover reading the known names,
  which takes a table of 16 bytes for each hash, or learning.
- A hash whose list is full is left out of broader patterns. When no hash is left the search ends,
  and the remaining patterns count as neither finished nor unfinished.
- A pattern is too broad to finish for full lists if its steps and the narrower patterns' come to more
  than the default budget. But one that takes at most a tenth of the default is quick, and is still
  finished if my own budget covers it. So with full lists, a search on the default budget or more
  never says `UNFINISHED`.
- A pattern is never left on a guess, even if counting its matches takes several seconds. It's left
  at the first match at which every list is full and it's sure to be too broad, and its steps are
  charged up to there. If a budget below the default runs out before then, the pattern is unfinished,
  even though the lists are full.
- Every known name was a chance for an accident, so they all count in each estimate. One that's on
  several lines is listed once, but counts for each line.
- A known name's `fits` line writes it as a pattern, so an opening brace in it is doubled. So does
  the last field of its `--brief` line.
- A pattern can spell the empty name, so an empty field in a `--brief` line doesn't mean that there's
  no candidate. Only the verdict `none` does.
- Matches aside, finishing a tied pattern costs no more than one plain pattern for each way to fill its
  labeled slots. If the table has room for the hashes, it also costs no more than a step for each
  name and 16 for each hash.
- A repeat with no such label before it, a label given twice, a label other than 1 to 9, a case other
  than `lower`, `upper` or `title`, and a repeat among other choices are bad input. So are a label
  that isn't at the start of its slot, and a repeat as a labeled slot's only choice.
- Learned patterns keep a known name's separators, extension and number of words.
- Known names form a group for ties if they have the same separators, extension and kinds of part, and
  repeat a word or a language at just the same places. One name is enough, and a name is in one group.
- A word repeats in any case of its ASCII letters, and a language only exactly. A word isn't tied to a
  language that's spelled the same. Numbers and extensions aren't tied.
- A name's first nine ties are those whose first places come first. Each is tied at all its places, and
  any other word or language that repeats varies freely.
- A group gives a pattern with what it has at each place, unless that has just one name. For each tied
  word it then gives one with `@given`, if there's such a list, and one with `@words`, in the first
  place's case. Last, for each tied language, it gives one with `@all_languages`.
- A learned tie has just its group's own languages, where an untied pattern has `@languages`.
- Learned ties rank after the untied patterns of equal size, in the order that their groups are first
  seen. Their labels count from 1, and a repeat names its case only if it differs from the first's.
- A known name with more than 100 words isn't tried with other words in their place, apart from its
  tied words. If its file's name has no more than 100, those still are.
- A learned number runs from 0 to about half as far again as the highest that was seen. It doesn't
  gain a group of three digits, so 998 leads to 999 and not to 1000. It's padded to the shortest
  that was seen, so 10 and 25 lead to 07 and not to 7.
- A word is tried in small letters, in capitals and with one capital. So `McCoy` in `--words` isn't
  tried as it's written. `@given`, `@Given` and `@GIVEN` exist only if `--words` has a word.
- A language is a common code or English name at the end of a folder's name or a file's stem, with an
  optional region, as in `pt-BR`. Any other, including `hi`, `id` and `no`, is learned as a word.
- A range in a pattern has at most six digits. Longer numbers are written as ranges side by side.
- Hashes are hexadecimal. In a report, any word of 8 hex digits counts, even a date such as 20270108,
  and even inside a color code. A report that starts with the byte-order mark of UTF-16 or UTF-32 is
  an error. Without that mark, it's named as a report with no hash.
- Blank lines in a file of names or words are skipped. A line that isn't printable UTF-8 is an error,
  and so is such a pattern, or such a name given to `hash`.
- A line with several faults is reported as too long, or else as unprintable, before a byte-order mark
  inside it is.
