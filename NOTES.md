# Notes

## Open questions
- **Which hash does the studio use?** SPEC.md only says that it's simple, reversible and 32 bits
  wide. The default is FNV-1a, and `--hash` has three others. Check with the `hash` command, on a
  name whose hash is known, before trusting a search.
- **Does the game fold case or slashes before it hashes?** We assume not: a name is hashed as its
  UTF-8 bytes. If it does, give the known names in the folded form.

## Rules that must always hold
1. Every name that I'm offered hashes to exactly the value that I asked about.
2. Every name that I'm offered fits the pattern that's printed with it.
3. A name from a narrower pattern is never listed below one from a broader pattern.
4. If the budget cuts a pattern short, I'm told that it's unfinished. Otherwise, no name that
   belongs on my list was missed.
5. The table never outgrows the size that I allow, and the search never spends more than my budget.
6. The estimate of accidental matches counts everything that was tried, so luck doesn't pass for
   evidence.
