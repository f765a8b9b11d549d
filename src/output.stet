// The text that the commands print.
import big
import parallel
import ./catalog { Catalog }
import ./findings { Attempt, Findings }
import ./pattern { escaped }
import ./shortlist { Shortlist }

// A small budget can leave thousands of patterns unfinished.
const unfinished_shown = 5

// The amount times ten to a power. That's 0 unless the amount is near the largest float.
type Estimate { amount: F64, tens: Size = 0 }

// A name that has nothing to do with a hash still matches it once in 2^32 tries. This is how many
// such matches to expect among so many names.
fn accidents(names: big.Integer) -> Estimate {
  // A float holds 1,000 bits with room to spare, and each bit past those is 0.30103 of a digit.
  tens = max(names.magnitude.bit_length() - 1000, 0) * 30_103 / 100_000
  divisor = big.Integer.from_int(10).pow(tens).shl(32)
  Estimate { amount: names.divide_to_float(divisor) else panic("the amount fits a float"), tens }
}

fn verdict(expected: Estimate) -> Str {
  if expected.amount < 0.01 { return "likely" }
  if expected.amount < 0.25 { "possible" } else { "doubtful" }
}

pub fn findings_text(findings: Findings, is_verbose: Bool) -> Text {
  claim findings.unfinished_count == 0 or is_marked(result.bytes)

  sections =
    parallel.map(findings.shortlists, shortlist => "{shortlist_text(shortlist, findings)}\n")
  "{sections.join("")}{summary_text(findings, is_verbose)}\n"
}

// Its last line has no ending.
pub fn summary_text(findings: Findings, is_verbose: Bool) -> Text {
  claim findings.unfinished_count == 0 or is_marked(result.bytes)

  (finished_count, unfinished_count) = (findings.finished_count(), findings.unfinished_count)
  var text =
    "patterns: {finished_count.with_commas()} finished, {unfinished_count.with_commas()} unfinished"
  text.add(", in {counted(findings.steps_spent, "step")}")

  hidden_count = if is_verbose { 0 } else { max(unfinished_count - unfinished_shown, 0) }
  for rank in (if is_verbose { 0 } else { finished_count })
      ..findings.attempt_count() - hidden_count {
    text.add("\n  {attempt_text(findings.attempt(rank))}")
  }

  if is_verbose and findings.has_abandoned {
    text.add("\n  {attempt_text(findings.attempt(finished_count))}, left once every list was full")
  }

  if hidden_count > 0 {
    text.add("\n  and {hidden_count.with_commas()} more, which --verbose lists")
  }

  text
}

fn shortlist_text(shortlist: Shortlist, findings: Findings) -> Text {
  claim every candidate in shortlist.candidates {
    candidate.rank < findings.finished_count()
      or findings.is_abandoned(candidate.rank)
      or is_marked(result.bytes)
  }

  var text = "{shortlist.target.hex(8)}: {counted(shortlist.size(), "candidate")}"
  if shortlist.is_full() {
    text.add(", and a higher --top may list more")
  } else if findings.attempt_count() > 0 or findings.known_count > 0 {
    total = findings.names_tried(shortlist.target, findings.attempt_count_for(shortlist))
    text.add(", with {rounded(accidents(big.Integer.from_i128(total)))} expected by accident")
  }

  text.add("\n")
  for at, name in shortlist.known {
    expected = accidents(big.Integer.from_int(findings.known_count))
    text.add(candidate_text(at + 1, name, "{escaped(name)}  (known name)", expected))
  }

  for at, candidate in shortlist.candidates {
    attempt = findings.attempt(candidate.rank, shortlist.target)
    against = findings.names_against(shortlist.target, candidate.rank)
    number = shortlist.known.size + at + 1
    text.add(candidate_text(number, candidate.name, attempt_text(attempt), accidents(against)))
  }

  text
}

fn candidate_text(number: Int, name: Str, fits: Str, expected: Estimate) -> Text {
  var text = "  {number}. {name}\n"
  text.add("     fits {fits}\n")
  text.add(
    "     {verdict(expected)}: {rounded(expected)} accidental matches expected up to this pattern\n"
  )
  text
}

pub spec fn is_marked(text: [u8]) -> Bool { text.contains("(UNFINISHED: ") }

fn attempt_text(attempt: Attempt) -> Text {
  claim attempt.status is :finished | :abandoned or is_marked(result.bytes)

  size = names_text(attempt.size)
  :unfinished(names_tried) = attempt.status else return "{attempt.text}  ({size})"
  tried = count_text(big.Integer.from_i128(names_tried))
  "{attempt.text}  (UNFINISHED: tried {tried} of {size})"
}

// One line for each hash, about the name that `shortlist_text` lists first.
pub fn brief_text(findings: Findings) -> Text {
  claim any lines: List<Text> {
    result == lines.join("")
      and lines.size == findings.shortlists.size
      and every at, line in lines { is_line_for(line.bytes, findings.shortlists[at]) }
  }

  parallel.map(findings.shortlists, shortlist => brief_line(shortlist, findings)).join("")
}

spec fn is_line_for(line: [u8], shortlist: Shortlist) -> Bool {
  hash = shortlist.target.hex(8)
  if shortlist.size() == 0 { return has_fields(line, hash, "none", "", "") }
  if shortlist.known.size > 0 {
    return has_fields(line, hash, "known", shortlist.known[0], escaped(shortlist.known[0]))
  }

  (name, fits) = (shortlist.candidates[0].name, shortlist.candidates[0].pattern.text)
  has_fields(line, hash, "likely", name, fits)
    or has_fields(line, hash, "possible", name, fits)
    or has_fields(line, hash, "doubtful", name, fits)
}

spec fn has_fields(line: [u8], first: [u8], second: [u8], third: [u8], fourth: [u8]) -> Bool {
  line == first + ['\t'] + second + ['\t'] + third + ['\t'] + fourth + ['\n']
    and every field in [first, second, third, fourth] {
      not field.has('\t') and not field.has('\n')
    }
}

fn brief_line(shortlist: Shortlist, findings: Findings) -> Text {
  claim is_line_for(result.bytes, shortlist)

  hash = shortlist.target.hex(8)
  if shortlist.known.first() is some(name) { return line_of(hash, "known", name, escaped(name)) }

  best = shortlist.candidates.first() else return line_of(hash, "none", "", "")
  against = findings.names_against(shortlist.target, best.rank)
  line_of(hash, verdict(accidents(against)), best.name, best.pattern.text)
}

// Names and patterns are printable, so nothing has to be quoted.
type Field = Text where not it.has('\t') and not it.has('\n')

fn line_of(hash: Field, verdict_word: Field, name: Field, fits: Field) -> Text {
  claim has_fields(result.bytes, hash.bytes, verdict_word.bytes, name.bytes, fits.bytes)

  "{hash}\t{verdict_word}\t{name}\t{fits}\n"
}

pub fn patterns_text(catalog: Catalog) -> Text {
  rows = parallel.map(catalog.entries, entry => {
    size = catalog.size_of(entry)
    pattern_row(count_text(size), rounded(accidents(size)), catalog.text_of(entry))
  })

  var text = pattern_row("names", "by accident", "pattern") + rows.join("") + "\n"
  catalog.each_list((name, choices) => text.add("@{name} = {choices.join("|")}\n"))
  text
}

fn pattern_row(names: Str, estimate: Str, pattern: Str) -> Text {
  "{names.pad_start(15)}  {estimate.pad_start(11)}  {pattern}\n"
}

fn counted(count: Int, noun: Str) -> Text {
  "{count.with_commas()} {noun}{if count == 1 { "" } else { "s" }}"
}

fn names_text(count: big.Integer) -> Text {
  if count.to_int() == 1 { "1 name" } else { "{count_text(count)} names" }
}

// A count of a trillion or more is cut to its first two digits.
fn count_text(count: big.Integer) -> Text {
  digits = count.decimal()
  if digits.size <= 12 {
    digits.with_commas()
  } else {
    "{digits[..1]}.{digits[1..2]}e{digits.size - 1}"
  }
}

// Writes an estimate with two significant digits.
fn rounded(estimate: Estimate) -> Text {
  x = estimate.amount
  if x == 0.0 { return "0" }

  // From 9.95 up, the digits round to 10, which belongs with the next exponent.
  exponent = (x / 0.995).log10().floor().to_int() else panic("an estimate is never negative")
  if -3 <= exponent <= 1 { return x.to_fixed(1 - exponent) }
  "{(x / F64(10).powi(exponent)).to_fixed(1)}e{exponent + estimate.tens}"
}
