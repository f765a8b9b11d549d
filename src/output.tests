import random
import ./model { catalog_of, parsed }
import ./search { Limits }

test "estimates have two digits" {
  estimates = [0.0, 2.33e-10, 9.99e-6, 0.00123, 0.0999, 1.0, 42.4, 99.9, 3.1e20]
  expect estimates.map(amount => rounded(Estimate { amount })).join(" ")
    == "0 2.3e-10 1.0e-5 0.0012 0.10 1.0 42 1.0e2 3.1e20"
}

// The larger estimates are written with an exponent, and floats end at about 1.8e308.
test "an estimate is right to two digits, however large its pattern is" (lead: u16, zeros: u16) {
  (first, ten) = (100 + Int(lead) % 900, big.Integer.from_int(10))
  for count in [11 + Int(zeros) % 1000, 305 + Int(zeros) % 15] {
    catalog = catalog_of([parsed("\{1..{first}}" + `{0..9}`.repeat(count))])
    estimate = patterns_text(catalog).lines()[1].words().list()[1]
    expect estimate.bytes is ['1'..='9', '.', '0'..='9', 'e', _, ..]

    // In names, the error is at most half of the second digit's unit.
    digits = "{estimate[..1]}{estimate[2..3]}".to_int() else panic("they're digits")
    exponent = estimate[4..].to_int() else panic("the exponent is a number")
    unit = ten.pow(exponent - 1).mul_int(1 << 32)
    error = unit.mul_int(digits).sub(ten.pow(count).mul_int(first)).abs()
    expect error.mul_int(2).compare(unit) <= 0
  }
}

test "counts are exact below a trillion" {
  counts = [1, 999_999_999_999, 1_290_000_000_000].map(n => names_text(big.Integer.from_int(n)))
  expect counts.join("; ") == "1 name; 999,999,999,999 names; 1.2e12 names"
}

test "random hashes get as many matches as the estimate says, even from an unfinished search" {
  var rng = random.new(1)
  targets = List.filled_by(2000, _ => u32.wrap(rng.next()))
  patterns =
    ["music", "voice"].map(folder => parsed(folder + `/{0..999}_{0..999}_{0..39}_{0..24}.wav`))
  (steps, finished_count) = each((100_000_000, 2), (20_000_000, 1))
  findings = search.search(:fnv1a, catalog_of(patterns), targets, Limits {
    steps,
    table_entries: 1 << 20,
    candidates: 100,
  })

  expect findings.finished_count() == finished_count

  // The count should be within three standard deviations of a Poisson distribution's mean.
  expected =
    accidents(big.Integer.from_i128(targets.sum(target => findings.names_tried(target, 2)))).amount
  found = findings.shortlists.sum(shortlist => shortlist.candidates.size)
  expect F64(found).is_near(expected, 3.0 * expected.sqrt())
}
