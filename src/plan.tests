import ./model { Pieces, catalog_of, parsed, pattern_of }

const plenty = 1_000_000_000

fn plan_for(digits: Size, target_count: Size, capacity: Capacity, steps: Steps) -> Plan {
  choose(parsed(`{0..9}`.repeat(digits)), target_count, capacity, steps)
}

test "the halves meet near the middle, and the smaller one is stored" {
  expect plan_for(9, 1, plenty, plenty)
    == Plan { cut: 5, stored: :suffixes, block_size: 10_000, least_steps: 260_000 }
}

test "more targets move the cut toward the end" {
  expect plan_for(3, 100_000, plenty, plenty)
    == Plan { cut: 3, stored: :prefixes, block_size: 1000, least_steps: 116_000 }
}

test "a small table is filled, and used several times" {
  expect plan_for(9, 1, 500, plenty).block_size == 500
}

test "a budget that can't finish the pattern isn't all spent on the table" {
  expect plan_for(9, 1, plenty, 3200).block_size == 100
}

test "a pattern that's too large to count still gets a full table" {
  expect plan_for(60, 1, 1_000_000, plenty).block_size == 1_000_000
}

test "a price is the steps of the plan that's chosen" (ends: List<u8>, targets: u8, entries: u16) {
  pattern = parsed(ends.first_items(4).map(end => "\{0..{end % 10}{end / 10 % 2 * 9}}_").join(""))
  catalog = catalog_of([pattern])
  (target_count, capacity) = (1 + Int(targets), 1 + Int(entries))
  steps = price(catalog, catalog.entries[0], target_count, capacity) else panic("it's small")
  expect F64(steps) == cheapest(pattern, target_count, capacity).steps
}

test "a tied pattern's price is the steps of its plan too" (
  pieces: Pieces,
  targets: u8,
  entries: u8,
) {
  pattern = pattern_of(pieces)
  catalog = catalog_of([pattern])
  (target_count, capacity) = (1 + Int(targets) % 20, 1 + Int(entries))
  steps = price(catalog, catalog.entries[0], target_count, capacity) else panic("it's small")
  expect F64(steps) == cheapest(pattern, target_count, capacity).steps
}

test "a tie is filled if that's cheaper than trying each name, and is priced so" {
  (text, cut, steps) = each(
    (`{@1=a|b|c}{0..999}{000..999}{@1}`, 2, 3 * 17 * 1000),
    (`{000..999}{0..999}{@1=a|b|c}{@1}`, 1, 3 * 17 * 1000),
    (`{@1=000..999}{0..9}{@1}`, 3, 16 + 10_000),
  )

  catalog = catalog_of([parsed(text)])
  expect choose(parsed(text), 1, plenty, plenty).cut == cut
  expect price(catalog, catalog.entries[0], 1, plenty) == steps
}
