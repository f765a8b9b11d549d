import ./model { catalog_of, every_match, parsed, room_for }

// The targets are stored, and the table has only just room for them. So the probes are sifted, and
// those that pass may need several tables.
fn sifted_matches(algorithm: Algorithm, text: Text, targets: [u32]) -> List<Int> {
  catalog = catalog_of([parsed(text)])
  entry = catalog.entries[0]
  slot_at = catalog.pieces_of(entry).size - 1
  material = Material.new(catalog, catalog.pieces_of(entry)[slot_at..])
  expect not is_worth_a_table(targets.size, entry.size)

  // A job that costs this much isn't flooded by a few thousand matches.
  job = Job {
    members: [Member { entry, position: 0, slot_at }],
    split: Split { prefixes: 0, count: 0, suffixes: 0 },
    direction: :forward,
    cost: 1 << 21,
  }

  affixes = job.affixes(algorithm, material, targets)
  var room = room_for(targets.size)
  job.run(affixes, algorithm, material, edit room).map(((_, pair)) => pair).sorted()
}

// A name that starts with one "a" can be spelled in two ways.
test "sifting loses nothing at the end of a full row, or where a table fills up" {
  algorithm = each(Algorithm.fnv1a, Algorithm.sdbm)
  text = `{|a}{a|}{1000..2100}`
  targets = List.filled_by(1101, n => algorithm.hash("{if n < 500 { "a" } else { "" }}{1000 + n}"))
  expect sifted_matches(algorithm, text, targets) == every_match(algorithm, parsed(text), targets)
}

test "a job gives up if far too many probes pass its filter" {
  targets = List.filled_by(1101, n => Algorithm.djb2.hash("az{1000 + n}"))
  expect sifted_matches(:djb2, `{az|bY|c8}{1000..2100}`, targets) fails Flooded {}
}
