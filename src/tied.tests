import sim
import ./model { Pieces, catalog_of, every_match, parsed, room_for, some_hashes, text_of }

// A cost that allows the most tasks, and any number of matches.
const vast = 1 << 40

fn expect_brute_force(algorithm: Algorithm, text: Text, targets: [u32], most_in_chunk: Int) {
  catalog = catalog_of([parsed(text)])
  entry = catalog.entries[0]
  expected = every_match(algorithm, parsed(text), targets)
  var room = room_for(1 << 20)
  for cut in 0..=catalog.pieces_of(entry).size {
    job = TiedJob.new(catalog, entry, cut, vast, most_in_chunk)
    var matches = List<Int>()
    for task in 0..job.task_count { matches.append(job.run(task, algorithm, targets, edit room)) }
    expect matches.sorted() == expected
  }
}

test "at any cut, and with chunks of any size, it finds what brute force finds" (
  algorithm: Algorithm,
  pieces: Pieces,
  most_in_chunk: u8,
) {
  text = text_of(pieces)
  targets = some_hashes(algorithm, [text], 1 + Sim.below(5))
  expect_brute_force(algorithm, text, targets, 1 + Int(most_in_chunk) % 40)
}

test "each lane can take its own choice of a labeled slot, and of its repeats" {
  text = `{a|B}{@1=Éa|bC||1..70}/{@2=x|Yy}{@1:upper}{00..19}{@2:title}{@1}`
  algorithm = each(Algorithm.fnv1a, Algorithm.sdbm)
  targets =
    ["aÉa/xÉA00XÉa", "B70/Yy7019Yy70", "B/x07X", "abC/YyBC10YybC"].map(name => algorithm.hash(name))
  expect every_match(algorithm, parsed(text), targets).size == 4
  expect_brute_force(algorithm, text, targets, each(50, 500, chunk_size))
}

test "a repeat's texts are its own leader's, in its own case" {
  catalog = catalog_of([parsed(`{@1=a|B}{@2=c|D}` + `{@1}{@1:upper}{@2:upper}`.repeat(50))])
  job = TiedJob.new(catalog, catalog.entries[0], 152, vast)
  texts = job.prefix_texts().map(spans => {
    spans.value
      .map(span => catalog.texts.whole().bytes[span.start..][..span.size].utf8_lossy())
      .join("")
  })

  expect texts.join(" ") == "aB cD" + " aB AB CD".repeat(50)
}
