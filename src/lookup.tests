import ./model { catalog_of, every_match, parsed, room_for, some_hashes }
import ./meeting { Member, Split }

test "it finds what brute force finds" {
  algorithm = each(Algorithm.all)
  slot = each(`{1..600}`, `{é|ü||00..519}`)
  texts = [`{a|bc}/` + slot + `_{x|yz}`, `d` + slot + `{|0}`]
  catalog = catalog_of(texts.map(text => parsed(text)))
  targets = some_hashes(algorithm, texts, 30)

  // A lookup doesn't use a job's split, direction or cost.
  jobs = [(0, 2), (1, 1)].map(((position, slot_at)) => Job {
    members: [Member { entry: catalog.entries[position], position, slot_at }],
    split: Split { prefixes: 0, count: 0, suffixes: 0 },
    direction: :forward,
    cost: 0,
  })

  wide = Wide.new(catalog, jobs[0].slot(catalog))
  var room = room_for(1000)
  found = run(jobs, wide, algorithm, Material.new(catalog), targets, edit room).sorted()
  expect found == [0, 1].flat_map(
    at => every_match(algorithm, parsed(texts[at]), targets).map(pair => (Size(at), pair))
  )
}
