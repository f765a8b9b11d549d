import sim
import ./model { catalog_of, every_match, parsed, room_for, some_hashes }

const slots = [`{0..9}`, `{|a|aa}`, `{az|bY|c8}`, "sfx/", `{é|ü}`]

fn expect_brute_force(
  algorithm: Algorithm,
  text: Text,
  target_count: Int,
  quarters: Quarters,
  take room: Room,
) {
  catalog = catalog_of([parsed(text)])
  targets = some_hashes(algorithm, [text], target_count)
  matches = quarters.run(algorithm, Material.new(catalog), catalog.entries[0], targets, edit room)
  expect matches.sorted() == every_match(algorithm, parsed(text), targets)
}

test "wherever a pattern is cut, it finds what brute force finds" (
  algorithm: Algorithm,
  stored: Side,
) {
  text = sim.one_of(slots) + sim.one_of(slots) + "_" + sim.one_of(slots) + sim.one_of(slots)
  cuts = List.filled_by(3, _ => Sim.below(parsed(text).slots.size + 1)).sorted()
  quarters = Quarters {
    first_cut: cuts[0],
    middle: cuts[1],
    last_cut: cuts[2],
    stored,
    class_bits: 8 + Sim.below(2),
  }

  expect_brute_force(algorithm, text, 1 + Sim.below(5), quarters, room_for(1000))
}

test "nothing is lost where a batch or a table fills up" {
  set_time_limit(120s)

  // The targets are the outer quarter, so that a class has long runs.
  (stored, room_size) = each((Side.prefixes, 2), (Side.suffixes, 500))
  var room = room_for(room_size)
  algorithm = Algorithm.fnv1a
  pattern = parsed(`{0..9}{a|b|c|d|e|f|g}_{0..9}{0..7}`)
  catalog = catalog_of([pattern])
  targets = Set.of(model.every_name(pattern).map(name => algorithm.hash(name))).keys()
  quarters = Quarters { first_cut: 1, middle: 2, last_cut: 5, stored, class_bits: 8 }
  matches = quarters.run(algorithm, Material.new(catalog), catalog.entries[0], targets, edit room)
  expect matches.sorted() == every_match(algorithm, pattern, targets)
}

test "it gives up if nearly all the states are in one class" {
  catalog = catalog_of([parsed(`{az|bY|c8}`.repeat(7))])
  quarters = Quarters { first_cut: 4, middle: 7, last_cut: 7, stored: :prefixes, class_bits: 8 }
  var room = room_for(1000)
  expect quarters.run(
    :djb2,
    Material.new(catalog),
    catalog.entries[0],
    [1],
    edit room,
  ) fails Flooded {}
}
