// Why meeting every stored state with every probe finds every match.
part of join

proof fn needs_every_pair(tried: Tried, stored_count: Int, probe_count: Int) {
  require tried.whole + tried.partial <= stored_count,
    1 <= tried.probe_count <= probe_count,
    stored_count >= 1
  require tried.partial == 0 or tried.probes_done < tried.probe_count
  claim tried.pair_count() <= stored_count * probe_count
  claim if tried.pair_count() >= stored_count * probe_count {
    tried.whole == stored_count and tried.probe_count == probe_count
  }
}

proof fn needs_every_filling(tried: Int, pairs: Int, done: Int, count: Int) {
  require pairs >= 1, 1 <= done <= count, tried * count <= done * pairs
  claim if tried >= pairs { done == count and tried * count >= done * pairs }
}

// The numbers of a name's stored state and its probe.
spec fn Halves.numbers_of(self, target: Int, picks: [Int]) -> (Int, Int) {
  cut = min(@prefixes.walk.slots.size, picks.size)
  prefix = @prefixes.walk.number_of(0, picks[..cut], cut)
  suffix = @suffixes.walk.number_of(target, picks[cut..], picks.size - cut)
  if @side is :prefixes { (prefix, suffix) } else { (suffix, prefix) }
}

proof fn match_has_halves(
  halves: Halves,
  algorithm: Algorithm,
  filling: Filling,
  targets: [u32],
  at: Int,
  picks: [Int],
) {
  spec (front, back) = (halves.prefixes.walk, halves.suffixes.walk)
  spec (slots, cut) = (filling.slots, front.slots.size)
  spec (stored, probe) = (halves.numbers_of(at, picks).0, halves.numbers_of(at, picks).1)

  require cut <= slots.size, front.slots == slots[..cut], back.slots == slots[cut..]
  require front.algorithm == algorithm,
    front.direction is :forward,
    front.starts == [algorithm.seed]
  require back.algorithm == algorithm, back.direction is :backward, back.starts == targets
  require front.repeats == filling.repeats, halves.fixed == filling.picks
  require 0 <= at < targets.size, are_picks(picks, slots)
  require advanced(algorithm, algorithm.seed, spelled(slots, filling.repeats, picks)) == targets[at]

  claim 0 <= stored < halves.stored().exact_size() and 0 <= probe < halves.probes().exact_size()
  claim halves.is_name_of(stored, probe, at, added(picks, filling.picks))

  has_every_name(halves.prefixes, 0, picks[..cut])
  has_every_name(halves.suffixes, at, picks[cut..])
  spec all = texts(slots, filling.repeats, picks)
  prove all[..cut] == texts(front.slots, front.repeats, picks[..cut])
  prove all[cut..] == texts(back.slots, back.repeats, picks[cut..])
  cut_anywhere(all, cut)
  halves_meet(
    algorithm,
    spelled(front.slots, front.repeats, picks[..cut]),
    spelled(back.slots, back.repeats, picks[cut..]),
    targets[at],
  )
}
