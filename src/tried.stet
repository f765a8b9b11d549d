// Which pairs of a prefix and a suffix were tried, in a search of one pattern that may have been
// cut short.
//
// A suffix includes its target, which is the lowest digit of its number (see half.stet). So a
// search that stops partway has tried more names for some targets than for others.
import ./plan { Side }

// The first `whole` stored states have met every probe, and the next `partial` ones have met only
// the first `probes_done`. If ties are filled, the stored states of all the fillings are numbered
// in turn, and each meets its own filling's probes.
pub data Tried {
  stored: Side,
  probe_count: Count,
  whole: Count = 0,
  partial: Count = 0,
  probes_done: Count = 0,
} where probes_done <= probe_count, partial <= Int.max_value() - whole

pub type Count = Int where it >= 0

pub spec fn Tried.has(self, stored: Int, probe: Int) -> Bool {
  stored >= 0
    and probe >= 0
    and ((stored < @whole and probe < @probe_count)
      or (@whole <= stored < @whole + @partial and probe < @probes_done))
}

// Records the next block of stored states. None can follow one that didn't meet every probe.
pub fn Tried.add_block(edit self, size: Count, probes_done: Count) {
  require @partial == 0, probes_done <= @probe_count
  claim @stored == old @stored and @probe_count == old @probe_count
  claim if probes_done == @probe_count {
    @whole == old @whole + size and @partial == 0
  } else {
    @whole == old @whole and @partial == size and @probes_done == probes_done
  }

  if probes_done == @probe_count {
    @whole += size
  } else {
    self = Tried { ..self, partial: size, probes_done }
  }
}

// Records what was tried in the next filling.
pub fn Tried.add(edit self, next: Tried) {
  require @partial == 0, next.stored == @stored, next.probe_count == @probe_count
  claim @pair_count() == (old self).pair_count() + next.pair_count()

  self = Tried { ..next, whole: @whole + next.whole }
}

pub fn Tried.pair_count(self) -> i128 {
  i128(@whole) * @probe_count + i128(@partial) * @probes_done
}

// How many names were tried for one of the targets.
pub fn Tried.names_for(self, target: Size, target_count: Size) -> i128 {
  require target < target_count
  claim result == names_among(self, @suffix_end(), target, target_count)

  proof names_by_shares(self, @suffix_end(), target, target_count)
  match @stored {
    :prefixes => i128(@whole) * share(@probe_count, target, target_count)
      + i128(@partial) * share(@probes_done, target, target_count)
    :suffixes => {
      whole = share(@whole, target, target_count)
      partial = share(@whole + @partial, target, target_count) - whole
      i128(whole) * @probe_count + i128(partial) * @probes_done
    }
  }
}

// How many of the first suffixes belong to the target.
fn share(suffix_count: Count, target: Size, target_count: Size) -> Count {
  require target < target_count
  claim result == owned(suffix_count, target, target_count)

  proof owned_by_division(suffix_count, target, target_count)
  suffix_count / target_count + Int(suffix_count % target_count > target)
}

// Counts the tried pairs one at a time, for each of the target's suffixes below `end`.
pub spec fn names_among(tried: Tried, end: Int, target: Int, target_count: Int) -> Int {
  if end <= 0 or target_count <= 0 { return 0 }
  here = if (end - 1) % target_count == target {
    prefixes_with(tried, end - 1, tried.prefix_end())
  } else {
    0
  }

  names_among(tried, end - 1, target, target_count) + here
}

spec fn prefixes_with(tried: Tried, suffix: Int, end: Int) -> Int {
  if end <= 0 { return 0 }
  is_tried = if tried.stored is :prefixes {
    tried.has(end - 1, suffix)
  } else {
    tried.has(suffix, end - 1)
  }

  prefixes_with(tried, suffix, end - 1) + if is_tried { 1 } else { 0 }
}

// No pair that was tried has a prefix or a suffix from here on.
spec fn Tried.prefix_end(self) -> Int {
  if @stored is :prefixes { @whole + @partial } else { @probe_count }
}

pub spec fn Tried.suffix_end(self) -> Int {
  if @stored is :prefixes { @probe_count } else { @whole + @partial }
}

spec fn owned(end: Int, target: Int, target_count: Int) -> Int {
  if end <= 0 or target_count <= 0 { return 0 }
  owned(end - 1, target, target_count) + if (end - 1) % target_count == target { 1 } else { 0 }
}

proof fn owned_by_division(end: Int, target: Int, target_count: Int) {
  require end >= 0, 0 <= target < target_count
  claim owned(end, target, target_count)
    == end / target_count + if end % target_count > target { 1 } else { 0 }

  if end > 0 { owned_by_division(end - 1, target, target_count) }
}

// The prefixes that were tried with a suffix are the first so many.
spec fn Tried.depth(self, suffix: Int) -> Int {
  match @stored {
    :prefixes => if suffix < @probes_done { @whole + @partial } else { @whole }
    :suffixes => if suffix < @whole { @probe_count } else { @probes_done }
  }
}

proof fn prefixes_by_depth(tried: Tried, suffix: Int, end: Int) {
  require 0 <= suffix < tried.suffix_end(), end >= 0
  claim prefixes_with(tried, suffix, end) == min(end, tried.depth(suffix))

  if end > 0 { prefixes_by_depth(tried, suffix, end - 1) }
}

proof fn names_by_shares(tried: Tried, end: Int, target: Int, target_count: Int) {
  require 0 <= end <= tried.suffix_end(), 0 <= target < target_count

  spec edge = if tried.stored is :prefixes { tried.probes_done } else { tried.whole }
  spec early = owned(min(end, edge), target, target_count)
  claim names_among(tried, end, target, target_count)
    == early * tried.depth(-1) + (owned(end, target, target_count) - early) * tried.depth(edge)

  if end > 0 {
    names_by_shares(tried, end - 1, target, target_count)
    prefixes_by_depth(tried, end - 1, tried.prefix_end())
  }
}
