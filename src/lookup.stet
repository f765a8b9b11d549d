// Takes the jobs that have few prefixes and few suffixes around a wide slot, as a single hash
// gives.
//
// Each of those would hash all the slot's choices. Here they're hashed once for each class of
// prefixes and put in a table, which then says which choice leads from a given prefix to a given
// suffix. That's one lookup for each size that a choice can have (see wide.stet).
import parallel
import ./buckets { Buckets }
import ./filter { Passed }
import ./flood { Flooded }
import ./hash { Algorithm }
import ./hasher { Hasher, block_size }
import ./meeting { Job, Meeting }
import ./room { Room }
import ./wide { Material, Wide }

// Returns each match's position in the sweep, and its number. The jobs all have the one wide slot.
pub fn run(
  jobs: [Job],
  wide: Wide,
  algorithm: Algorithm,
  material: Material,
  targets: [u32],
  edit room: Room,
) -> List<(Size, Int)> {
  affixes = parallel.map(jobs, job => job.affixes(algorithm, material, targets))
  var prefixes = List<Prefix>(), pair_count = 0.0
  for job, own in affixes {
    for at, state in own.prefixes.values() {
      prefixes.push(Prefix { state, job: u32(job), at: u32(at) })
    }

    pair_count += F64(own.prefixes.size) * F64(wide.picks.size) * F64(own.suffixes.size)
  }

  by_class = Buckets.of(
    wide.class_count,
    prefixes.size,
    at => wide.class_of(prefixes[at].state),
    at => prefixes[at],
  )
  hasher = Hasher.new(algorithm, :forward)
  sizes = wide.sizes.map(size => (size, hasher.factor_for(size.text_size)))

  // A few prefixes may have all the matches, so each class gets the whole level. No cost is allowed
  // for, since jobs that flood here are still swept one by one.
  level = flood.job_level(pair_count, cost: 0)
  found = room.share_out(wide.class_count, (class, edit share) => {
    var matches = List<(Size, Int)>(), passed = Passed.new()
    if by_class.get(class).is_empty() { return matches }

    var states = List.filled(wide.picks.size + block_size, u32(0))
    wide.fill_all(hasher, u32(class), edit states)
    share.with_table(states[..wide.picks.size], table => {
      for prefix in by_class.get(class) {
        suffixes = affixes[prefix.job].suffixes
        for (size, factor) in sizes {
          offset = (u32(class) -% prefix.state) *% factor
          table.each_match(suffixes.padded, suffixes.size, offset, edit passed, (suffix, place) => {
            if not size.first <= place < size.first + size.count { return }
            if matches.size > level { fail Flooded {} }
            meeting = Meeting { prefix: prefix.at, pick: wide.picks[place], suffix }
            matches.push(jobs[prefix.job].match_of(material.catalog, affixes[prefix.job], meeting))
          })
        }
      }
    })

    matches
  })

  found.flatten()
}

type Prefix { state: u32, job: u32, at: u32 }
