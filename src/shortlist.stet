// The names that are suggested for one hash. Every suggestion passes through here, so the rules
// below hold whatever the fast search does.
import ./hash { Algorithm, advanced }
import ./input { Printable }
import ./pattern { Pattern }

pub data Candidate {
  name: Printable,
  pattern: Frozen<Pattern>,
  rank: Size,  // The pattern's position in the search.
}

pub type Shortlist {
  pub readonly algorithm: Algorithm,
  pub readonly target: u32,
  pub readonly known: List<Printable>,       // The known names, which are listed first.
  pub readonly candidates: List<Candidate>,  // What the patterns add to those.
  names: Set<Text>,
  pub readonly limit: Int,
}
  claim every name in @known { advanced(@algorithm, @algorithm.seed, name.bytes) == @target }
  claim every candidate in @candidates {
    advanced(@algorithm, @algorithm.seed, candidate.name.bytes) == @target
  }
  claim every candidate in @candidates { candidate.pattern.fits(candidate.name.bytes) }
  claim every name in @names { @has(name) }
  claim every later in 0..@candidates.size {
    every earlier in 0..later {
      @candidates[earlier].pattern.size.value() <= @candidates[later].pattern.size.value()
    }
  }

pub spec fn Shortlist.knows(self, name: Str) -> Bool { @known.any(known => known == name) }

spec fn Shortlist.has(self, name: Str) -> Bool {
  @knows(name) or @candidates.any(candidate => candidate.name == name)
}

// The known names have the target hash, and may repeat.
pub fn Shortlist.new(
  algorithm: Algorithm,
  target: u32,
  limit: Int,
  known: [Text] = [],
) -> Shortlist {
  claim result.algorithm == algorithm and result.target == target and result.limit == limit
  claim result.candidates.is_empty()
  claim every name in result.known { known.has(name) }
  claim every name in known { result.knows(name) or result.known.size >= limit }

  var shortlist = Shortlist { algorithm, target, known: [], candidates: [], names: Set(), limit }
  for name in known {
    if algorithm.hash(name) != target { panic("a known name has another hash") }
    if shortlist.is_full() or shortlist.names.has(name) { continue }
    shortlist.known.push(name)
    shortlist.names.add(name)
  }

  shortlist
}

pub fn Shortlist.size(self) -> Int { @known.size + @candidates.size }
pub fn Shortlist.is_full(self) -> Bool { @size() >= @limit }

// Adds a match, unless the list is full or already has its name.
pub fn Shortlist.offer(edit self, pattern: Frozen<Pattern>, rank: Size, picks: [Int]) {
  claim @algorithm == old @algorithm and @target == old @target and @limit == old @limit
  claim @known == old @known and (old @candidates).is_prefix_of(@candidates)
  claim (old self).is_full() or @has(pattern.spell(picks))

  if @is_full() { return }

  name = pattern.spell(picks)
  if @algorithm.hash(name) != @target { panic("the halves met, but the name has another hash") }
  if @candidates.last() is some(last) and pattern.is_narrower_than(last.pattern.value) {
    panic("patterns have to be searched from narrow to broad")
  }

  if @names.has(name) { return }
  @names.add(name)

  // allow(slow-guard): it's one more pass over a name that has just been hashed.
  @candidates.push(Candidate { name, pattern, rank })
}
