// Finds every match in many patterns at once, on all cores and in whatever order is quickest.
//
// A match is a pair of a name and a target, and has the number `name * targets.size + target`.
import parallel
import ./catalog { Catalog, Entry }
import ./core_table { CoreTable }
import ./hash { Algorithm }
import ./hasher { Hasher }
import ./state_table { Capacity }
import ./states { States, name_number }

pub data Sweep { algorithm: Algorithm, catalog: read Catalog, targets: [u32], capacity: Capacity }

// What became of the pattern at this position.
pub data Outcome { at: Size, is_swept: Bool, matches: List<Int> }

const chunk_size = 256
const max_narrow_size = 1 << 14

// A weak hash can match far more names than any budget would pay for, so a sweep gives up on a
// pattern when it's flooded.
const max_matches_in_chunk = 64 * chunk_size

// Returns the outcomes in order, apart from those of patterns that were swept and had no match.
pub fn Sweep.run(self, entries: [Entry]) -> List<Outcome> {
  table: CoreTable? = if max(@targets.size, 2) <= @capacity {
    CoreTable.new(@targets, @capacity)
  } else {
    none
  }

  by_chunk = parallel.filled_by(entries.size.ceil_div(chunk_size), chunk => {
    var outcomes = List<Outcome>(), states = States.new(), match_count = 0
    for at in chunk * chunk_size..min((chunk + 1) * chunk_size, entries.size) {
      if table is some(targets)
          and entries[at].size <= max_narrow_size
          and match_count <= max_matches_in_chunk {
        pairs = @hash_every_name(entries[at], targets, edit states)
        match_count += pairs.size
        if not pairs.is_empty() {
          outcomes.push(Outcome { at, is_swept: true, matches: pairs })
        }
      } else {
        outcomes.push(Outcome { at, is_swept: false, matches: [] })
      }
    }

    outcomes
  })

  by_chunk.flatten()
}

// A narrow pattern is cut at its very end, where all such patterns share one table of the targets.
fn Sweep.hash_every_name(self, entry: Entry, table: CoreTable, edit states: States) -> List<Int> {
  pieces = @catalog.pieces_of(entry)
  states.expand(Hasher.new(@algorithm, :forward), [@algorithm.seed], @catalog, pieces)

  var pairs = List<Int>()
  table.each_match(states.padded, states.size, 0, (number, target) => {
    pairs.push(name_number(@catalog, pieces, number) * @targets.size + target)
  })

  pairs
}
