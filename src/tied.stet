// Sweeps a pattern that has ties.
//
// It's cut in two as for a join (see filling.stet). For each filling the suffixes go in a table,
// and the prefixes are looked up a chunk at a time. A chunk has a span of each piece's choices, and
// a repeat has the same span as its leader.
import ./catalog { Catalog, Entry, Piece }
import ./filter { Passed }
import ./flood { Flooded }
import ./hash { Algorithm }
import ./hasher { Hasher }
import ./pattern { Tie }
import ./room { Room }
import ./states { States }
import ./strings { Span }
import ./token { Case }

// A chunk's states stay in the core's cache.
const chunk_size = 1 << 13

// A task is a share of a pattern's chunks, which one core takes.
const cost_of_task = 1 << 19
const max_task_count = 64

// With fewer states than this and more choices, each lane takes a choice.
const min_lanes = 8

pub type TiedJob {
  pub readonly task_count: Int,
  catalog: read Catalog,
  entry: Entry,
  cut: Size,  // How many pieces the prefixes have.
  cost: Int,
  digits: List<Digit>,  // Of a chunk's number, from the lowest. The filling's are the highest.
  chunks_per_filling: Int,
  chunk_count: Int,
}

// A piece whose choices are taken `width` at a time, in `count` spans.
type Digit { at: Size, width: Int, count: Int }

pub fn TiedJob.new(
  catalog: Catalog,
  entry: Entry,
  cut: Size,
  cost: Int,
  most_in_chunk: Int = chunk_size,
) -> TiedJob {
  filled = catalog.ties_of(entry).filter(tie => tie.last >= cut)

  // The last pieces are kept whole, so that what comes before them is hashed least often.
  var digits = List<Digit>(), max_width = most_in_chunk, chunks_per_filling = 1
  for at, piece in reverse catalog.pieces_of(entry)[..cut] {
    if filled.any(tie => tie.leader == at) { continue }
    width = min(catalog.choice_count(piece), max_width)
    count = catalog.choice_count(piece).ceil_div(width)
    if count > 1 { digits.push(Digit { at, width, count }) }
    max_width /= width
    chunks_per_filling *= count
  }

  var chunk_count = chunks_per_filling
  for Tie { leader, count, .. } in filled {
    digits.push(Digit { at: leader, width: 1, count })
    chunk_count *= count
  }

  task_count = (cost / cost_of_task).clamp(1, min(chunk_count, max_task_count))
  TiedJob { task_count, catalog, entry, cut, cost, digits, chunks_per_filling, chunk_count }
}

// Returns the numbers of the matches in one task's chunks.
pub fn TiedJob.run(
  self,
  task: Int,
  algorithm: Algorithm,
  targets: [u32],
  edit room: Room,
) -> List<Int> {
  job_level = flood.job_level(F64(@entry.size) * F64(targets.size), @cost)
  level = flood.task_level(job_level, @task_count)
  var matches = List<Int>(), prefixes = States.new(), suffixes = States.new(), passed = Passed.new()
  texts = @prefix_texts()
  var next = @first_chunk(task)
  end = @first_chunk(task + 1)
  while next < end {
    filling_end = min((next + 1).round_up(@chunks_per_filling), end)
    @hash_suffixes(algorithm, targets, @spans_of(next), edit suffixes)
    room.with_table(suffixes.values(), table => {
      for chunk in next..filling_end {
        spans = @spans_of(chunk)
        @hash_prefixes(algorithm, texts, spans, edit prefixes)
        table.each_match(prefixes.padded, prefixes.size, 0, edit passed, (prefix, suffix) => {
          if matches.size > level { fail Flooded {} }
          matches.push(
            @name_number(spans, prefix, suffix / targets.size) * targets.size
              + suffix % targets.size
          )
        })
      }
    })

    next = filling_end
  }

  matches
}

fn TiedJob.first_chunk(self, task: Int) -> Int { @chunk_count * task / @task_count }
fn TiedJob.pieces(self) -> [Piece] { @catalog.pieces_of(@entry) }

fn TiedJob.spans_of(self, chunk: Int) -> List<Span> {
  var spans = @pieces().map(piece => Span { start: 0, size: u32(@catalog.choice_count(piece)) })
  var number = chunk
  for Digit { at, width, count } in @digits {
    start = number % count * width
    spans[at] = Span { start: u32(start), size: u32(min(width, spans[at].size - start)) }
    number /= count
  }

  for at, piece in @pieces() {
    if @catalog.repeat_of(piece) is some(repeat) { spans[at] = spans[repeat.leader] }
  }

  spans
}

// Where each of the prefixes' pieces has its texts. A pattern may have any number of repeats, so
// those that are alike share a list.
fn TiedJob.prefix_texts(self) -> List<Frozen<List<Span>>> {
  var lists = Map<(Size, Case?), Frozen<List<Span>>>()
  List.filled_by(@cut, at => {
    repeat = @catalog.repeat_of(@pieces()[at])
    lists.get_or_insert_by(
      (repeat?.leader else at, repeat?.case),
      () => Frozen.of(@catalog.text_spans(@pieces(), at)),
    )
  })
}

fn TiedJob.hash_prefixes(
  self,
  algorithm: Algorithm,
  texts: [Frozen<List<Span>>],
  spans: [Span],
  edit states: States,
) {
  states.restart([algorithm.seed])
  var strides = List<Size>()
  for at, piece in @pieces()[..@cut] {
    span = spans[at]
    chosen = texts[at].value[span.start..][..span.size]
    strides.push(states.size)
    if span.size > 1 and @catalog.repeat_of(piece) is some(repeat) {
      states.run_in_turn(algorithm, @catalog.texts.whole(), chosen, strides[repeat.leader])
    } else if states.size < min_lanes < span.size {
      states.add_in_lanes(algorithm, @catalog.texts.whole(), chosen)
    } else {
      states.add_span(Hasher.new(algorithm, :forward), @catalog, piece, span)
    }
  }
}

// A tie that has a place among the suffixes is filled, so a repeat there has just one text.
fn TiedJob.hash_suffixes(
  self,
  algorithm: Algorithm,
  targets: [u32],
  spans: [Span],
  edit states: States,
) {
  states.restart(targets)
  for at in reverse @cut..spans.size {
    states.add_span(Hasher.new(algorithm, :backward), @catalog, @pieces()[at], spans[at])
  }
}

// A prefix's lowest digit is its first piece, and a suffix's or a name's is its last.
fn TiedJob.name_number(self, spans: [Span], prefix: Int, suffix: Int) -> Int {
  var picks = spans.map(span => Int(span.start))
  @add_picks(edit picks, spans, List.filled_by(@cut, at => at), prefix)
  @add_picks(edit picks, spans, List.filled_by(spans.size - @cut, n => spans.size - 1 - n), suffix)

  var number = 0
  for at, piece in @pieces() {
    if @catalog.repeat_of(piece) is none {
      number = number * @catalog.choice_count(piece) + picks[at]
    }
  }

  number
}

fn TiedJob.add_picks(self, edit picks: [Int], spans: [Span], places: [Int], state_number: Int) {
  var digits = state_number
  for at in places {
    if @catalog.repeat_of(@pieces()[at]) is not none { continue }
    picks[at] += digits % spans[at].size
    digits /= spans[at].size
  }
}
