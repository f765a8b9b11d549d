// Lemmas on the table's filter bits.
part of state_table

proof fn bits_stay_set(state: u32) {
  claim every word: u32 { has_bits(word | filter_bits(state), state) }
  claim every word: u32 {
    every other: u32 {
      not has_bits(word, other) or has_bits(word | filter_bits(state), other)
    }
  }
}

proof fn none_present(table: StateTable, probes: [u32], from: Int, to: Int) {
  require 0 <= from <= to <= probes.size, every at in from..to { not table.states.has(probes[at]) }
  claim table.present_before(probes, to) == table.present_before(probes, from)

  if from < to { none_present(table, probes, from, to - 1) }
}
