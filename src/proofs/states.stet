// Lemmas on how the states are numbered.
part of states

proof fn slot_grows(
  was: [u32],
  out: [u32],
  pick: Int,
  from: Int,
  to: Int,
  hasher: Hasher,
  states: [u32],
  texts: Strings,
  ids: [u32],
) {
  require 0 <= pick < ids.size, 0 <= from <= to <= states.size, pick * states.size + to <= out.size
  require has_slot(was, pick * states.size + from, hasher, states, texts, ids)
  require every number in 0..pick * states.size + from { out[number] == was[number] }
  require every i in from..to {
    out[pick * states.size + i] == hasher.through(states[i], texts.text(ids[pick]))
  }

  claim has_slot(out, pick * states.size + to, hasher, states, texts, ids)

  prove every number in pick * states.size + from..pick * states.size + to {
    number / states.size == pick and number % states.size == number - pick * states.size
  }
}
