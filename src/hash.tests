test "each algorithm gives the same values as other implementations" {
  expect Algorithm.fnv1a.hash("") == 0x811c_9dc5
  expect Algorithm.fnv1a.hash("foobar") == 0xbf9c_f968
  expect Algorithm.fnv1.hash("foobar") == 0x31f0_b262
  expect Algorithm.djb2.hash("foobar") == 0xfde4_60be
  expect Algorithm.sdbm.hash("foobar") == 0xa643_7b0d
}

test "rewinding undoes advancing" (algorithm: Algorithm, states: List<u32>, text: List<u8>) {
  var moved = copy states
  algorithm.advance_all(edit moved, text)
  algorithm.rewind_all(edit moved, text)
  expect moved == states
}
