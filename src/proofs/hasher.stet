// Why one step of a hash keeps the states of a class together.
part of hasher

proof fn regrouped(x: u32, y: u32, z: u32) { claim (x *% y) *% z == x *% (y *% z) }

proof fn class_steps_together(order: Order, factor: u32, mask: u32, a: u32, b: u32, byte: u8) {
  require is_class_mask(mask), a & mask == b & mask, byte <= mask
  claim stepped(order, factor, a, byte) -% stepped(order, factor, b, byte) == (a -% b) *% factor
  claim stepped(order, factor, a, byte) & mask == stepped(order, factor, b, byte) & mask

  mixing_keeps_class(mask, a, b, u32(byte))
  multiplying_keeps_class(mask, a, b, factor)
  mixing_keeps_class(mask, a *% factor, b *% factor, u32(byte))
  multiplying_keeps_class(mask, a ^ u32(byte), b ^ u32(byte), factor)
  multiplying_keeps_class(mask, a -% u32(byte), b -% u32(byte), factor)
}

proof fn mixing_keeps_class(mask: u32, a: u32, b: u32, byte: u32) {
  require is_class_mask(mask), a & mask == b & mask, byte <= mask
  claim (a ^ byte) -% (b ^ byte) == a -% b by bits
  claim (a ^ byte) & mask == (b ^ byte) & mask by bits
  claim (a +% byte) & mask == (b +% byte) & mask by bits
  claim (a -% byte) & mask == (b -% byte) & mask by bits
}

proof fn multiplying_keeps_class(mask: u32, a: u32, b: u32, factor: u32) {
  require is_class_mask(mask), a & mask == b & mask
  claim (a *% factor) -% (b *% factor) == (a -% b) *% factor
  claim (a *% factor) & mask == (b *% factor) & mask

  spec gap = a -% b
  prove gap & mask == 0 by bits
  prove every bits in 7..=16 {
    if gap % (1 << bits) == 0 { (gap *% factor) % (1 << bits) == 0 }
  } by {
    cases bits
  }

  prove (gap *% factor) & mask == 0
}
