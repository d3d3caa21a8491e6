// The lemma behind the feed's claims.
part of feed

// A frame has no bytes but its fields', and each number has only one spelling.
proof fn is_its_fields(frame: [u8], kind: Kind) {
  require frame.size == kind.size
  claim if kind is :add {
    frame == frame[..17] + [frame[17]] + frame[18..22] + frame[22..26]
  }

  claim if kind is :modify { frame == frame[..17] + frame[17..21] + frame[21..25] }
  claim if kind is :trade { frame == frame[..17] + frame[17..21] }
  claim spells_u64(frame, 1) and spells_u64(frame, 9)
  claim spells_u32(frame, 17)
    and spells_u32(frame, 18)
    and spells_u32(frame, 21)
    and spells_u32(frame, 22)
}

spec fn spells_u64(frame: [u8], at: Int) -> Bool {
  at + 8 > frame.size or frame[at..at + 8] == big_endian_bytes(big_endian(frame[at..at + 8]), 8)
}

spec fn spells_u32(frame: [u8], at: Int) -> Bool {
  at + 4 > frame.size or frame[at..at + 4] == big_endian_bytes(big_endian(frame[at..at + 4]), 4)
}
