fn four_pages() -> Layout {
  Layout.of(1000, 100) else panic("100 slots fit in 1,000 blocks")
}

fn block_of(file: Id, writer: Id) -> Stamp {
  Stamp { kind: :data, owner: file, writer, position: 0, size: 1 }
}

test "the creator's blocks give the birth, just if the slot is at an earlier version" (
  file: u64,
  version: u32,
  slot_version: u32,
) {
  birth = Birth { home: each(u32(0), u32(3)), version }
  stamp = block_of(Id(file), birth.creator(Id(file), four_pages()))
  expect birth_after(slot_version, stamp, four_pages())
    == if slot_version < version { some(birth) } else { none }
}

test "another writer's blocks give none" {
  writer = each(Id(0x9e37_79b9_7f4a_7c15), Id(0x0001_0000_0000_0000), Id(6))
  expect birth_after(0, block_of(Id(7), writer), four_pages()) is none
}
