test "a header's parts are in the documented bits" {
  expect Header { tag: 0, size: 0, age: 0 }.pack() == 0x8000_0000_0000_0000
  expect Header { tag: 0, size: 0, age: 3 }.pack() == 0x8000_0000_0000_0003
  expect Header { tag: 255, size: 0, age: 0 }.pack() == 0x8000_0000_0000_03fc
  expect Header { tag: 0, size: 0xffff_ffff, age: 0 }.pack() == 0x8000_03ff_ffff_fc00
}

test "a header reads back" (header: Header) { expect Word.unpack(header.pack()) == :header(header) }

test "a header's unused bits are ignored" {
  bits: u64 = each(0x8000_0000_0000_081d, 0xbfff_fc00_0000_081d)
  expect Word.unpack(bits) == :header(Header { tag: 7, size: 2, age: 1 })
}

test "the least and greatest numbers read back" {
  number = each(-(1 << 61), -1, 0, (1 << 61) - 1)
  expect Word.unpack(pack_number(number)) == :number(number)
}

test "a pointer or a forwarding pointer reads back, whichever of its 62 bits are set" {
  address = each(1, (1 << 48) - 1, 1 << 48, (1 << 62) - 1)
  expect Word.unpack(u64(address)) is :pointer(target) and target == address
  expect Word.unpack(0xc000_0000_0000_0000 + u64(address)) is :forwarding(moved)
    and moved == address
}
