// Why sliding puts each kept old object at its new address, and leaves the heap sound.

part of compactor

proof fn fields_arent_tallied(image: Image, object: Int, end: Int) {
  require image.old_space.start <= object < end <= image.words.size
  require every field in object + 1..end { word.is_value(image.words[field]) }
  decreases end - object
  claim image.tally(end) == image.tally(object + 1)

  if end > object + 1 { fields_arent_tallied(image, object, end - 1) }
}

// An old object's size leads to the next, and there's nothing to tally on the way.
proof fn step_over(image: Image, object: Int) {
  require image.is_ready() and image.old_space.has(object) and image.is_object(object)

  spec size = word.words_of(image.words[object])
  claim size == Header.unpack(image.words[object]).words()
  claim image.old_space.is_boundary(image.words, object + size)
  claim image.tally(object + size) == image.tally(object + 1)
  claim image.packed_address(object + size)
    == image.packed_address(object) + if image.is_rooted(object) { size } else { 0 }

  fields_arent_tallied(image, object, object + size)
}

proof fn later_words_dont_matter(
  before: Image,
  table: [Address],
  earlier: [u64],
  later: [u64],
  end: Int,
  top: Int,
) {
  require before.has_slid_in(earlier, table, end, top) and top <= later.size == earlier.size
  require every address in 0..top { later[address] == earlier[address] }
  claim before.has_slid_in(later, table, end, top)
}

// The object has been copied to `top` if it's kept, and passed over if it isn't.
proof fn sliding_goes_on(
  before: Image,
  table: [Address],
  earlier: [u64],
  later: [u64],
  object: Int,
  top: Int,
) {
  require before.is_ready() and before.is_marked_in(table)
  require before.old_space.has(object) and before.is_object(object)
  require before.old_space.start <= top <= object and later.size == earlier.size == table.size
  require before.has_slid_in(earlier, table, object, top)
  require every address in 0..top { later[address] == earlier[address] }

  spec size = word.words_of(before.words[object])
  spec new_top = if table[object] == unmarked { top } else { top + size }

  require if table[object] != unmarked {
    table[object] == top and before.has_moved_in(later, table, object, new_top)
  }

  claim before.has_slid_in(later, table, object + size, new_top)

  later_words_dont_matter(before, table, earlier, later, object, top)
  prove every field in object + 1..object + size { table[field] == unmarked }
  prove every address in before.old_space.start..new_top {
    before.is_filled(table, object + size, address)
  } by {
    if address < top {
      prove before.is_filled(table, object, address)
    } else {
      prove before.fills(table, object, address)
    }
  }
}

pub proof fn packing_is_sound(before: Image, after: Image, table: [Address]) {
  require before.is_ready() and after.is_packing_of(before, table)
  claim after.is_ready()

  space = after.old_space
  prove every address in space.start..space.top { is_sound_at(after, address) } by {
    prove before.is_filled(table, before.old_space.top, address)
    prove every object in before.old_space.start..before.old_space.top {
      if before.fills(table, object, address) { is_sound_at(after, address) }
    } by {
      moved_word_is_sound(before, after, table, object, address)
    }
  }

  prove every address in 0..space.start {
    if after.is_in_use(address) { is_like(after, before.words[address], after.words[address]) }
  } by {
    relocating_is_sound(before, after, table, address)
  }

  prove after.young.has_whole_objects(after.words, after.age_limit)
  prove space.has_whole_objects(after.words, after.age_limit)
  prove space.is_boundary(after.words, space.start) by { start_is_boundary(before, after, table) }

  prove space.has_no_gaps(after.words)
}

// A header is as it was, and a value is still a value. If it's a pointer, it leads to an object.
spec fn is_like(after: Image, was: u64, now: u64) -> Bool {
  (if word.is_header(was) { now == was } else { word.is_value(now) })
    and if word.is_pointer(now) { after.is_object(Int(now)) }
}

// What soundness asks of one word of old space.
spec fn is_sound_at(after: Image, address: Int) -> Bool {
  value = after.words.get(address) else word.nil
  end = address + word.words_of(value)
  not word.is_forwarding(value)
    and (if word.is_pointer(value) { after.is_object(Int(value)) })
    and if word.is_header(value) {
      word.age_of(value) <= after.age_limit
        and after.old_space.is_boundary(after.words, end)
        and 0 <= address
        and end <= after.words.size
        and every field in address + 1..end { word.is_value(after.words[field]) }
    }
}

proof fn relocating_is_sound(before: Image, after: Image, table: [Address], slot: Int) {
  require before.is_ready() and after.is_packing_of(before, table) and before.is_in_use(slot)

  spec was = before.words[slot]
  claim is_like(after, was, u64(before.relocated(table, was)))

  if before.old_space.has(Int(was)) and table[was] != unmarked {
    prove before.has_moved_in(after.words, table, Int(was), after.old_space.top)
  }
}

// The object that fills old space's first word can only start there.
proof fn start_is_boundary(before: Image, after: Image, table: [Address]) {
  require before.is_ready() and after.is_packing_of(before, table)

  spec address = after.old_space.start
  claim after.old_space.is_boundary(after.words, address)

  if address < after.old_space.top {
    prove before.is_filled(table, before.old_space.top, address)
    prove every object in before.old_space.start..before.old_space.top {
      if before.fills(table, object, address) { word.is_header(after.words[address]) }
    } by {
      prove before.has_moved_in(after.words, table, object, after.old_space.top)
    }
  }
}

// A kept object is whole at its new address.
proof fn moved_object_is_whole(before: Image, after: Image, table: [Address], object: Int) {
  require before.is_ready() and after.is_packing_of(before, table)
  require before.old_space.has(object) and table[object] != unmarked

  spec (target, header) = (table[object], before.words[object])
  spec end = target + word.words_of(header)
  claim after.old_space.start <= target and end <= after.old_space.top <= after.words.size
  claim after.words[target] == header and word.is_header(header)
  claim word.age_of(header) <= after.age_limit
  claim every field in target + 1..end { is_like(after, word.nil, after.words[field]) }

  prove before.has_moved_in(after.words, table, object, after.old_space.top)
  prove every field in target + 1..end { is_like(after, word.nil, after.words[field]) } by {
    relocating_is_sound(before, after, table, field - target + object)
  }
}

proof fn moved_word_is_sound(
  before: Image,
  after: Image,
  table: [Address],
  object: Int,
  address: Int,
) {
  require before.is_ready() and after.is_packing_of(before, table)
  require before.old_space.has(object) and before.fills(table, object, address)
  claim is_sound_at(after, address)

  moved_object_is_whole(before, after, table, object)
  end = table[object] + word.words_of(before.words[object])
  if end < after.old_space.top {
    prove before.is_filled(table, before.old_space.top, end)
    prove every next in before.old_space.start..before.old_space.top {
      if before.fills(table, next, end) { word.is_header(after.words[end]) }
    } by {
      moved_object_is_whole(before, after, table, next)
    }
  }
}
