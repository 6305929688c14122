// Why sliding puts each kept old object at its new address, and leaves the heap sound.

part of compactor

// An old object's size leads to the next, and there's nothing to tally on the way.
proof fn step_over(image: Image, object: Int) {
  require image.is_laid_out_and_sound() and image.old_space.has(object) and image.is_object(object)

  spec size = word.words_of(image.words[object])
  claim size == Header.unpack(image.words[object]).words()
  claim image.old_space.is_boundary(image.words, object + size)
  claim image.tally(object + size) == image.tally(object + 1)
  claim image.packed_address(object + size)
    == image.packed_address(object) + if image.is_rooted(object) { size } else { 0 }
}

// The object has been copied to `top` if it's kept, and passed over if it isn't.
proof fn sliding_goes_on(
  before: Image,
  table: [Address],
  earlier: [u64],
  later: [u64],
  object: Int,
  top: Int,
) {
  require before.is_laid_out_and_sound() and before.is_marked_in(table)
  require before.old_space.has(object) and before.is_object(object)
  require before.old_space.start <= top <= object and later.size == earlier.size == table.size
  require before.has_slid_in(earlier, table, object, top)
  require every address in 0..top { later[address] == earlier[address] }

  spec size = word.words_of(before.words[object])
  spec new_top = if table[object] == unmarked { top } else { top + size }

  require if table[object] != unmarked {
    table[object] == top and before.has_moved_in(later, table, object, new_top)
  }

  claim before.has_slid_in(later, table, object + size, new_top)
}

pub proof fn packing_is_sound(before: Image, after: Image, table: [Address]) {
  require before.is_laid_out_and_sound() and after.is_packing_of(before, table)
  claim after.is_laid_out_and_sound()

  space = after.old_space
  prove every address in space.start..space.top { is_sound_at(after, address) } by {
    prove every object in before.old_space.start..before.old_space.top {
      if before.fills(table, object, address) { is_sound_at(after, address) }
    } by {
      moved_word_is_sound(before, after, table, object, address)
    }
  }
}

// A header is as it was, and a value is still a value. If it's a pointer, it leads to an object.
spec fn is_like(after: Image, was: u64, now: u64) -> Bool {
  (if word.is_header(was) { now == was } else { word.is_value(now) })
    and if word.is_pointer(now) { after.is_object(Int(now)) }
}

// What soundness asks of one word of old space.
spec fn is_sound_at(after: Image, address: Int) -> Bool {
  value = after.words.get(address) else word.nil
  end = address + word.words_of(value)
  not word.is_forwarding(value)
    and (if word.is_pointer(value) { after.is_object(Int(value)) })
    and if word.is_header(value) {
      word.age_of(value) <= after.age_limit
        and after.old_space.is_boundary(after.words, end)
        and 0 <= address
        and end <= after.words.size
        and every field in address + 1..end { word.is_value(after.words[field]) }
    }
}

// A kept object is whole at its new address.
proof fn moved_object_is_whole(before: Image, after: Image, table: [Address], object: Int) {
  require before.is_laid_out_and_sound() and after.is_packing_of(before, table)
  require before.old_space.has(object) and table[object] != unmarked

  spec (target, header) = (table[object], before.words[object])
  spec end = target + word.words_of(header)
  claim after.old_space.start <= target and end <= after.old_space.top <= after.words.size
  claim after.words[target] == header and word.is_header(header)
  claim word.age_of(header) <= after.age_limit
  claim every field in target + 1..end { is_like(after, word.nil, after.words[field]) }

  prove before.has_moved_in(after.words, table, object, after.old_space.top)
}

proof fn moved_word_is_sound(
  before: Image,
  after: Image,
  table: [Address],
  object: Int,
  address: Int,
) {
  require before.is_laid_out_and_sound() and after.is_packing_of(before, table)
  require before.old_space.has(object) and before.fills(table, object, address)
  claim is_sound_at(after, address)

  moved_object_is_whole(before, after, table, object)
  end = table[object] + word.words_of(before.words[object])
  if end < after.old_space.top {
    prove every next in before.old_space.start..before.old_space.top {
      if before.fills(table, next, end) { word.is_header(after.words[end]) }
    } by {
      moved_object_is_whole(before, after, table, next)
    }
  }
}
