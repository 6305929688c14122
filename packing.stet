// What packing old space makes of a heap's words. It's all for claims, and is never built.

part of image

// Whether a chain of pointers leads to the object from a root.
pub spec fn Image.is_rooted(self, object: Int) -> Bool {
  opaque

  any path: SlotPath { @leads_to(path, object) and path.slots[0] < @roots_end }
}

// The table has a mark for each object that a root leads to, and for no other word of either space.
pub spec fn Image.is_marked_in(self, table: [Address]) -> Bool {
  table.size == @words.size and every address, entry in table {
    if @is_in_a_space(address) {
      (entry != 0) == @is_rooted(address) and if entry != 0 { @is_object(address) }
    }
  }
}

// What a full collection does with some of the old objects. The sizes are in words.
pub spec data Tally {
  words_kept: Int = 0,
  objects_reclaimed: Int = 0,
  words_reclaimed: Int = 0,
  objects_moved: Int = 0,
  words_moved: Int = 0,
}

// The tally of the old objects before the address `end`.
pub spec fn Image.tally(self, end: Int) -> Tally {
  decreases end - @old_space.start

  if end <= @old_space.start { return Tally {} }
  (object, earlier) = (end - 1, @tally(end - 1))
  header = @words.get(object) else word.nil
  if not word.is_header(header) { return earlier }

  size = word.words_of(header)
  if not @is_rooted(object) {
    return Tally {
      ..earlier,
      objects_reclaimed: earlier.objects_reclaimed + 1,
      words_reclaimed: earlier.words_reclaimed + size,
    }
  }

  has_moved = @old_space.start + earlier.words_kept != object
  Tally {
    ..earlier,
    words_kept: earlier.words_kept + size,
    objects_moved: earlier.objects_moved + Int(has_moved),
    words_moved: earlier.words_moved + if has_moved { size } else { 0 },
  }
}

pub spec fn Tally.is_reported_in(self, stats: Stats) -> Bool {
  stats.full_collections == 1
    and stats.objects_reclaimed == @objects_reclaimed
    and stats.bytes_reclaimed == @words_reclaimed * 8
    and stats.objects_moved == @objects_moved
    and stats.bytes_moved == @words_moved * 8
}

// An old object that's kept goes just after the kept ones that were before it.
pub spec fn Image.packed_address(self, object: Int) -> Int {
  opaque

  @old_space.start + @tally(object).words_kept
}

// For each word of old space, the table has its object's new address, or nil if none is kept there.
pub spec fn Image.is_planned_in(self, table: [Address]) -> Bool {
  @is_marked_in(table) and every object, target in table {
    if @old_space.has(object) and target != 0 { target == @packed_address(object) }
  }
}

// What a slot that held this value holds once old space is packed.
pub spec fn Image.relocated(self, table: [Address], value: u64) -> Int {
  if @old_space.has(Int(value)) { table.get(value) else 0 } else { value }
}

// This is what packing old space makes of the heap `before`.
pub spec fn Image.is_packing_of(self, before: Image, table: [Address]) -> Bool {
  opaque

  before.is_planned_in(table)
    and @words.size == before.words.size
    and @roots_end == before.roots_end
    and @young == before.young
    and @age_limit == before.age_limit
    and @old_space.start == before.old_space.start
    and @old_space.end == before.old_space.end
    and @old_space.top == before.packed_address(before.old_space.top)
    and @old_space.is_clean(@words)
    and before.is_relocated_in(@words, table, before.old_space.start)
    and before.has_slid_in(@words, table, before.old_space.top, @old_space.top)
}

// The words in use before the address `end` are where they were, and are relocated.
pub spec fn Image.is_relocated_in(self, words: [u64], table: [Address], end: Int) -> Bool {
  words.size == @words.size and every slot, value in words {
    if slot < end and @is_in_use(slot) { value == @relocated(table, @words[slot]) }
  }
}

// The kept old objects before the address `end` are at their new addresses, and fill old space up
// to `top`.
pub spec fn Image.has_slid_in(self, words: [u64], table: [Address], end: Int, top: Int) -> Bool {
  opaque

  end <= table.size
    and (every object in @old_space.start..end {
      if table[object] != 0 { @has_moved_in(words, table, object, top) }
    })
    and every address in @old_space.start..top { @is_filled(table, end, address) }
}

pub spec fn Image.has_moved_in(
  self,
  words: [u64],
  table: [Address],
  object: Int,
  top: Int,
) -> Bool {
  target = table.get(object) else 0
  size = word.words_of(@words.get(object) else word.nil)
  0 <= object
    and object + size <= @words.size
    and @old_space.start <= target
    and target + size <= top <= words.size
    and words[target] == @words[object]
    and every field in target + 1..target + size {
      words[field] == @relocated(table, @words[field - target + object])
    }
}

// The address is in the new place of an old object that was before `end`.
pub spec fn Image.is_filled(self, table: [Address], end: Int, address: Int) -> Bool {
  opaque

  any object in @old_space.start..end { @fills(table, object, address) }
}

pub spec fn Image.fills(self, table: [Address], object: Int, address: Int) -> Bool {
  target = table.get(object) else 0
  target != 0 and target <= address < target + word.words_of(@words.get(object) else word.nil)
}

pub proof fn path_is_rooted(image: Image, path: SlotPath, object: Int) {
  require image.leads_to(path, object) and path.slots[0] < image.roots_end
  claim image.is_rooted(object)
}

pub proof fn field_is_rooted(image: Image, object: Int, field: Int) {
  require image.is_rooted(object) and image.is_object(object) and 0 < object
  require object < field < min(object + word.words_of(image.words[object]), image.words.size)
  claim image.is_rooted(Int(image.words[field]))

  prove every path: SlotPath {
    if image.leads_to(path, object) and path.slots[0] < image.roots_end {
      image.is_rooted(Int(image.words[field]))
    }
  } by {
    longer = SlotPath { slots: path.slots + [field] }
    prove image.is_path(longer.slots)
    path_is_rooted(image, longer, Int(image.words[field]))
  }
}
