// Why packing old space, and then running a minor collection, makes a full collection.

part of image

// The heap before the full collection, once old space is packed, and after the minor collection.
pub spec data Stages { before: Image, packed: Image, after: Image, table: [Address] }

pub spec fn Stages.are_in_order(self) -> Bool {
  @before.is_laid_out_and_sound()
    and @packed.is_laid_out_and_sound()
    and @packed.is_packing_of(@before, @table)
    and @after.is_minor_collection_of(@packed)
    and @after.has_copied_just_the_live(@packed)
    and @after.old_space.has_grown_from(@packed.old_space)
    and @after.age_limit == @before.age_limit
    and @before.roots_end <= @after.young.start
    and @after.young.end <= @before.old_space.start
}

// What packing leaves as it was, and where it puts the rest.
proof fn what_packing_does(before: Image, packed: Image, table: [Address]) {
  require packed.is_packing_of(before, table)
  claim before.is_planned_in(table) and packed.words.size == before.words.size
  claim packed.roots_end == before.roots_end and packed.young == before.young
  claim packed.age_limit == before.age_limit and packed.old_space.start == before.old_space.start
  claim packed.old_space.top == before.packed_address(before.old_space.top)
  claim before.is_relocated_in(packed.words, table, before.old_space.start)
  claim before.has_slid_in(packed.words, table, before.old_space.top, packed.old_space.top)
}

// The slot of the packed heap holds what a rooted slot did, so a young object there is rooted.
spec fn Stages.is_rooted_slot(self, slot: Int) -> Bool {
  value = @packed.words.get(slot) else word.nil
  if @packed.young.holds(value) { @before.is_rooted(Int(value)) }
}

proof fn old_slot_is_rooted(stages: Stages, slot: Int) {
  require stages.are_in_order() and stages.packed.old_space.has(slot)
  claim stages.is_rooted_slot(slot)

  Stages { before, packed, table, .. } = stages
  what_packing_does(before, packed, table)
  prove before.is_filled(table, before.old_space.top, slot)
  prove every object in before.old_space.start..before.old_space.top {
    if before.fills(table, object, slot) { stages.is_rooted_slot(slot) }
  } by {
    prove before.has_moved_in(packed.words, table, object, packed.old_space.top)
    if slot > table[object] {
      field_is_rooted(before, object, slot - table[object] + object)
    }
  }
}

// Packing never makes a pointer to an old object lead to a young one.
proof fn old_stays_old(stages: Stages, value: u64) {
  require stages.are_in_order()

  spec target = stages.before.relocated(stages.table, value)
  claim if stages.before.old_space.has(Int(value)) {
    target == 0 or stages.packed.old_space.has(target)
  }
}

// Whatever the minor collection takes to be live, a root led to.
proof fn live_is_rooted(stages: Stages, slots: [Int]) {
  require stages.are_in_order() and stages.packed.is_path(slots) and slots.size > 0
  decreases slots.size
  claim stages.is_rooted_slot(slots[slots.size - 1])

  Stages { before, packed, table, .. } = stages
  what_packing_does(before, packed, table)
  slot = slots[slots.size - 1]
  if packed.old_space.has(slot) {
    old_slot_is_rooted(stages, slot)
  } else if slots.size == 1 {
    path_is_rooted(before, SlotPath { slots }, Int(before.words[slot]))
    old_stays_old(stages, before.words[slot])
  } else {
    live_is_rooted(stages, slots[..slots.size - 1])
    object = Int(packed.words[slots[slots.size - 2]])
    prove packed.is_object(object) and object < slot < object + word.words_of(packed.words[object])
    prove packed.young.has(object) and packed.young.has(slot)
    old_stays_old(stages, before.words[object])
    prove before.words[object] == packed.words[object]
    field_is_rooted(before, object, slot)
    old_stays_old(stages, before.words[slot])
  }
}

// Whatever young object a root led to, the minor collection has copied.
proof fn rooted_is_copied(stages: Stages, slots: [Int]) {
  require stages.are_in_order() and stages.before.is_path(slots)
  require slots.size > 0 and slots[0] < stages.before.roots_end
  decreases slots.size

  spec value = stages.before.words[slots[slots.size - 1]]
  claim if stages.before.young.holds(value) { word.is_forwarding(stages.after.words[value]) }

  Stages { before, packed, after, table } = stages
  what_packing_does(before, packed, table)
  slot = slots[slots.size - 1]
  if slots.size > 1 {
    earlier = slots[..slots.size - 1]
    object = Int(before.words[slots[slots.size - 2]])
    rooted_is_copied(stages, earlier)
    field_is_followed(stages, object, slot)
  }
}

// A field of an object that's kept ends up leading to what it did.
proof fn field_is_followed(stages: Stages, object: Int, field: Int) {
  require stages.are_in_order() and stages.before.is_object(object)
  require stages.after.new_address(stages.table, object) != 0
  require object < field < object + word.words_of(stages.before.words[object])

  spec (value, target) =
    (stages.before.words[field], stages.after.new_address(stages.table, object))
  claim stages.after.words[field - object + target] == stages.after.followed(stages.table, value)
  claim if stages.before.young.holds(value) { word.is_forwarding(stages.after.words[value]) }

  Stages { before, packed, after, table } = stages
  what_packing_does(before, packed, table)
  if before.old_space.has(object) {
    prove before.has_moved_in(packed.words, table, object, packed.old_space.top)
  }
}

proof fn kept_is_rooted(stages: Stages, object: Int) {
  require stages.are_in_order() and stages.before.is_in_a_space(object)
  claim (stages.after.new_address(stages.table, object) != 0) == stages.before.is_rooted(object)
  claim if stages.before.is_rooted(object) { stages.before.is_object(object) }

  Stages { before, packed, after, table } = stages
  if before.young.has(object) {
    prove every path: SlotPath {
      if packed.leads_to(path, object) { before.is_rooted(object) }
    } by {
      live_is_rooted(stages, path.slots)
    }

    prove every path: SlotPath {
      if before.leads_to(path, object) and path.slots[0] < before.roots_end {
        word.is_forwarding(after.words[object])
      }
    } by {
      rooted_is_copied(stages, path.slots)
    }
  }
}

proof fn object_is_kept(stages: Stages, object: Int) {
  require stages.are_in_order() and stages.before.is_object(object)
  require stages.after.new_address(stages.table, object) != 0
  claim stages.after.has_kept(stages.before, stages.table, object)
  claim stages.packed.old_space.has(stages.after.new_address(stages.table, object))
    == stages.before.old_space.has(object)

  Stages { before, packed, after, table } = stages
  what_packing_does(before, packed, table)
  (target, size) = (after.new_address(table, object), word.words_of(before.words[object]))
  if before.old_space.has(object) {
    // Packing moves an old object whole.
    prove before.has_moved_in(packed.words, table, object, packed.old_space.top)

    // The minor collection then leaves its header alone.
    prove after.words[target] == before.words[object]
  }

  prove every field in target + 1..target + size {
    after.words[field] == after.followed(table, before.words[field - target + object])
  }
}

proof fn nothing_else_is_kept(stages: Stages, target: Int) {
  require stages.are_in_order() and stages.after.is_object(target)
  claim stages.after.is_kept(stages.before, stages.table, target)

  Stages { before, packed, after, table } = stages
  if packed.old_space.has(target) {
    prove before.is_filled(table, before.old_space.top, target)
  } else {
    prove every object in before.young.start..before.young.top {
      if after.new_address(table, object) == target { after.is_kept(before, table, target) }
    } by {
      kept_is_rooted(stages, object)
    }
  }
}

// Packing keeps the old objects in their order.
proof fn later_goes_later(image: Image, object: Int, later: Int) {
  require image.old_space.start <= object < later and image.is_object(object)
  require image.is_rooted(object)
  decreases later - object
  claim image.packed_address(object) < image.packed_address(later)

  if later > object + 1 { later_goes_later(image, object, later - 1) }
}

proof fn nothing_is_merged(stages: Stages, a: Int, b: Int) {
  require stages.are_in_order() and b < a
  claim not stages.after.has_merged(stages.before, stages.table, a, b)

  Stages { before, packed, after, table } = stages
  if after.has_merged(before, table, a, b) {
    if before.old_space.has(b) { later_goes_later(before, b, a) }
  }
}

pub proof fn stages_make_a_full_collection(stages: Stages) {
  require stages.are_in_order()
  claim stages.after.is_full_collection_of(stages.before, stages.table)

  Stages { before, packed, after, table } = stages

  // The two stages keep an object just when a root led to it, and keep it whole.
  prove every object in 0..after.words.size {
    if before.is_object(object) {
      (after.new_address(table, object) != 0) == before.is_rooted(object)
        and if before.is_rooted(object) { after.has_kept(before, table, object) }
    }
  } by {
    kept_is_rooted(stages, object)
    if before.is_rooted(object) { object_is_kept(stages, object) }
  }

  // Every object that's left is one of those, and no two of them have become one.
  prove every target in 0..after.words.size {
    if after.is_object(target) { after.is_kept(before, table, target) }
  } by {
    nothing_else_is_kept(stages, target)
  }

  prove every a in 0..after.words.size {
    every b in 0..a { not after.has_merged(before, table, a, b) }
  } by {
    nothing_is_merged(stages, a, b)
  }
}
