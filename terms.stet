// The terms that the claims of promoter.stet use. It's all for claims, and is never built.

part of promoter

spec fn Heap.image(self) -> Image {
  Image {
    words: @words,
    roots_end: first_root + @config.roots,
    young: @young,
    old_space: @old_space,
    age_limit: @config.age_limit,
  }
}

// Each forwarding pointer that the last collection left leads straight to an object.
spec fn Heap.forwards_to_objects(self) -> Bool {
  every address, value in @words {
    if @trail.idle.has(address) and word.is_forwarding(value) {
      @image().is_object(word.target_of(value))
    }
  }
}

// So does each new address that the last full collection left.
spec fn Heap.relocates_to_objects(self) -> Bool {
  every address, target in @trail.new_addresses {
    if @trail.unpacked.has(address) and target != 0 {
      @old_space.has(target) and @image().is_object(target)
    }
  }
}

// The words of both spaces that lowering the limit needn't go over again.
spec fn Heap.words_capped(self) -> Int {
  @young_caps.words_capped(@young) + @old_caps.words_capped(@old_space)
}

// Whether the Object is still good, and there's an object at its address.
spec fn Heap.has(self, object: Object) -> Bool {
  object.epoch == (if object.is_old { @totals.full_collections } else { @totals.collections })
    and @image().is_object(object.address)
}

// Whether there has since been a collection that could move the object.
spec fn Heap.is_stale(self, object: Object) -> Bool {
  object.epoch < if object.is_old { @totals.full_collections } else { @totals.collections }
}

// Whether the Object was good just before the last collection, which made it stale.
spec fn Heap.can_follow(self, object: Object) -> Bool {
  @has_just_gone_stale(object)
    and if object.is_old {
      @trail.unpacked.has(object.address)
    } else {
      @trail.idle.has(object.address)
        and not word.is_value(@words.get(object.address) else word.nil)
    }
}

// The Objects that the last collection made stale can be followed, and no earlier ones can.
spec fn Heap.follows_only_from(self, before: Heap) -> Bool {
  every object: Object {
    (if before.has_issued(object) and not @has(object) {
      @is_stale(object) and @can_follow(object)
    }) and if before.is_stale(object) { not @has_just_gone_stale(object) }
  }
}

// The heap is just as the latest collection left it, or as it started if there has been none. A
// full collection ends with a minor one, so it's the latest if the two left the same totals.
spec fn Heap.is_as_collections_left(self, start: Heap) -> Bool {
  if last Heap.collect(minor) returned _ {
    if last Heap.collect_full(full) returned _ and full.totals == minor.totals {
      identical(self, full)
    } else {
      identical(self, minor)
    }
  } else {
    identical(self, start)
  }
}

spec type Answer = found(Object?) | refused(Problem)

// What `follow` returns, or why it's refused.
spec fn Heap.answer_for(self, object: Object) -> Answer {
  found = @follow(object) catch problem { return :refused(problem) }
  :found(found)
}

// Whether this is the one Object that the heap gives out for an object.
spec fn Heap.has_issued(self, object: Object) -> Bool {
  @has(object) and object.is_old == @old_space.has(object.address)
}

spec fn Heap.has_field(self, object: Object, index: Int) -> Bool {
  @has(object) and 0 <= index < Header.unpack(@words[object.address]).size
}

spec fn Heap.accepts(self, value: Value) -> Bool {
  if value is :object(object) { @has(object) } else { true }
}

spec fn Heap.has_in_slot(self, slot: Int, value: Value) -> Bool {
  0 <= slot < @words.size
    and @accepts(value)
    and Word.unpack(@words[slot]) == match value {
      :nil => Word.nil
      :number(number) => :number(number)
      :object(object) => :pointer(object.address)
    }
}

// Nothing has changed but one slot, and perhaps its card.
spec fn Heap.has_only_set(self, before: Heap, slot: Int) -> Bool {
  identical(self, Heap { ..before, words: @words, cards: @cards })
    and @words.size == before.words.size
    and every address, value in @words { address == slot or value == before.words[address] }
}
