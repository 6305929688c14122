// Why a minor collection copies the objects that can be reached, and no others.

part of collector

// Each object that has a copy, or that a slot still has to be forwarded to, could be reached in the
// heap `first`.
spec fn Collection.only_follows_live(self, words: [u64], first: Image) -> Bool {
  opaque

  every address, value in words {
    (if @keeps(address) and @from.holds(value) { first.can_reach(Int(value)) })
      and if @from.has(address) and word.is_forwarding(value) { first.can_reach(address) }
  }
}

proof fn path_reaches(image: Image, path: SlotPath, object: Int) {
  require image.leads_to(path, object)
  claim image.can_reach(object)
}

proof fn field_is_reached(image: Image, object: Int, field: Int) {
  require image.can_reach(object) and image.is_object(object) and 0 < object
  require object < field < min(object + word.words_of(image.words[object]), image.words.size)
  claim image.can_reach(Int(image.words[field]))

  prove every path: SlotPath {
    if image.leads_to(path, object) { image.can_reach(Int(image.words[field])) }
  } by {
    longer = SlotPath { slots: path.slots + [field] }
    prove image.is_path(longer.slots)
    path_reaches(image, longer, Int(image.words[field]))
  }
}

proof fn starting_is_live(collection: Collection, words: [u64]) {
  require collection.fits(words) and collection.survivors.used() == 0
  require collection.image(words, collection.from).is_sound()
  claim collection.only_follows_live(words, collection.image(words, collection.from))

  first = collection.image(words, collection.from)
  prove every slot in 0..words.size {
    if collection.keeps(slot) and collection.from.holds(words[slot]) {
      first.can_reach(Int(words[slot]))
    }
  } by {
    path_reaches(first, SlotPath { slots: [slot] }, Int(words[slot]))
  }
}

// The copy's fields are those of a live object, so whatever they point to is live too.
proof fn moving_is_live(before: State, after: State, object: Int, target: Int, first: Image) {
  require before.collection.is_sound(before.words) and is_moved(before, after, object, target)
  require before.collection.is_faithful(before.words, first) and first.can_reach(object)
  claim after.collection.only_follows_live(after.words, first)

  end = object + word.words_of(before.words[object])
  prove every field in object + 1..end { first.can_reach(Int(first.words[field])) } by {
    field_is_reached(first, object, field)
  }
}

proof fn finishing_is_live(collection: Collection, words: [u64], first: Image) {
  require first.is_sound() and collection.is_faithful(words, first)
  require collection.image(words, collection.survivors).is_minor_collection_of(first)
  claim collection.image(words, collection.survivors).has_copied_just_the_live(first)

  now = collection.image(words, collection.survivors)
  prove every object in first.young.start..first.young.top {
    if first.can_reach(object) { word.is_forwarding(words[object]) }
  } by {
    prove every path: SlotPath {
      if first.leads_to(path, object) { word.is_forwarding(words[object]) }
    } by {
      nothing_reachable_is_lost(first, now, path.slots)
    }
  }
}
