// What a heap's words look like between collections, and what a minor collection makes of them.
// It's all for claims, and is never built.

part full, packing, proofs/full

import ./cards { CardTable }
import ./space { Space }
import ./stats { Stats }
import ./word { Address, AgeLimit }

// The roots are the words before `roots_end`, apart from nil's.
pub spec data Image {
  words: [u64],
  roots_end: Int,
  young: Space,
  old_space: Space,
  age_limit: AgeLimit,
}

pub spec fn Image.is_in_a_space(self, address: Int) -> Bool {
  @young.has(address) or @old_space.has(address)
}

pub spec fn Image.is_in_use(self, address: Int) -> Bool {
  0 < address < @roots_end or @is_in_a_space(address)
}

pub spec fn Image.is_object(self, address: Int) -> Bool {
  @is_in_a_space(address) and address < @words.size and word.is_header(@words[address])
}

// Each object is whole and within the age limit, each pointer leads straight to an object, and old
// space has no gap, nor any trace of a promotion that was undone.
pub spec fn Image.is_sound(self) -> Bool {
  @young.has_whole_objects(@words, @age_limit)
    and @old_space.has_whole_objects(@words, @age_limit)
    and @old_space.is_clean(@words)
    and @old_space.has_no_gaps(@words)
    and every address, value in @words {
      if @is_in_use(address) {
        not word.is_forwarding(value) and if word.is_pointer(value) { @is_object(Int(value)) }
      }
    }
}

// The roots and the spaces are in the heap, in that order, and the heap is sound.
pub spec fn Image.is_laid_out_and_sound(self) -> Bool {
  0 < @roots_end <= @young.start
    and @young.end <= @old_space.start
    and @old_space.end <= @words.size
    and @is_sound()
}

// Each slot of old space that points to a young object is on a marked card.
pub spec fn Image.is_covered_by(self, cards: CardTable) -> Bool {
  cards.is_for(@old_space) and every slot, value in @words {
    if @old_space.has(slot) and @young.holds(value) { cards.is_marked(slot) }
  }
}

// The size of the objects in a range that haven't been forwarded.
pub spec fn words_waiting(words: [u64], start: Int, end: Int) -> Int {
  decreases end - start
  claim result >= 0

  if start >= end or not 0 <= start < words.size { return 0 }
  size = if word.is_header(words[start]) { word.words_of(words[start]) } else { 0 }
  size + words_waiting(words, start + 1, end)
}

// While a minor collection is under way, a pointer to a young object may still be as it was.
pub spec type Progress = under_way | finished

// This is what a minor collection makes of the heap `before`.
pub spec fn Image.is_minor_collection_of(self, before: Image) -> Bool {
  @is_copy_of(before, :finished) and @has_one_copy_of_each(before) and @has_only_copies(before)
}

// The roots, the old objects and each copy hold what they did, but that a pointer to a young object
// now points to its copy.
pub spec fn Image.is_copy_of(self, before: Image, progress: Progress) -> Bool {
  @words.size == before.words.size
    and before.young.top <= @words.size
    and (every slot, value in before.words {
      if 0 < slot < before.roots_end or before.old_space.has(slot) {
        @is_updated(before, value, @words[slot], progress)
      }
    })
    and every object in before.young.start..before.young.top {
      if word.is_forwarding(@words[object]) {
        @has_copy_at(before, object, word.target_of(@words[object]), progress)
      } else {
        @words[object] == before.words[object]
      }
    }
}

pub spec fn Image.is_updated(self, before: Image, was: u64, now: u64, progress: Progress) -> Bool {
  if not before.young.holds(was) { return now == was }
  first = @words.get(was) else word.nil
  (word.is_forwarding(first) and now == word.target_of(first))
    or (progress == :under_way and now == was)
}

// The copy is one older, and has the object's tag, size and fields.
pub spec fn Image.has_copy_at(
  self,
  before: Image,
  object: Int,
  target: Int,
  progress: Progress,
) -> Bool {
  header = before.words.get(object) else word.nil
  size = word.words_of(header)
  word.is_header(header)
    and 0 <= object
    and object + size <= before.words.size
    and target + size <= @words.size
    and @is_right_place(before, header, target)
    and @words[target] == word.aged(header, @age_limit)
    and every field in target + 1..target + size {
      @is_updated(before, before.words[field - target + object], @words[field], progress)
    }
}

// An object is promoted if it has reached the age limit. It stays with the survivors if it hasn't,
// or if old space has no room for it.
pub spec fn Image.is_right_place(self, before: Image, header: u64, target: Int) -> Bool {
  size = word.words_of(header)
  is_due = word.age_of(header) + 1 >= @age_limit
  if @young.has(target) {
    target + size <= @young.top and (not is_due or size > @old_space.free())
  } else {
    before.old_space.top <= target and target + size <= @old_space.top and is_due
  }
}

// No two objects share a copy, and the copies take up all the room that the minor collection has
// used.
pub spec fn Image.has_one_copy_of_each(self, before: Image) -> Bool {
  (start, top) = (before.young.start, before.young.top)
  top <= @words.size
    and (every a in start..top {
      every b in start..a {
        if word.is_forwarding(@words[a]) { @words[a] != @words[b] }
      }
    })
    and @young.used() + @old_space.top - before.old_space.top
      == words_waiting(before.words, start, top) - words_waiting(@words, start, top)
}

// Each survivor, and each object that has been added to old space, is the copy of a young object.
pub spec fn Image.has_only_copies(self, before: Image) -> Bool {
  opaque

  every target in 0..@words.size {
    if @is_object(target) and not before.old_space.has(target) { @is_copy(before, target) }
  }
}

pub spec fn Image.is_copy(self, before: Image, target: Int) -> Bool {
  any object in before.young.start..before.young.top {
    first = @words.get(object) else word.nil
    word.is_forwarding(first) and word.target_of(first) == target
  }
}

// A path is a list of slots. It starts in a root or in old space, and goes on each time to a field
// of the object that the last slot points to.
pub spec fn Image.is_path(self, slots: [Int]) -> Bool {
  every step, slot in slots {
    0 < slot < @words.size
      and if step == 0 {
        slot < @roots_end or @old_space.has(slot)
      } else {
        object = Int(@words.get(slots[step - 1]) else word.nil)
        @is_object(object) and object < slot < object + word.words_of(@words[object])
      }
  }
}

// Unlike a list that code could hold, this has no limit on its length.
pub spec data SlotPath { slots: [Int] }

pub spec fn Image.leads_to(self, path: SlotPath, object: Int) -> Bool {
  @is_path(path.slots) and path.slots.last() is some(slot) and @words[slot] == object
}

pub spec fn Image.can_reach(self, object: Int) -> Bool {
  opaque

  any path: SlotPath { @leads_to(path, object) }
}

// The young objects that have a copy are those that could be reached, and no others.
pub spec fn Image.has_copied_just_the_live(self, before: Image) -> Bool {
  before.young.top <= @words.size and every object in before.young.start..before.young.top {
    word.is_forwarding(@words[object]) == before.can_reach(object)
  }
}

// Every young object that could be reached has a copy.
pub proof fn nothing_reachable_is_lost(before: Image, after: Image, path: [Int]) {
  require before.is_sound() and after.is_minor_collection_of(before) and before.is_path(path)
  claim if path.last() is some(slot) and before.young.holds(before.words[slot]) {
    object = Int(before.words[slot])
    word.is_forwarding(after.words[object])
      and after.has_copy_at(before, object, word.target_of(after.words[object]), :finished)
  }

  if path.size > 1 {
    nothing_reachable_is_lost(before, after, path[..path.size - 1])
  }
}
