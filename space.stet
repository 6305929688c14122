// A range of the heap's words that's filled from its start.

import ./word { Address, AgeLimit }

// The words from `start` to `top` are in use, and those from `top` to `end` are free.
pub type Space { pub readonly start: Address, pub readonly top: Address, pub readonly end: Address }
  // A space never holds more words than its capacity.
  claim @start <= @top <= @end

pub fn Space.new(start: Address, capacity: Size) -> Space {
  Space { start, top: start, end: start + capacity }
}

pub fn Space.capacity(self) -> Int { @end - @start }

pub fn Space.used(self) -> Int { @top - @start }

pub fn Space.free(self) -> Int { @end - @top }

// Whether an address, or a word that may be a pointer, leads into the part that's in use.
pub fn Space.holds(self, value: u64) -> Bool {
  claim result == (@start <= value < @top)

  // A word below the start wraps around to a huge offset, so one comparison tests both ends.
  value -% u64.wrap(@start) < u64.wrap(@top - @start)
}

// Takes the next `count` free words, and returns the address of the first.
pub fn Space.reserve(edit self, count: Size) -> Address {
  require count <= @free()

  address = @top
  @top += count
  address
}

// Gives back the last `count` words that were reserved.
pub fn Space.release(edit self, count: Size) {
  require count <= @used()

  @top -= count
}

pub spec fn Space.has_grown_from(self, before: Space) -> Bool {
  @start == before.start and @end == before.end and @top >= before.top
}

pub spec fn Space.has(self, address: Int) -> Bool { @start <= address < @top }

// Each header is within the age limit, and is followed by as many fields as it says.
pub spec fn Space.has_whole_objects(self, words: [u64], age_limit: AgeLimit) -> Bool {
  @end <= words.size and every object in @start..@top {
    if word.is_header(words[object]) {
      end = object + word.words_of(words[object])
      word.age_of(words[object]) <= age_limit
        and end <= @top
        and every field in object + 1..end { word.is_value(words[field]) }
    }
  }
}

// The objects lie end to end from the start, so each one's size leads to the next.
pub spec fn Space.has_no_gaps(self, words: [u64]) -> Bool {
  opaque

  @end <= words.size and @is_boundary(words, @start) and every object in @start..@top {
    if word.is_header(words[object]) { @is_boundary(words, object + word.words_of(words[object])) }
  }
}

// An object starts at this address, or the last one ends there.
pub spec fn Space.is_boundary(self, words: [u64], address: Int) -> Bool {
  address == @top or (@has(address) and word.is_header(words.get(address) else word.nil))
}

// Only the headers say where the objects are.
pub proof fn fields_leave_no_gaps(space: Space, before: [u64], after: [u64]) {
  require space.has_no_gaps(before) and after.size == before.size and space.end <= after.size
  require every address in space.start..space.top {
    after[address] == before[address]
      or not (word.is_header(before[address]) or word.is_header(after[address]))
  }

  claim space.has_no_gaps(after)
}

// The free words are all nil.
pub spec fn Space.is_clean(self, words: [u64]) -> Bool {
  @end <= words.size and every address in @top..@end { words[address] == word.nil }
}
