// A range of the heap's words that's filled from its start.

import ./word { Address, AgeLimit }

// The words from `start` to `top` are in use, and those from `top` to `end` are free.
pub type Space { pub readonly start: Address, pub readonly top: Address, pub readonly end: Address }
  // A space never holds more words than its capacity.
  claim @start <= @top <= @end

pub fn Space.new(start: Address, capacity: Size) -> Space {
  Space { start, top: start, end: start + capacity }
}

pub fn Space.capacity(self) -> Int { @end - @start }

pub fn Space.used(self) -> Int { @top - @start }

pub fn Space.free(self) -> Int { @end - @top }

// Whether an address, or a word that may be a pointer, leads into the part that's in use.
pub fn Space.holds(self, value: u64) -> Bool {
  claim result == (@start <= value < @top)

  // A word below the start wraps around to a huge offset, so one comparison tests both ends.
  value -% u64.wrap(@start) < u64.wrap(@top - @start)
}

// Takes the next `count` free words, and returns the address of the first.
pub fn Space.reserve(edit self, count: Size) -> Address {
  require count <= @free()

  address = @top
  @top += count
  address
}

// Gives back the last `count` words that were reserved.
pub fn Space.release(edit self, count: Size) {
  require count <= @used()

  @top -= count
}

pub spec fn Space.has_grown_from(self, before: Space) -> Bool {
  @start == before.start and @end == before.end and @top >= before.top
}

pub spec fn Space.has(self, address: Int) -> Bool { @start <= address < @top }

// Each header is within the age limit, and is followed by as many fields as it says.
pub spec fn Space.has_whole_objects(self, words: [u64], age_limit: AgeLimit) -> Bool {
  @end <= words.size and every object in @start..@top {
    if word.is_header(words[object]) {
      end = object + word.words_of(words[object])
      word.age_of(words[object]) <= age_limit
        and end <= @top
        and every field in object + 1..end { word.is_value(words[field]) }
    }
  }
}

// The free words are all nil.
pub spec fn Space.is_clean(self, words: [u64]) -> Bool {
  @end <= words.size and every address in @top..@end { words[address] == word.nil }
}
