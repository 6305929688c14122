// Keeps every age within an age limit that has been lowered.

import ./image { Image }
import ./space { Space }
import ./word { Address, AgeLimit, Header }

// The limits that a heap's can come down to.
pub type LoweredLimit = Int where 1 <= it <= 2

// How much of a space has been capped, so that lowering the limit again needn't look there. Only a
// collection ages or moves an object, so a record holds until one does that in its space.
pub type CapRecord {
  // For each LoweredLimit in turn, an address before which no object is older than that.
  ends: [Address; 2],
}

// A record that knows nothing of the space's ages.
pub fn CapRecord.new(space: Space) -> CapRecord { CapRecord { ends: [space.start; 2] } }

// Caps the part of the space that isn't yet known to be within the limit.
pub fn CapRecord.cap_rest(edit self, edit words: [u64], space: Space, limit: LoweredLimit) {
  proved require max(@ends[0], @ends[1]) <= space.top <= words.size

  edit end = @ends[limit - 1]
  cap(edit words, end, space.top, limit)
  end = space.top
}

// Brings each age in a range of words down to the limit, if it's over it.
pub fn cap(edit words: [u64], start: Address, end: Address, limit: AgeLimit) {
  proved require start <= end <= words.size
  claim words.size == old words.size and every address, value in words {
    was = (old words)[address]
    if start <= address < end { is_capped(was, value, limit) } else { value == was }
  }

  claim terminates
  claim never panics

  for address in start..end {
    header = Header.unpack(words[address])
    if word.is_header(words[address]) and header.age > limit {
      words[address] = Header { ..header, age: limit }.pack()
    }
  }
}

pub spec fn CapRecord.is_true_of(self, space: Space, words: [u64]) -> Bool {
  is_capped_to(space, words, @ends[0], 1) and is_capped_to(space, words, @ends[1], 2)
}

// No object of the space before the address `end` is older than the limit.
spec fn is_capped_to(space: Space, words: [u64], end: Int, limit: AgeLimit) -> Bool {
  space.start <= end <= space.top and every address, value in words {
    if space.start <= address < end and word.is_header(value) { word.age_of(value) <= limit }
  }
}

// The words that the record covers, counted once for each of the two limits.
pub spec fn CapRecord.words_capped(self, space: Space) -> Int {
  (@ends[0] - space.start) + (@ends[1] - space.start)
}

// A header that was over the limit now has that age, and the same tag and size. Any other word is
// as it was.
pub spec fn is_capped(was: u64, now: u64, limit: AgeLimit) -> Bool {
  if not word.is_header(was) or word.age_of(was) <= limit { return now == was }
  word.is_header(now)
    and word.age_of(now) == limit
    and word.words_of(now) == word.words_of(was)
    and Header.unpack(now).tag == Header.unpack(was).tag
}

// This is what setting the age limit makes of the heap `before`.
pub spec fn is_capping_of(after: Image, before: Image) -> Bool {
  after == Image { ..before, words: after.words, age_limit: after.age_limit }
    and after.words.size == before.words.size
    and every address, value in after.words {
      was = before.words[address]
      if before.is_object(address) { is_capped(was, value, after.age_limit) } else { value == was }
    }
}

pub proof fn capping_is_sound(before: Image, after: Image) {
  require before.is_laid_out_and_sound() and is_capping_of(after, before)
  claim after.is_sound()
}
