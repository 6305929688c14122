// Keeps every age within an age limit that has been lowered.

import ./image { Image }
import ./word { Address, AgeLimit, Header }

// Brings each age in a range of words down to the limit, if it's over it.
pub fn cap(edit words: [u64], start: Address, end: Address, limit: AgeLimit) {
  proved require start <= end <= words.size
  claim words.size == old words.size and every address, value in words {
    was = (old words)[address]
    if start <= address < end { is_capped(was, value, limit) } else { value == was }
  }

  claim terminates
  claim never panics

  for address in start..end {
    header = Header.unpack(words[address])
    if word.is_header(words[address]) and header.age > limit {
      words[address] = Header { ..header, age: limit }.pack()
    }
  }
}

// A header that was over the limit now has that age, and the same tag and size. Any other word is
// as it was.
pub spec fn is_capped(was: u64, now: u64, limit: AgeLimit) -> Bool {
  if not word.is_header(was) or word.age_of(was) <= limit { return now == was }
  word.is_header(now)
    and word.age_of(now) == limit
    and word.words_of(now) == word.words_of(was)
    and Header.unpack(now).tag == Header.unpack(was).tag
}

// This is what setting the age limit makes of the heap `before`.
pub spec fn is_capping_of(after: Image, before: Image) -> Bool {
  after == Image { ..before, words: after.words, age_limit: after.age_limit }
    and after.words.size == before.words.size
    and every address, value in after.words {
      was = before.words[address]
      if before.is_object(address) { is_capped(was, value, after.age_limit) } else { value == was }
    }
}

pub proof fn capping_is_sound(before: Image, after: Image) {
  require before.is_ready() and is_capping_of(after, before)
  claim after.is_sound()
}
