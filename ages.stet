// Keeps every age within an age limit that has been lowered.

import ./word { Address, AgeLimit, Header }

// Brings each age in a range of words down to the limit, if it's over it.
pub fn cap(edit words: [u64], start: Address, end: Address, limit: AgeLimit) {
  for address in start..end {
    header = Header.unpack(words[address])
    if word.is_header(words[address]) and header.age > limit {
      words[address] = Header { ..header, age: limit }.pack()
    }
  }
}
