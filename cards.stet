// Remembers which parts of old space may point to young objects, so that a collection needn't scan
// the rest. Old space is cut into cards, and a card that has such a pointer is always marked.

import ./space { Space }
import ./word { Address }

const card_words = 64
const clean: u8 = 0
const marked: u8 = 1

// `start` is the address of the first card. There's a byte for each card, so it can't overflow.
pub type CardTable { start: Address, marks: List<u8> }

pub fn CardTable.new(old_space: Space) -> CardTable {
  marks = List.filled(old_space.capacity().ceil_div(card_words), clean)
  CardTable { start: old_space.start, marks }
}

// Notes that a slot in old space points to a young object.
pub fn CardTable.mark(edit self, slot: Address) { @marks[(slot - @start) / card_words] = marked }

// Calls `scan` with the start and end of each marked card's words, up to the address `top`. The
// card stays marked if that returns true.
pub fn CardTable.scan_marked(edit self, top: Address, scan: fn(Address, Address) -> Bool) {
  cards_in_use = (top - @start).ceil_div(card_words)
  var next = 0
  while @marks[next..cards_in_use].find(marked) is some(skipped) {
    card = next + skipped
    start = @start + card * card_words
    if not scan(start, min(start + card_words, top)) { @marks[card] = clean }
    next = card + 1
  }
}
