// Remembers which parts of old space may point to young objects, so that a collection needn't scan
// the rest. Old space is cut into cards, and a card that has such a pointer is always marked.

import ./space { Space }
import ./word { Address }

const card_words = 64
const clean: u8 = 0
const marked: u8 = 1

// `start` is the address of the first card. There's a byte for each card, so it can't overflow.
pub type CardTable { pub readonly start: Address, marks: List<u8> }

pub fn CardTable.new(old_space: Space) -> CardTable {
  marks = List.filled(old_space.capacity().ceil_div(card_words), clean)
  CardTable { start: old_space.start, marks }
}

// Notes that a slot in old space points to a young object.
pub fn CardTable.mark(edit self, slot: Address) { @marks[(slot - @start) / card_words] = marked }

// Finds the first marked card from the address `from`, which is where a card starts, up to `top`.
// Cleans it, and returns the start and end of its words.
pub fn CardTable.take_marked(edit self, from: Address, top: Address) -> (Address, Address)? {
  claim @start == old @start
  claim if result is some((start, end)) { from <= start < end <= top }

  first = (from - @start).ceil_div(card_words)
  card = first + try @marks[first..(top - @start).ceil_div(card_words)].find(marked)
  @marks[card] = clean

  start = @start + card * card_words
  (start, min(start + card_words, top))
}
