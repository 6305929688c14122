// Remembers which parts of old space may point to young objects, so that a collection needn't scan
// the rest. Old space is cut into cards, and a card that has such a pointer is always marked.

import ./space { Space }
import ./word { Address }

const card_words = 64
const clean: u8 = 0
const marked: u8 = 1

// `start` is the address of the first card. There's a byte for each card, so it can't overflow.
pub type CardTable { start: Address, marks: List<u8> }

pub fn CardTable.new(old_space: Space) -> CardTable {
  claim result.is_for(old_space)

  marks = List.filled(old_space.capacity().ceil_div(card_words), clean)
  CardTable { start: old_space.start, marks }
}

// Notes that a slot in old space points to a young object.
pub fn CardTable.mark(edit self, slot: Address) {
  require slot >= @start
  claim @is_marked(slot) and @is_like(old self)
  claim every other: Address {
    if (old self).is_marked(other) { @is_marked(other) }
  }

  @marks[(slot - @start) / card_words] = marked
}

// Marks every card that has a word before the address `top`.
pub fn CardTable.mark_all(edit self, top: Address) {
  proved require @can_take(@start, top)
  claim @is_like(old self) and every slot in @start..top { @is_marked(slot) }

  @marks[..(top - @start).ceil_div(card_words)].fill(marked)
}

// Finds the first marked card from the address `from`, which is where a card starts, up to `top`.
// Cleans it, and returns the start and end of its words.
pub fn CardTable.take_marked(edit self, from: Address, top: Address) -> (Address, Address)? {
  proved require @can_take(from, top)
  claim @is_like(old self)
  claim if result is some((start, end)) { from <= start < end <= top and @can_take(end, top) }
  claim every slot: Address {
    if slot < top and (old self).is_marked(slot) {
      match result {
        some((start, end)) => not from <= slot < start and (@is_marked(slot) or start <= slot < end)
        none => slot < from and @is_marked(slot)
      }
    }
  }

  first = (from - @start).ceil_div(card_words)
  card = first + try @marks[first..(top - @start).ceil_div(card_words)].find(marked)
  @marks[card] = clean

  start = @start + card * card_words
  (start, min(start + card_words, top))
}

pub spec fn CardTable.is_marked(self, slot: Int) -> Bool {
  slot >= @start and @marks.get((slot - @start) / card_words) == marked
}

pub spec fn CardTable.is_for(self, old_space: Space) -> Bool {
  @start == old_space.start and old_space.capacity() <= @marks.size * card_words
}

pub spec fn CardTable.is_like(self, other: CardTable) -> Bool {
  @start == other.start and @marks.size == other.marks.size
}

pub spec fn CardTable.can_take(self, from: Int, top: Int) -> Bool {
  @start <= from <= top <= @start + @marks.size * card_words
    and (from == top or (from - @start) % card_words == 0)
}
