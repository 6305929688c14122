// What a heap's words look like between collections. It's all for claims, and is never built.

import ./cards { CardTable }
import ./space { Space }
import ./word { AgeLimit }

// The roots are the words before `roots_end`, apart from nil's.
pub spec data Image {
  words: [u64],
  roots_end: Int,
  young: Space,
  old_space: Space,
  age_limit: AgeLimit,
}

pub spec fn Image.is_in_use(self, address: Int) -> Bool {
  0 < address < @roots_end or @young.has(address) or @old_space.has(address)
}

pub spec fn Image.is_object(self, address: Int) -> Bool {
  (@young.has(address) or @old_space.has(address))
    and address < @words.size
    and word.is_header(@words[address])
}

// Each object is whole and within the age limit, and each pointer leads straight to an object.
pub spec fn Image.is_sound(self) -> Bool {
  @young.has_whole_objects(@words, @age_limit)
    and @old_space.has_whole_objects(@words, @age_limit)
    and every address, value in @words {
      if @is_in_use(address) {
        not word.is_forwarding(value) and if word.is_pointer(value) { @is_object(Int(value)) }
      }
    }
}

// Each slot of old space that points to a young object is on a marked card.
pub spec fn Image.is_covered_by(self, cards: CardTable) -> Bool {
  cards.is_for(@old_space) and every slot, value in @words {
    if @old_space.has(slot) and @young.holds(value) { cards.is_marked(slot) }
  }
}
