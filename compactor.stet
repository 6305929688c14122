// The first half of a full collection, which is the LISP 2 sliding compaction of old space.
//
// It marks what can be reached, plans a new address for each marked old object, points every slot
// at those addresses, and then slides the objects down. Sliding overwrites the places that they
// leave, so the new addresses are kept in the table that held the marks, and not in the heap.

import ./image { Image }
import ./marker { unmarked }
import ./space { Space }
import ./stats { Stats }
import ./word { Address, AgeLimit, Header }

// Where things are when a compaction begins.
pub data Compaction {
  // The roots are the words before this, apart from nil's.
  roots_end: Address,
  young: Space,
  old_space: Space,
  age_limit: ProofOnly<AgeLimit>,
}

pub spec fn Compaction.image(self, words: [u64]) -> Image {
  Image {
    words,
    roots_end: @roots_end,
    young: @young,
    old_space: @old_space,
    age_limit: @age_limit,
  }
}

// Drops the old objects that no root leads to, and packs the rest. Afterward, the table's entry for
// the address that an old object had is its new one, or nil if it was dropped.
pub fn Compaction.run(self, edit words: [u64], edit table: [Address]) -> Stats {
  table[@young.start..@young.top].fill(unmarked)
  table[@old_space.start..@old_space.top].fill(unmarked)
  marker.mark(words, edit table, @roots_end, proof_only(@image(words)))

  stats = @plan(words, edit table)
  @relocate(edit words, table, word.first_address, @roots_end)
  @relocate(edit words, table, @young.start, @young.top)
  @relocate(edit words, table, @old_space.start, @old_space.top)
  @slide(edit words, table)
  stats
}

// Replaces each old object's mark with its new address, and counts what will die or move.
fn Compaction.plan(self, words: [u64], edit table: [Address]) -> Stats {
  var stats = Stats { full_collections: 1 }, object = @old_space.start, target = @old_space.start
  while object < @old_space.top {
    size = Header.unpack(words[object]).words()
    if table[object] == unmarked {
      stats.objects_reclaimed += 1
      stats.bytes_reclaimed += size * word.bytes_per_word
    } else {
      if target != object {
        stats.objects_moved += 1
        stats.bytes_moved += size * word.bytes_per_word
      }

      table[object] = target
      target += size
    }

    object += size
  }

  stats
}

// Points each slot in a range at its old object's new address. An unmarked entry reads as nil, so a
// dead object's pointer to a dropped one doesn't dangle.
fn Compaction.relocate(self, edit words: [u64], table: [Address], start: Address, end: Address) {
  for slot in start..end {
    if @old_space.holds(words[slot]) { words[slot] = u64(table[words[slot]]) }
  }
}

// Moves each old object to its new address, and wipes the words that this frees.
fn Compaction.slide(self, edit words: [u64], table: [Address]) {
  var object = @old_space.start, target = @old_space.start
  while object < @old_space.top {
    size = Header.unpack(words[object]).words()
    if table[object] != unmarked {
      words.copy_items(object, target, size)
      target += size
    }

    object += size
  }

  words[target..@old_space.top].fill(word.nil)
}
