// The first half of a full collection, which is the LISP 2 sliding compaction of old space.
//
// It marks what can be reached, plans a new address for each marked old object, points every slot
// at those addresses, and then slides the objects down. Sliding overwrites the places that they
// leave, so the new addresses are kept in the table that held the marks, and not in the heap.

part proofs/sliding

import ./image { Image }
import ./marker { unmarked }
import ./space { Space }
import ./stats { Stats }
import ./word { Address, AgeLimit, Header }

// Where things are when a compaction begins.
pub data Compaction {
  // The roots are the words before this, apart from nil's.
  roots_end: Address,
  young: Space,
  old_space: Space,
  // The proofs need this to say that the heap is sound.
  age_limit: ProofOnly<AgeLimit>,
}

// Drops the old objects that no root leads to, and packs the rest. Afterward, the table's entry for
// the address that an old object had is its new one, or nil if it was dropped.
pub fn Compaction.run(self, edit words: [u64], edit table: [Address]) -> Stats {
  spec before = @image(old words)
  proved require @image(words).is_laid_out_and_sound() and table.size == words.size
  claim before.tally(@old_space.top).is_reported_in(result) and is_only_packing(result)
  claim before.packed_address(@old_space.top) == @old_space.top - result.bytes_reclaimed / 8
  claim before.is_planned_in(table) and has_packed(before, words, table)
  claim terminates
  claim never panics

  table[@young.start..@young.top].fill(unmarked)
  table[@old_space.start..@old_space.top].fill(unmarked)
  marker.mark(words, edit table, @roots_end, proof_only(@image(words)))

  stats = @plan(words, edit table)
  @relocate(edit words, table, word.first_address, @roots_end)
  @relocate(edit words, table, @young.start, @young.top)
  @relocate(edit words, table, @old_space.start, @old_space.top)
  @slide(edit words, table, proof_only(before))
  stats
}

// Replaces each old object's mark with its new address, and counts what will die or move.
fn Compaction.plan(self, words: [u64], edit table: [Address]) -> Stats {
  spec before = @image(words)
  proved require @image(words).is_laid_out_and_sound() and @image(words).is_marked_in(table)
  claim before.is_planned_in(table)
  claim before.tally(@old_space.top).is_reported_in(result) and is_only_packing(result)
  claim before.packed_address(@old_space.top) == @old_space.top - result.bytes_reclaimed / 8
  claim every object, target in table {
    if @old_space.has(object) { target <= object }
  }

  claim terminates
  claim never panics

  var stats = Stats { full_collections: 1 }, object = @old_space.start, target = @old_space.start
  while object < @old_space.top {
    // Old space has no gaps, so each step lands on a header. No object moves up.
    invariant @old_space.is_boundary(words, object) and @old_space.start <= target <= object
    invariant target == before.packed_address(object) and before.is_marked_in(table)
    invariant every earlier in @old_space.start..object {
      table[earlier] == unmarked or table[earlier] == before.packed_address(earlier) <= earlier
    }

    invariant before.tally(object).is_reported_in(stats) and is_only_packing(stats)
    invariant stats.bytes_reclaimed == (object - target) * 8
    invariant 0 <= stats.objects_reclaimed <= object and 0 <= stats.objects_moved <= object
    invariant 0 <= stats.bytes_moved <= object * 8
    decreases @old_space.top - object

    proof step_over(before, object)
    size = Header.unpack(words[object]).words()
    if table[object] == unmarked {
      stats.objects_reclaimed += 1
      stats.bytes_reclaimed += size * word.bytes_per_word
    } else {
      if target != object {
        stats.objects_moved += 1
        stats.bytes_moved += size * word.bytes_per_word
      }

      table[object] = target
      target += size
    }

    object += size
  }

  stats
}

// Points each slot in a range at its old object's new address. An unmarked entry reads as nil, so a
// dead object's pointer to a dropped one doesn't dangle.
fn Compaction.relocate(self, edit words: [u64], table: [Address], start: Address, end: Address) {
  proved require start <= end <= words.size and @old_space.top <= table.size
  claim words.size == old words.size and every slot, value in words {
    was = (old words)[slot]
    value == if start <= slot < end { @image(old words).relocated(table, was) } else { Int(was) }
  }

  claim terminates
  claim never panics

  for slot in start..end {
    if @old_space.holds(words[slot]) { words[slot] = u64(table[words[slot]]) }
  }
}

// Moves each old object to its new address, and wipes the words that this frees.
fn Compaction.slide(self, edit words: [u64], table: [Address], before: ProofOnly<Image>) {
  proved require before == @image(before.words)
    and before.is_laid_out_and_sound()
    and before.is_planned_in(table)
  proved require before.is_relocated_in(words, table, @old_space.top) and @old_space.is_clean(words)
  claim has_packed(before, words, table)
  claim terminates
  claim never panics

  var object = @old_space.start, target = @old_space.start
  while object < @old_space.top {
    invariant @old_space.is_boundary(before.words, object) and @old_space.start <= target <= object
    invariant target == before.packed_address(object) and words.size == old words.size
    invariant every address, value in words {
      @old_space.start <= address < object or value == (old words)[address]
    }

    // The kept objects so far fill old space up to `target`.
    invariant before.has_slid_in(words, table, object, target)
    decreases @old_space.top - object

    proof step_over(before, object)
    spec (earlier_words, earlier_target) = (words, target)
    size = Header.unpack(words[object]).words()
    if table[object] != unmarked {
      words.copy_items(object, target, size)
      target += size
    }

    proof sliding_goes_on(before, table, earlier_words, words, object, earlier_target)
    object += size
  }

  words[target..@old_space.top].fill(word.nil)
}

pub spec fn Compaction.image(self, words: [u64]) -> Image {
  Image {
    words,
    roots_end: @roots_end,
    young: @young,
    old_space: @old_space,
    age_limit: @age_limit,
  }
}

// The words are those of the packed heap, though old space's top hasn't yet come down.
pub spec fn has_packed(before: Image, words: [u64], table: [Address]) -> Bool {
  (space, top) = (before.old_space, before.packed_address(before.old_space.top))
  space.start <= top <= space.top
    and space.end <= words.size
    and (every address in top..space.end { words[address] == word.nil })
    and before.is_relocated_in(words, table, space.start)
    and before.has_slid_in(words, table, space.top, top)
}

// The statistics say nothing of young objects, and don't yet count the collection.
pub spec fn is_only_packing(stats: Stats) -> Bool {
  stats == Stats {
    full_collections: 1,
    objects_reclaimed: stats.objects_reclaimed,
    bytes_reclaimed: stats.bytes_reclaimed,
    objects_moved: stats.objects_moved,
    bytes_moved: stats.bytes_moved,
  }
}
