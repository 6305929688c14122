// The minor collection, which is Cheney's breadth-first copy.
//
// To forward a slot is to point it at the copy of the young object that it points to, making that
// copy if there's none yet. The roots and the marked cards are forwarded first, and then the slots
// of the copies, until that makes no more copies. The copies are their own work list, so no other
// memory is needed.

part bulk, proofs/bulk, proofs/copies, proofs/counts, proofs/live, proofs/soundness

import ./cards { CardTable }
import ./image { Image, SlotPath, nothing_reachable_is_lost, words_waiting }
import ./promotion { Promotion }
import ./report {
  fate_of, fates, has_counts_of, is_failure_of, is_last_failure, is_last_undone, is_report_of,
}
import ./space { Space, fields_leave_no_gaps }
import ./stats { FailedPromotion, Reason, Stats }
import ./word { Address, AgeLimit, Header }

// How survivors are copied. Both ways leave exactly the same heap.
pub type Copying = one_by_one | bulk

// The state of a minor collection that's under way.
pub data Collection {
  age_limit: AgeLimit,
  copying: Copying,
  // The roots are the words before this, apart from nil's.
  roots_end: Address,
  // The young half that's being emptied: the nursery, and the last collection's survivors.
  from: Space,
  // The other half. It's as large as `from`, so there's room even if everything survives.
  survivors: Space,
  old_space: Space,
  stats: Stats = Stats { collections: 1 },
}

// Copies every young object that can be reached from the roots or old space.
pub fn Collection.run(edit self, edit words: [u64], edit cards: CardTable) {
  proved require @fits(words) and @survivors.used() == 0 and @survivors.free() >= @from.used()
  proved require @stats == Stats { collections: 1 }
  proved require @image(words, @from).is_sound() and @image(words, @from).is_covered_by(cards)
  claim @has_grown_from(old self)
  claim @image(words, @survivors).is_sound() and @image(words, @survivors).is_covered_by(cards)
  claim @image(words, @survivors).is_minor_collection_of((old self).image(old words, @from))
  claim @image(words, @survivors).has_copied_just_the_live((old self).image(old words, @from))
  claim is_report_of(@stats, (old self).image(old words, @from), @image(words, @survivors))
  claim @stats.are_minor_and_consistent()
  claim @stats.bytes_promoted == (@old_space.used() - old @old_space.used()) * 8
  claim @stats.bytes_copied == @survivors.used() * 8 + @stats.bytes_promoted
  claim terminates
  claim never panics

  // It copies in the way that was asked for. Each helper that forwards slots claims that too, which
  // keeps the proof short enough for an importer to find.
  claim before Collection.forward_one_by_one { old @copying == :one_by_one }
  claim before Collection.forward_in_bulk { old @copying == :bulk }

  // A collection never touches the real heap.
  claim never allocates
  claim never frees

  proof whole_objects_fit(@from, words, @age_limit, @from.start)
  spec before = @image(words, @from)
  proof starting_is_live(self, words)
  prove @image(words, @survivors).has_only_copies(before)
  proof starting_is_counted(before, @image(words, @survivors))

  first_promoted = @old_space.top
  @forward_slots(edit words, word.first_address, @roots_end)
  @forward_cards(edit words, edit cards, first_promoted)
  @forward_copies(edit words, first_promoted)
  proof finishing_is_faithful(self, words, before)
  proof finishing_is_live(self, words, before)

  // An object that has just been promoted may point to one that's still young.
  @mark_cards(words, edit cards, first_promoted, @old_space.top)

  @stats.bytes_promoted = (@old_space.top - first_promoted) * word.bytes_per_word
  @stats.bytes_copied = @survivors.used() * word.bytes_per_word + @stats.bytes_promoted
}

// Forwards the slots of old space's marked cards, up to the address `top`.
fn Collection.forward_cards(edit self, edit words: [u64], edit cards: CardTable, top: Address) {
  proved require @is_sound(words)
    and cards.is_for(@old_space)
    and @old_space.start <= top <= @old_space.top
  proved require @are_marked(words, cards, top, @old_space.start)
  claim @has_advanced(words, old self, old words) and cards.is_like(old cards)
  claim @are_marked(words, cards, top, top)
  claim (old self).keeps_all_but(old words, words, @old_space.start, top)
  claim before Collection.forward_one_by_one { old @copying == :one_by_one }
  claim before Collection.forward_in_bulk { old @copying == :bulk }

  var next = @old_space.start
  loop {
    invariant @has_advanced(words, old self, old words) and cards.is_like(old cards)
    invariant cards.can_take(next, top) and @are_marked(words, cards, top, next)
    decreases top - next

    (start, end) = cards.take_marked(next, top) else break
    @forward_slots(edit words, start, end)
    @mark_cards(words, edit cards, start, end)
    next = end
  }
}

// Marks the card of each slot in a range of old space that points to a survivor.
fn Collection.mark_cards(self, words: [u64], edit cards: CardTable, start: Address, end: Address) {
  proved require cards.is_for(@old_space)
    and @old_space.start <= start
    and end <= min(@old_space.end, words.size)
  claim never panics
  claim cards.is_like(old cards)
  claim every slot in start..end {
    if @survivors.holds(words[slot]) { cards.is_marked(slot) }
  }

  claim every slot: Address {
    if (old cards).is_marked(slot) { cards.is_marked(slot) }
  }

  for slot in start..end {
    if @survivors.holds(words[slot]) { cards.mark(slot) }
  }
}

// Forwards the slots of the copies in both spaces, and of the copies that doing so makes.
fn Collection.forward_copies(edit self, edit words: [u64], first_promoted: Address) {
  proved require @is_sound(words) and @old_space.start <= first_promoted <= @old_space.top
  claim @has_advanced(words, old self, old words)
  claim @are_forwarded(words, @survivors.start, @survivors.top)
  claim @are_forwarded(words, first_promoted, @old_space.top)
  claim every slot in 1..@roots_end { words[slot] == (old words)[slot] }
  claim every slot in @old_space.start..first_promoted { words[slot] == (old words)[slot] }
  claim before Collection.forward_one_by_one { old @copying == :one_by_one }
  claim before Collection.forward_in_bulk { old @copying == :bulk }

  var next_survivor = @survivors.start, next_promoted = first_promoted
  while next_survivor < @survivors.top or next_promoted < @old_space.top {
    invariant @survivors.start <= next_survivor <= @survivors.top
    invariant first_promoted <= next_promoted <= @old_space.top
    invariant @are_forwarded(words, @survivors.start, next_survivor)
    invariant @are_forwarded(words, first_promoted, next_promoted)
    decreases @survivors.end - next_survivor + @old_space.end - next_promoted

    (survivors_end, promoted_end) = (@survivors.top, @old_space.top)
    @forward_slots(edit words, next_survivor, survivors_end)
    @forward_slots(edit words, next_promoted, promoted_end)
    (next_survivor, next_promoted) = (survivors_end, promoted_end)
  }
}

// Forwards each slot in a range of words. Any headers in the range are passed over.
fn Collection.forward_slots(edit self, edit words: [u64], start: Address, end: Address) {
  proved require @is_sound(words) and @can_scan(words, start, end)
  claim @has_forwarded(words, old self, old words, start, end)
  claim same as Collection.forward_one_by_one
  claim before Collection.forward_one_by_one { old @copying == :one_by_one }
  claim before Collection.forward_in_bulk { old @copying == :bulk }

  match @copying {
    :one_by_one => @forward_one_by_one(edit words, start, end)
    :bulk => @forward_in_bulk(edit words, start, end)
  }
}

fn Collection.forward_one_by_one(edit self, edit words: [u64], start: Address, end: Address) {
  proved require @is_sound(words) and @can_scan(words, start, end)
  claim @has_forwarded(words, old self, old words, start, end)

  // In particular, the survivors always fit.
  claim never panics
  claim terminates

  for slot in start..end {
    invariant @has_forwarded(words, old self, old words, start, slot)
      and @can_scan(words, start, end)

    if @from.holds(words[slot]) {
      proof has_room_for(self, words, slot)
      @forward(edit words, slot)
    }
  }
}

// Forwards a slot that points to a young object.
inline fn Collection.forward(edit self, edit words: [u64], slot: Address) {
  claim @has_grown_from(old self) and words.size == old words.size
  claim if (old self).can_forward(old words, slot) {
    @has_forwarded(words, old self, old words, slot, slot + 1)
  }

  // This is what the fast path has to match.
  claim if (old self).can_join_run((old words)[(old words)[slot]]) {
    size = Header.unpack((old words)[(old words)[slot]]).words()
    is_copied(state_of(old self, old words), state_of(self, words), slot, size)
  }

  spec before = state_of(self, words)
  target = u64(@evacuate(edit words, Address(words[slot])))
  proof forwarding_is_sound(before, state_of(self, words), slot, target)
  words[slot] = target
}

// Returns the address of a young object's copy, and makes the copy if this is the first visit.
inline fn Collection.evacuate(edit self, edit words: [u64], object: Address) -> Address {
  claim is_evacuated(state_of(old self, old words), state_of(self, words), object, result)

  if word.is_forwarding(words[object]) { return word.forwarding_address(words[object]) }

  header = Header.unpack(words[object]).aged(@age_limit)
  @stats.objects_copied += 1
  if header.age == @age_limit and @promote(edit words, object, header) is some(target) {
    return target
  }

  @copy_to_survivors(edit words, object, header)
}

// Returns the object's address in old space, or none if the promotion had to be undone.
inline fn Collection.promote(
  edit self,
  edit words: [u64],
  object: Address,
  header: Header,
) -> Address? {
  promotion = Promotion.begin(edit words, edit @old_space, object, header)
  if promotion.is_whole() {
    @stats.objects_promoted += 1
    return promotion.commit(edit words)
  }

  promotion.undo(edit words, edit @old_space)
  @stats.add_failure(failure_of(header, @old_space))
  none
}

fn failure_of(header: Header, old_space: Space) -> FailedPromotion {
  words_needed = header.words()
  reason: Reason = if words_needed > old_space.capacity() {
    :larger_than_old_space
  } else {
    :old_space_full
  }

  FailedPromotion { reason, tag: header.tag, words_needed, words_free: old_space.free() }
}

inline fn Collection.copy_to_survivors(
  edit self,
  edit words: [u64],
  object: Address,
  header: Header,
) -> Address {
  target = @survivors.reserve(header.words())
  words.copy_items(object, target, header.words())
  words[target] = header.pack()
  words[object] = word.forwarding_to(target)
  target
}

// Nothing has changed but the statistics, and that there may be more copies.
pub spec fn Collection.has_grown_from(self, before: Collection) -> Bool {
  @age_limit == before.age_limit
    and @roots_end == before.roots_end
    and @copying == before.copying
    and @from == before.from
    and @survivors.has_grown_from(before.survivors)
    and @old_space.has_grown_from(before.old_space)
}

// The heap, taking `young` as the half that's in use.
pub spec fn Collection.image(self, words: [u64], young: Space) -> Image {
  Image { words, roots_end: @roots_end, young, old_space: @old_space, age_limit: @age_limit }
}

// The spaces are all in the heap, and don't overlap.
pub spec fn Collection.fits(self, words: [u64]) -> Bool {
  0 < @roots_end <= min(@from.start, @survivors.start)
    and (@from.end <= @survivors.start or @survivors.end <= @from.start)
    and max(@from.end, @survivors.end) <= @old_space.start
    and @old_space.end <= words.size
}
