// The fast path. When slots point in order to small objects that lie side by side, their copies
// will lie side by side too, so one bulk move copies them all. Copying leaves objects in the order
// of their slots, so runs are commonest among those that have already survived a collection.

part of collector

// A larger object is a bulk move by itself.
const max_small_words = 16

// A run is passed over three times, so it's kept short enough to stay in the cache.
const max_run_words = 512

// The slots before `slots_end` point to the objects that fill the `size` words from `source`.
data Run { source: Address, size: Size, slots_end: Address }

fn Collection.forward_in_bulk(edit self, edit words: [u64], start: Address, end: Address) {
  proved require @is_sound(words) and @can_scan(words, start, end)
  claim same as Collection.forward_one_by_one
  claim @has_forwarded(words, old self, old words, start, end)
  claim never panics

  // The heap is the same either way, so only claims about calls can tell that runs are used. Once
  // an object has been copied by itself, the next one isn't if it's just past it and can join a
  // run.
  claim before Collection.forward_alone(collection, now, alone) {
    if last Collection.forward_alone(slot: earlier) returned _
        and collection.are_neighbors(old words, earlier, alone) {
      not collection.can_join_run(now[now[alone]])
    }
  }

  claim before Collection.find_run(end: limit) { limit == end }

  var slot = start, previous = word.nil
  while slot < end {
    invariant start <= slot <= end and @can_scan(words, start, end)
    invariant @has_forwarded(words, old self, old words, start, slot)
    invariant words == Collection.forward_one_by_one.after(slot - start).words
    invariant self == Collection.forward_one_by_one.after(slot - start).self
    invariant if last Collection.forward_alone(slot: earlier) returned _ {
      start <= earlier < slot
        and if @are_forwarded(old words, earlier + 1, slot) { previous == (old words)[earlier] }
    }

    pointer = words[slot]
    if not @from.holds(pointer) {
      slot += 1
      continue
    }

    // Only look for a run just past the last object, so that scattered objects don't pay for it.
    is_near = pointer -% previous <= max_small_words
    previous = pointer
    object = Address(pointer)
    proof has_room_for(self, words, slot)
    if is_near and @can_join_run(words[object]) and @find_run(words, slot, end) is some(run) {
      spec found = state_of(self, words)
      spec copies_end = @survivors.top + run.size
      words.copy_items(run.source, @survivors.top, run.size)
      proof free_words_dont_matter(self, found.words, words)

      for next in slot..run.slots_end {
        invariant is_in_run(found, slot, run, next, state_of(self, words))
        invariant @has_forwarded(words, old self, old words, start, next)

        // The plain version lacks only the copies of the objects that it hasn't come to yet.
        invariant self == Collection.forward_one_by_one.after(next - start).self
        invariant agree_outside(
          words,
          Collection.forward_one_by_one.after(next - start).words,
          @survivors.top,
          copies_end,
        )

        spec fast = state_of(self, words)
        proof next_is_in_place(found, slot, run, next, fast)
        spec plain_words = Collection.forward_one_by_one.after(next - start).words
        proof both_see_the_same(found, slot, run, next, fast, plain_words)

        if @from.holds(words[next]) {
          @forward_moved(edit words, next)
          proof forwarding_goes_on(
            state_of(old self, old words),
            fast,
            state_of(self, words),
            start,
            next,
          )
          proof stays_in_run(found, slot, run, next, fast, state_of(self, words))
          proof still_agree(
            fast,
            state_of(self, words),
            plain_words,
            state_of(
              Collection.forward_one_by_one.after(next + 1 - start).self,
              Collection.forward_one_by_one.after(next + 1 - start).words,
            ),
            next,
            copies_end,
          )
        }
      }

      slot = run.slots_end
    } else {
      @forward_alone(edit words, slot)
      slot += 1
    }
  }
}

// This is `forward`, with the proof that it can't panic. That can't go on `forward` itself, since a
// proof can't follow the plain loop through a call that has a `proved require`.
inline fn Collection.forward_alone(edit self, edit words: [u64], slot: Address) {
  proved require @can_forward(words, slot)
  claim @has_forwarded(words, old self, old words, slot, slot + 1)
  claim never panics

  // The survivor space has room for the object, and no count can overflow.
  proof has_room_for(self, words, slot)
  @forward(edit words, slot)
}

// Finds the run that begins with the young object in the slot `start`. Slots that don't point to a
// young object don't break it.
fn Collection.find_run(self, words: [u64], start: Address, end: Address) -> Run? {
  proved require start < end and @can_scan(words, start, end) and @from.holds(words[start])
  claim if result is some(run) { start < run.slots_end <= end and @is_run(words, start, run) }
  claim if @can_start_run(words, Int(words[start])) { result is not none }

  source = Address(words[start])
  limit = min(source + min(max_run_words, @survivors.free()), @from.top)
  var source_end = source, slot = start
  while slot < end {
    // The slots so far make a run.
    invariant @is_run(words, start, Run { source, size: source_end - source, slots_end: slot })

    if @from.holds(words[slot]) {
      object = Address(words[slot])
      next = object + Header.unpack(words[object]).words()
      if object != source_end or next > limit or not @can_join_run(words[object]) { break }
      source_end = next
    }

    slot += 1
  }

  if source_end == source { return none }
  Run { source, size: source_end - source, slots_end: slot }
}

// Whether the object with this first word is small, has no copy yet, and isn't due for promotion.
fn Collection.can_join_run(self, first: u64) -> Bool {
  word.is_header_within(first, max_small_words) and Header.unpack(first).age + 1 < @age_limit
}

// Forwards a slot whose object's words a bulk move has put in the survivor space's first free
// words.
fn Collection.forward_moved(edit self, edit words: [u64], slot: Address) {
  proved require @can_forward(words, slot) and @is_in_place(words, slot)
  claim @has_forwarded(words, old self, old words, slot, slot + 1)
  claim is_copied(
    state_of(old self, old words),
    state_of(self, words),
    slot,
    Header.unpack((old words)[(old words)[slot]]).words(),
  )

  spec before = state_of(self, words)
  object = Address(words[slot])
  header = words[object]
  target = @survivors.reserve(Header.unpack(header).words())
  words[target] = word.one_older(header)
  words[object] = word.forwarding_to(target)
  @stats.objects_copied += 1
  proof forwarding_is_sound(before, state_of(self, words), slot, u64(target))
  words[slot] = u64(target)
}
