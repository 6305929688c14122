// The fast path. When slots point in order to small objects that lie side by side, their copies
// will lie side by side too, so one bulk move copies them all. Copying leaves objects in the order
// of their slots, so runs are commonest among those that have already survived a collection.

part of collector

// A larger object is a bulk move by itself.
const max_small_words = 16

// A run is passed over three times, so it's kept short enough to stay in the cache.
const max_run_words = 512

// The slots before `slots_end` point to the objects that fill the `size` words from `source`.
data Run { source: Address, size: Size, slots_end: Address }

fn Collection.forward_in_bulk(edit self, edit words: [u64], start: Address, end: Address) {
  tested claim same as Collection.forward_one_by_one

  var slot = start, previous = word.nil
  while slot < end {
    pointer = words[slot]
    if @from.holds(pointer) {
      // Only look for a run just past the last object, so that scattered objects don't pay for it.
      is_near = pointer -% previous <= max_small_words
      previous = pointer
      object = Address(pointer)
      if is_near and @can_join_run(words[object]) and @find_run(words, slot, end) is some(run) {
        @copy_run(edit words, slot, run)
        slot = run.slots_end
        continue
      }

      words[slot] = u64(@evacuate(edit words, object))
    }

    slot += 1
  }
}

// Finds the run that begins with the young object in the slot `start`. Slots that don't point to a
// young object don't break it.
fn Collection.find_run(self, words: [u64], start: Address, end: Address) -> Run? {
  source = Address(words[start])
  limit = min(source + min(max_run_words, @survivors.free()), @from.top)
  var source_end = source, slot = start
  while slot < end {
    if @from.holds(words[slot]) {
      object = Address(words[slot])
      next = object + Header.unpack(words[object]).words()
      if object != source_end or next > limit or not @can_join_run(words[object]) { break }
      source_end = next
    }

    slot += 1
  }

  if source_end == source {
    none
  } else {
    Run { source, size: source_end - source, slots_end: slot }
  }
}

// Whether the object with this first word is small, has no copy yet, and isn't due for promotion.
fn Collection.can_join_run(self, first: u64) -> Bool {
  word.is_header_within(first, max_small_words) and Header.unpack(first).age + 1 < @age_limit
}

// Moves a run's words all at once, and then ages and forwards each of its objects.
fn Collection.copy_run(edit self, edit words: [u64], start: Address, run: Run) {
  target = @survivors.reserve(run.size)
  words.copy_items(run.source, target, run.size)

  var count = 0
  for slot in start..run.slots_end {
    if @from.holds(words[slot]) {
      object = Address(words[slot])
      moved = target + (object - run.source)
      words[moved] = word.one_older(words[object])
      words[object] = word.forwarding_to(moved)
      words[slot] = u64(moved)
      count += 1
    }
  }

  @stats.objects_copied += count
}
