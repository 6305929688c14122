// A generational copying collector, over a simulated heap that is one array of words:
//
//     | nil | roots | young half | young half | old space |
//
// One young half is in use at a time. It starts with the survivors of the last collection, and the
// rest of it is the nursery, where new objects go.
//
// This file is the whole interface. Each call begins with its claims, whose terms are defined in
// terms.stet. `stet doc promoter.stet --code` prints it without them.

pub module

part references, terms, trail

import ./ages { CapRecord, capping_is_sound, is_capping_of }
import ./cards { CardTable }
import ./collector { Collection }
import ./compactor { Compaction, is_only_packing, packing_is_sound }
import ./image { Image, Stages, stages_make_a_full_collection }
import ./report { is_report_of }
import ./space { Space }
import ./stats
import ./word

pub type Address = word.Address
pub type Age = word.Age
pub type AgeLimit = word.AgeLimit
pub type Copying = collector.Copying
pub type FailedPromotion = stats.FailedPromotion
pub type Header = word.Header
pub type Number = word.Number
pub type Reason = stats.Reason
pub type Stats = stats.Stats
pub type Word = word.Word

// A number of words, up to 32 GiB of them.
pub type Capacity = Int where 0 <= it <= 1 << 32

pub data Config {
  // The words that the nursery and the survivors share. The heap has two halves of this size.
  young_words: Capacity,
  old_words: Capacity,
  // An object grows one older with each collection that it survives, and is promoted when it
  // reaches this age. It's the only part that can change, by `set_age_limit`.
  age_limit: AgeLimit = 3,
  // How many roots there are. They're numbered from 0, and start as nil.
  roots: Capacity = 16,
  copying: Copying = :bulk,
}

// Refers to an object. Use it only with the heap that it came from. A minor collection moves every
// young object, and a full one may move any, so afterward get a new Object from a root, a field or
// `follow`.
pub type Object {
  pub readonly address: Address,
  is_old: Bool,
  // How many collections that could move it there had been when the object was at this address.
  epoch: Int,
}

// Two Objects that are still good are equal just when they refer to the same object.
Object is Equal

// Where an object is.
pub type Place = nursery | survivor_space | old_space

// What a field or a root holds.
pub type Value = nil | number(Number) | object(Object)

// Why a call was refused. Such a call changes nothing, but that `allocate_collecting` may have
// collected before it gave up.
pub type Problem =
  | nursery_full
  | object_too_large
  | stale_object
  | no_such_object
  | no_such_field
  | no_such_root

Problem is Shown {
  fn text(self) -> Text {
    match self {
      :nursery_full => "the nursery has no room for the object"
      :object_too_large => "the object needs more words than young_words"
      :stale_object => "a collection has made the reference stale"
      :no_such_object => "the object isn't in this heap"
      :no_such_field => "the object has no such field"
      :no_such_root => "the heap has no such root"
    }
  }
}

const first_root = word.first_address

pub type Heap {
  pub readonly config: Config,
  // The whole heap. Word.unpack says what each word means.
  pub readonly words: List<u64>,
  // What all of its collections have done.
  pub readonly totals: Stats = Stats {},
  young: Space,
  nursery_start: Address,
  old_space: Space,
  cards: CardTable,
  // The other young half, and all else that `follow` needs to find where an object went.
  trail: Trail,
  // What `set_age_limit` needn't go over again.
  young_caps: CapRecord,
  old_caps: CapRecord,
}
  // The spaces have the sizes that were asked for, and are laid out as at the top of this file.
  claim @young.capacity() == @config.young_words and @trail.idle.capacity() == @config.young_words
  claim min(@young.start, @trail.idle.start) == first_root + @config.roots
  claim @young.end == @trail.idle.start or @trail.idle.end == @young.start
  claim @old_space.start == max(@young.end, @trail.idle.end) and @old_space.end == @words.size
  claim @old_space.capacity() == @config.old_words
  // Every object is whole, and every pointer leads to one.
  claim @image().is_sound() and @image().is_covered_by(@cards)
  claim @forwards_to_objects()
  claim @trail.unpacked.start == @old_space.start and @trail.unpacked.end == @old_space.end
  claim @trail.new_addresses.size == @words.size and @relocates_to_objects()
  claim @young_caps.is_true_of(@young, @words) and @old_caps.is_true_of(@old_space, @words)
  claim every slot, value in @words {
    if first_root <= slot < first_root + @config.roots { word.is_value(value) }
  }
  // Old space holds just what the totals say it should, and only a collection changes them.
  claim @totals.bytes_promoted - @totals.bytes_reclaimed == @old_space.used() * 8
  claim 0 <= @trail.last_full <= @totals.collections and @totals.full_collections >= 0
  claim every pub method except [collect, collect_full, allocate_collecting] {
    @totals == old @totals
  }
  // The age limit stays as it was set last, and the rest of the configuration never changes.
  claim every pub method except [set_age_limit] { @config == old @config }
  // `follow` gives the same answers until the next collection.
  claim every pub method except [collect, collect_full, allocate_collecting] {
    @trail == old @trail and every address in @trail.idle.start..@trail.idle.top {
      @words[address] == (old @words)[address]
    }
  }
  // Only a collection gives `set_age_limit` words to go over again.
  claim every pub method {
    if @totals.collections == old @totals.collections { @words_capped() >= old @words_capped() }
  }
  // An Object that's stale stays so, even if its address is used again.
  claim every pub method {
    every object: Object {
      if (old self).is_stale(object) { @is_stale(object) and not @has(object) }
    }
  }
  // A call that's refused changes nothing. `allocate_collecting` has its own claim about that.
  claim every pub method except [allocate_collecting] {
    if fails { identical(self, old self) }
  }

// Makes an empty heap, and asks for all of its memory at once.
pub fn Heap.new(config: Config) -> Heap {
  claim result.config == config and result.totals == Stats {}
  claim result.young.used() == 0 and every value in result.words { value == word.nil }
  claim never panics

  young = Space.new(first_root + config.roots, config.young_words)
  idle = Space.new(young.end, config.young_words)
  old_space = Space.new(idle.end, config.old_words)
  words = List.filled(old_space.end, word.nil)
  Heap {
    config,
    words,
    young,
    nursery_start: young.start,
    old_space,
    cards: CardTable.new(old_space),
    trail: Trail.new(idle, old_space),
    young_caps: CapRecord.new(young),
    old_caps: CapRecord.new(old_space),
  }
}

// Makes an object in the nursery, with `size` fields that are all nil. Unlike
// `allocate_collecting`, this never collects.
pub fn Heap.allocate(edit self, tag: u8, size: u32) -> Object fails Problem {
  claim never panics
  claim succeeds == (size < old @young.free())
  claim if succeeds {
    @has_issued(result)
      and Header.unpack(@words[result.address]) == Header { tag, size, age: 0 }
      and every field in result.address + 1..result.address + 1 + size { @words[field] == word.nil }
  }

  // It only takes free words, so it can't damage another object.
  claim identical(self, Heap { ..old self, words: @words, young: @young })
  claim if succeeds {
    result.address == old @young.top and @young.top == result.address + 1 + size
  }

  claim every address, value in old @words {
    if (old self).image().is_in_use(address) {
      @image().is_in_use(address) and @words[address] == value
    }
  }

  header = Header { tag, size, age: 0 }
  if header.words() > @young.capacity() { fail :object_too_large }
  if header.words() > @young.free() { fail :nursery_full }

  address = @young.reserve(header.words())
  @words[address] = header.pack()
  @words[address + 1..address + header.words()].fill(word.nil)
  @object_at(address)
}

// Makes an object as `allocate` does, but collects first if it must, so any Object from before the
// call may go stale. If it's refused as :nursery_full, its collections stand.
pub fn Heap.allocate_collecting(edit self, tag: u8, size: u32) -> Object fails Problem {
  claim terminates
  claim never panics except [Stats.add]
  claim if succeeds {
    @has_issued(result)
      and Header.unpack(@words[result.address]) == Header { tag, size, age: 0 }
      and every field in result.address + 1..result.address + 1 + size { @words[field] == word.nil }
  }

  // It only collects if the object doesn't fit, but could.
  claim if size >= @config.young_words { fails :object_too_large and identical(self, old self) }
  claim if size < old @young.free() { succeeds and @totals == old @totals }

  // It only gives up after its last round.
  claim any rounds in 0..=@config.age_limit { @totals.has_run_rounds(old @totals, rounds) }
  claim if fails and size < @config.young_words {
    fails :nursery_full
      and size >= @young.free()
      and @totals.has_run_rounds(old @totals, @config.age_limit)
  }

  // It's some collections and then one `allocate`, and changes nothing before, between or after
  // them. Only the minor collection that's inside a full one starts from a packed heap.
  claim before Heap.collect(heap) {
    heap.is_as_collections_left(old self)
      or (last Heap.compact(packed) returned _ and identical(heap, packed))
  }

  claim before Heap.collect_full(heap) { heap.is_as_collections_left(old self) }
  claim before Heap.allocate(heap) { heap.is_as_collections_left(old self) }
  claim never uses Heap.compact except [Heap.collect_full]
  claim Heap.allocate.calls.size == 1
  claim every Heap.allocate(heap) returned made {
    identical(self, heap) and succeeds and result == made
  }

  claim every Heap.allocate(heap) failed _ { identical(self, heap) and fails }

  // Survivors take up the nursery's room until they're promoted, so one round may not be enough.
  for round in 0..@config.age_limit {
    invariant @totals.has_run_rounds(old @totals, round)
    invariant @is_as_collections_left(old self)

    // A round has only run if the object didn't fit, but could.
    invariant if round == 0 {
      identical(self, old self)
    } else {
      old @young.free() <= size < @config.young_words
    }

    if size < @young.free() or size >= @young.capacity() { break }
    if @collect().promotions_undone() > 0 { _ = @collect_full() }
  }

  @allocate(tag, size)
}

// Returns what a root holds. The roots are numbered from 0.
pub fn Heap.root(self, index: Int) -> Value fails Problem {
  claim never panics
  claim succeeds == (0 <= index < @config.roots)
  claim if succeeds { @has_in_slot(first_root + index, result) }
  claim if succeeds and result is :object(found) { @has_issued(found) }

  @load(@root_slot(index))
}

// Stores a value in a root. Every collection keeps what the roots lead to.
pub fn Heap.set_root(edit self, index: Int, value: Value) fails Problem {
  claim never panics
  claim succeeds == (0 <= index < @config.roots and (old self).accepts(value))
  claim if succeeds {
    @has_in_slot(first_root + index, value) and @has_only_set(old self, first_root + index)
  }

  slot = @root_slot(index)
  @words[slot] = @pack(value)
}

// Returns what a field holds. The fields are numbered from 0.
pub fn Heap.field(self, object: Object, index: Int) -> Value fails Problem {
  claim never panics
  claim succeeds == @has_field(object, index)
  claim if @is_stale(object) { fails :stale_object }
  claim if succeeds { @has_in_slot(object.address + 1 + index, result) }
  claim if succeeds and result is :object(found) { @has_issued(found) }

  @load(@field_slot(object, index))
}

// Stores a value in a field.
pub fn Heap.set_field(edit self, object: Object, index: Int, value: Value) fails Problem {
  claim never panics
  claim succeeds == ((old self).has_field(object, index) and (old self).accepts(value))
  claim if (old self).is_stale(object) { fails :stale_object }
  claim if succeeds {
    @has_in_slot(object.address + 1 + index, value)
      and @has_only_set(old self, object.address + 1 + index)
  }

  slot = @field_slot(object, index)
  @words[slot] = @pack(value)

  // This is the write barrier.
  if slot >= @old_space.start and @young.holds(@words[slot]) { @cards.mark(slot) }
}

// Returns the object's tag, size and age.
pub fn Heap.header(self, object: Object) -> Header fails Problem {
  claim never panics
  claim succeeds == @has(object)
  claim if @is_stale(object) { fails :stale_object }
  claim if succeeds {
    result == Header.unpack(@words[object.address]) and result.age <= @config.age_limit
  }

  Header.unpack(@words[@address_of(object)])
}

// Says which space the object is in.
pub fn Heap.place_of(self, object: Object) -> Place fails Problem {
  claim never panics
  claim succeeds == @has(object)
  claim if @is_stale(object) { fails :stale_object }
  claim if succeeds { (result == :old_space) == @old_space.has(object.address) }

  address = @address_of(object)
  if address >= @old_space.start { return :old_space }
  if address < @nursery_start { :survivor_space } else { :nursery }
}

// Counts the words in use there, including headers and dead objects.
pub fn Heap.words_in(self, place: Place) -> Int {
  claim never panics
  claim if place == :old_space { result == @old_space.used() <= @config.old_words }

  match place {
    :nursery => @young.top - @nursery_start
    :survivor_space => @nursery_start - @young.start
    :old_space => @old_space.used()
  }
}

// Runs a minor collection, and returns what it did. It takes every old object to be live.
pub fn Heap.collect(edit self) -> Stats {
  // Each object that could be reached has one copy, and what pointed to it now points there.
  // No other object is copied.
  claim @image().is_minor_collection_of((old self).image())
  claim @image().has_copied_just_the_live((old self).image())
  claim @trail.idle == old @young

  // An Object that the caller has kept goes stale, unless it was in old space.
  claim every object: Object {
    if (old self).has_issued(object) { @has(object) == (old @old_space).has(object.address) }
  }

  claim @follows_only_from(old self)

  // It always finishes, unless a total has outgrown 64 bits.
  claim terminates
  claim never panics except [Stats.add]

  // The statistics say what it did.
  claim is_report_of(result, (old self).image(), @image())
  claim result.collections == 1 and result.are_minor_and_consistent()
  claim result.bytes_promoted == (@old_space.used() - old @old_space.used()) * 8
  claim result.bytes_copied == @young.used() * 8 + result.bytes_promoted
  claim @totals.is_sum_of(old @totals, result)

  // It copies in the way that was asked for.
  claim before Collection.forward_one_by_one { old @config.copying == :one_by_one }
  claim before Collection.forward_in_bulk { old @config.copying == :bulk }

  // A collection never touches the real heap.
  claim never allocates
  claim never frees

  var collection = Collection {
    age_limit: @config.age_limit,
    copying: @config.copying,
    roots_end: first_root + @config.roots,
    from: @young,
    survivors: Space.new(@trail.idle.start, @trail.idle.capacity()),
    old_space: @old_space,
  }

  collection.run(edit @words, edit @cards)

  @trail.idle = collection.from
  @young = collection.survivors
  @nursery_start = @young.top
  @young_caps = CapRecord.new(@young)
  @old_space = collection.old_space
  @totals.add(collection.stats)
  collection.stats
}

// Runs a full collection, and returns what it did. It keeps just the objects that a root leads to,
// packs the old ones, and then treats the young ones as `collect` does. Every Object goes stale.
pub fn Heap.collect_full(edit self) -> Stats {
  spec before = (old self).image()

  // Each object that a root led to is there once, as it was, and there's no other.
  claim @image().is_full_collection_of(before, @trail.new_addresses)

  // Every Object that the caller has kept goes stale.
  claim every object: Object {
    if (old self).has(object) { @is_stale(object) and not @has(object) }
  }

  claim @follows_only_from(old self)

  // Once old space is packed, the rest is a minor collection, and is reported as one would be.
  claim any packed: Image {
    packed.is_packing_of(before, @trail.new_addresses)
      and @image().is_minor_collection_of(packed)
      and is_report_of(result, packed, @image())
  }

  // The statistics say what it did.
  claim before.tally(before.old_space.top).is_reported_in(result) and result.collections == 1
  claim result.bytes_promoted - result.bytes_reclaimed
    == (@old_space.used() - old @old_space.used()) * 8
  claim result.bytes_copied == @young.used() * 8 + result.bytes_promoted
  claim @totals.is_sum_of(old @totals, result)

  // It always finishes, unless a total has outgrown 64 bits.
  claim terminates
  claim never panics except [Stats.add]

  // A collection never touches the real heap.
  claim never allocates
  claim never frees

  // Once old space has no dead object, a minor collection keeps only what a root leads to.
  var stats = @compact()
  spec packed = @image()
  minor = @collect()
  stats.add(minor)
  @trail.last_full = @totals.collections
  proof stages_make_a_full_collection(Stages {
    before,
    packed,
    after: @image(),
    table: @trail.new_addresses,
  })

  stats
}

// Drops the old objects that no root leads to, and packs the rest. This leaves a heap that a minor
// collection can run on.
fn Heap.compact(edit self) -> Stats {
  spec before = (old self).image()
  claim @image().is_packing_of(before, @trail.new_addresses) and @trail.unpacked == old @old_space
  claim before.tally(before.old_space.top).is_reported_in(result) and is_only_packing(result)
  claim every address in @young.start..@young.top {
    if word.is_header(before.words[address]) { @words[address] == before.words[address] }
  }

  claim @totals.is_sum_of(old @totals, result) and @config == old @config
  claim terminates
  claim never panics except [Stats.add]

  compaction = Compaction {
    roots_end: first_root + @config.roots,
    young: @young,
    old_space: @old_space,
    age_limit: proof_only(@config.age_limit),
  }

  stats = compaction.run(edit @words, edit @trail.new_addresses)
  @trail.unpacked = @old_space
  @old_space.release(stats.bytes_reclaimed / word.bytes_per_word)
  @totals.add(stats)

  // The last collection's forwarding pointers may lead to where an old object used to be.
  @trail.idle = Space.new(@trail.idle.start, @trail.idle.capacity())

  // Slots have moved to other cards. The minor collection cleans those that needn't stay marked.
  @cards.mark_all(@old_space.top)

  // An object whose age hasn't been capped may have slid in among those that have.
  @old_caps = CapRecord.new(@old_space)
  proof packing_is_sound(before, @image(), @trail.new_addresses)

  stats
}

// Finds an object from just before the last collection, of either kind. Returns none if it died
// there. An Object that's still good is returned as it is.
pub fn Heap.follow(self, object: Object) -> Object? fails Problem {
  claim never panics
  claim if @has(object) {
    succeeds and result is some(same) and same.address == object.address
  }

  claim if succeeds and result is some(found) { @has_issued(found) }
  claim if not @has_just_gone_stale(object) { succeeds == @has(object) }
  claim if @is_stale(object) and not @has_just_gone_stale(object) { fails :stale_object }
  claim if @can_follow(object) {
    address = @image().new_address(@trail.new_addresses, object.address)
    succeeds and if result is some(moved) { moved.address == address } else { address == 0 }
  }

  claim if @has_just_gone_stale(object) and not object.is_old {
    first = @words.get(object.address) else word.nil
    if not @trail.idle.has(object.address) or word.is_value(first) {
      fails :no_such_object
    } else if word.is_header(first) {
      succeeds and result is none
    } else {
      succeeds and result is some(moved) and moved.address == word.target_of(first)
    }
  }

  if not @has_just_gone_stale(object) { return @object_at(@address_of(object)) }
  @object_at(try @trail.follow(@words, object))
}

// Sets the age limit for later collections. No age may be over the limit, so any that would be
// comes down to it, in old space too. Nothing moves, and no Object goes stale.
pub fn Heap.set_age_limit(edit self, limit: AgeLimit) {
  claim @config == Config { ..old @config, age_limit: limit }
  claim terminates
  claim never panics

  // Each of its two searches is no longer than what it adds to a count that only a collection
  // lowers. So all the changes between two collections search at most four times the words in use.
  claim ages.cap.calls.size <= 2
  claim every ages.cap(_, start, end) returned _ {
    end - start <= @words_capped() - old @words_capped()
  }

  claim 0 <= old @words_capped() and @words_capped() <= 2 * (@young.used() + @old_space.used())

  // Nothing else changes but the ages that were over the limit.
  claim identical(self, Heap {
    ..old self,
    config: @config,
    words: @words,
    young_caps: @young_caps,
    old_caps: @old_caps,
  })

  claim is_capping_of(@image(), (old self).image())
  claim if limit >= old @config.age_limit { @words == old @words }
  claim if limit == old @config.age_limit { identical(self, old self) }

  // An Object that the caller has kept is as good as it was, and can be followed as it could.
  claim every object: Object {
    @has(object) == (old self).has(object) and @answer_for(object) == (old self).answer_for(object)
  }

  spec before = @image()
  if limit < @config.age_limit {
    @young_caps.cap_rest(edit @words, @young, limit)
    @old_caps.cap_rest(edit @words, @old_space, limit)
  }

  @config.age_limit = limit
  proof capping_is_sound(before, @image())
}
