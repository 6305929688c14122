// A World takes random steps on a heap and on a plain graph, and compares the two after each
// collection. random_programs.tests has the tests that use it.
//
// The graph is written from the spec, and doesn't predict the order of copying, so the only
// addresses that it predicts are those of the old objects that a full collection packs.

import promoter {
  AgeLimit, Config, FailedPromotion, Header, Heap, Object, Place, Problem, Stats, Value, Word,
}
import random

// A link is a position in World.nodes.
pub type Cell = nil | number(i32) | link(Int)

// `object` is none once the node has died.
pub data Node { tag: u8, cells: List<Cell>, age: Int = 0, place: Place = :nursery, object: Object? }

pub data World {
  heap: Heap,
  // What the heap was made with, but for the age limit, which is the one that was set last.
  config: Config,
  roots: List<Cell>,
  nodes: List<Node> = [],
  // What each collection so far has done.
  history: List<Stats> = [],
  // The Objects that the last collection made stale, and those that earlier ones did.
  just_stale: List<Object> = [],
  long_stale: List<Object> = [],
  rng: random.Rng,
}

// The kinds of step that a run takes, besides allocations, stores and minor collections. Each kind
// hides some states: a full collection empties old space of its dead, and a change of the limit
// caps the ages. So the runs that leave one out matter too.
pub table Mix | has_full_collections: Bool | changes_limit: Bool {
  minor_only  | false                      | false
  both_kinds  | true                       | false
  every_step  | true                       | true
}

fn Node.words(self) -> Int { @cells.size + 1 }

fn Node.is_old(self) -> Bool { @object is not none and @place == :old_space }

pub fn World.new(seed: u64, config: Config) -> World {
  World {
    heap: Heap.new(config),
    config,
    roots: List.filled(config.roots, Cell.nil),
    rng: random.new(seed),
  }
}

fn World.object(self, id: Int) -> Object { @nodes[id].object else panic("node {id} has died") }

fn World.value(self, cell: Cell) -> Value {
  match cell {
    :nil => :nil
    :number(number) => :number(number)
    :link(id) => :object(@object(id))
  }
}

fn World.words_in(self, place: Place) -> Int {
  @nodes.sum(node => if node.object is not none and node.place == place { node.words() } else { 0 })
}

// A minor collection takes every old object to be live, and so whatever it points to.
fn World.reachable(self, is_full: Bool) -> Set<Int> {
  var seen = Set<Int>(), pending = copy @roots
  for id, node in @nodes {
    if not is_full and node.is_old() { pending.push(:link(id)) }
  }

  while pending.pop() is some(cell) {
    if cell is :link(id) and seen.add(id) { pending.extend(@nodes[id].cells) }
  }

  seen
}

pub fn World.collect(edit self, is_full: Bool = false) {
  live = @reachable(is_full)
  stats = if is_full { @heap.collect_full() } else { @heap.collect() }

  var expected = Stats { collections: 1, last_failure: stats.last_failure }
  if is_full { @pack(live, edit expected) }
  free_before = @old_words_free() + expected.bytes_reclaimed / 8

  @long_stale.append(replace(edit @just_stale, []))
  for id in 0..@nodes.size {
    before = @nodes[id].object else continue
    if is_full or not @nodes[id].is_old() { @just_stale.push(before) }
    @nodes[id].object = @heap.follow(before)
    expect (@nodes[id].object is not none) == live.has(id)
    if @nodes[id].place == :old_space {
      if not is_full { expect @object(id) == before }
    } else if live.has(id) {
      expect @object(id).address != before.address
      expect Word.unpack(@heap.words[before.address]) == :forwarding(@object(id).address)
      @survive(id, edit expected)
    }
  }

  expect stats == expected
  @check_failure(stats.last_failure, free_before)
  @history.push(stats)
  @check_totals()
  @check()
  @check_stale()
}

// Counts the old nodes that a full collection reclaims and moves, and checks where the rest went.
fn World.pack(self, live: Set<Int>, edit stats: Stats) {
  stats.full_collections = 1
  ids = List.filled_by(@nodes.size, id => id).filter(id => @nodes[id].is_old())
  var next = @heap.words.size - @heap.config.old_words
  for id in ids.sorted_by(each_id => @object(each_id).address) {
    words = @nodes[id].words()
    if not live.has(id) {
      stats.objects_reclaimed += 1
      stats.bytes_reclaimed += 8 * words
      continue
    }

    expect @heap.follow(@object(id))?.address == next
    if @object(id).address != next {
      stats.objects_moved += 1
      stats.bytes_moved += 8 * words
    }

    next += words
  }
}

// Only the latest are tried of those that have long been stale, to keep a long run quick.
fn World.check_stale(self) {
  for object in @just_stale { expect @heap.header(object) fails :stale_object }
  for object in @long_stale.last_items(100) {
    expect @heap.header(object) fails :stale_object
    expect @heap.follow(object) fails :stale_object
  }
}

fn World.old_words_free(self) -> Int { @heap.config.old_words - @words_in(:old_space) }

// The survivor space fills from its start, so the latest object to be undone is the furthest in.
fn World.check_failure(self, reported: FailedPromotion?, free_before: Int) {
  config = @config
  undone = @nodes.filter(node => {
    node.object is not none and node.place == :survivor_space and node.age == config.age_limit
  })

  expect (reported is none) == undone.is_empty()
  failure = reported else return
  latest = undone.max_by(node => node.object?.address else 0) else panic("one was undone")
  expect failure.tag == latest.tag and failure.words_needed == latest.words()
  expect (failure.reason == :larger_than_old_space) == (latest.words() > config.old_words)
  expect @old_words_free() <= failure.words_free <= min(free_before, latest.words() - 1)
}

fn World.check_totals(self) {
  expect @heap.totals == Stats {
    collections: @history.size,
    full_collections: @history.sum(stats => stats.full_collections),
    objects_copied: @history.sum(stats => stats.objects_copied),
    bytes_copied: @history.sum(stats => stats.bytes_copied),
    objects_promoted: @history.sum(stats => stats.objects_promoted),
    bytes_promoted: @history.sum(stats => stats.bytes_promoted),
    undone_old_space_full: @history.sum(stats => stats.undone_old_space_full),
    undone_larger_than_old_space: @history.sum(stats => stats.undone_larger_than_old_space),
    last_failure: @history.filter_map(stats => stats.last_failure).last(),
    objects_reclaimed: @history.sum(stats => stats.objects_reclaimed),
    bytes_reclaimed: @history.sum(stats => stats.bytes_reclaimed),
    objects_moved: @history.sum(stats => stats.objects_moved),
    bytes_moved: @history.sum(stats => stats.bytes_moved),
  }
}

// Ages a young node that's live, and counts it.
fn World.survive(edit self, id: Int, edit stats: Stats) {
  config = @config
  is_promoted = @heap.place_of(@object(id)) == :old_space

  edit node = @nodes[id]
  node.age = min(node.age + 1, config.age_limit)
  node.place = if is_promoted { :old_space } else { :survivor_space }
  stats.objects_copied += 1
  stats.bytes_copied += 8 * node.words()

  if is_promoted {
    expect node.age == config.age_limit
    stats.objects_promoted += 1
    stats.bytes_promoted += 8 * node.words()
  } else if node.age == config.age_limit {
    // The collector may choose which objects get the last of the room, but can't refuse one that
    // fits.
    expect node.words() > config.old_words - @heap.words_in(:old_space)
    if node.words() > config.old_words {
      stats.undone_larger_than_old_space += 1
    } else {
      stats.undone_old_space_full += 1
    }
  }
}

// The heap has each node once, with the right contents, and has nothing else.
fn World.check(self) {
  expect @heap.config == @config

  var taken = Set<Int>()
  for node in @nodes {
    object = node.object else continue
    expect @heap.header(object)
      == Header { tag: node.tag, size: u32(node.cells.size), age: node.age }
    expect @heap.place_of(object) == node.place
    for index, cell in node.cells { expect @heap.field(object, index) == @value(cell) }
    for offset in 0..node.words() { expect taken.add(object.address + offset) }
  }

  for index, cell in @roots { expect @heap.root(index) == @value(cell) }
  for place in Place.all { expect @heap.words_in(place) == @words_in(place) }
  expect @words_in(:old_space) <= @heap.config.old_words
  expect @heap.totals.bytes_promoted - @heap.totals.bytes_reclaimed == 8 * @words_in(:old_space)
  expect @heap.words.last_items(@old_words_free()).all(word => Word.unpack(word) == :nil)
}

pub fn World.has_room_for(self, size: Size) -> Bool {
  @words_in(:nursery) + @words_in(:survivor_space) + size < @heap.config.young_words
}

pub fn refusal_of(config: Config, size: Size) -> Problem {
  if size >= config.young_words { :object_too_large } else { :nursery_full }
}

// Returns the new node, or none if the heap was right to refuse it.
fn World.allocate(edit self, size: Size) -> Int? {
  tag = u8(@rng.below(256))
  fits = @has_room_for(size)
  object = @heap.allocate(tag, u32(size)) catch problem {
    expect not fits
    expect problem == refusal_of(@heap.config, size)
    return none
  }

  expect fits
  @nodes.push(Node { tag, cells: List.filled(size, Cell.nil), object })
  @nodes.size - 1
}

// Only the ages that are over the new limit change, and each Object is as good as it was.
pub fn World.set_age_limit(edit self, limit: AgeLimit) {
  before = copy @heap
  @heap.set_age_limit(limit)
  if limit >= @config.age_limit { expect @heap.words == before.words }

  @config.age_limit = limit
  for edit node in @nodes { node.age = min(node.age, limit) }
  for object in @just_stale { expect @heap.follow(object) == before.follow(object) }
  @check_totals()
  @check()
  @check_stale()
}

fn World.set_field(edit self, id: Int, index: Int, cell: Cell) {
  @heap.set_field(@object(id), index, @value(cell))
  @nodes[id].cells[index] = cell
}

fn World.any_node(edit self) -> Int? {
  var ids = List<Int>()
  for id, node in @nodes {
    if node.object is not none { ids.push(id) }
  }

  if ids.is_empty() { none } else { ids[@rng.below(ids.size)] }
}

fn World.any_cell(edit self) -> Cell {
  if @rng.below(2) == 0 and @any_node() is some(id) { return :link(id) }
  if @rng.below(2) == 0 { :nil } else { :number(i32(@rng.below(400) - 100)) }
}

// Overwrites a random root or field.
fn World.store(edit self, cell: Cell) {
  if @rng.below(2) == 0 and @any_node() is some(id) and @nodes[id].cells.size > 0 {
    @set_field(id, @rng.below(@nodes[id].cells.size), cell)
  } else {
    index = @rng.below(@roots.size)
    @heap.set_root(index, @value(cell))
    @roots[index] = cell
  }
}

// Makes a parent and then its children, most of them side by side and in the order of its fields.
fn World.add_family(edit self) {
  size = @rng.below(if @rng.below(8) == 0 { 150 } else { 8 })
  parent = @allocate(size) else return
  for index in 0..size {
    child = if @rng.below(4) == 0 { none } else { @allocate(@rng.below(4)) }
    @set_field(parent, index, if child is some(id) { :link(id) } else { @any_cell() })
  }

  @store(:link(parent))
}

pub fn World.step(edit self, mix: Mix) {
  if mix.changes_limit and @rng.below(6) == 0 {
    @set_age_limit(1 + @rng.below(3))
  } else if mix.has_full_collections and @rng.below(10) == 0 {
    @collect(is_full: true)
  } else {
    match @rng.below(6) {
      0 => @collect()
      1 | 2 => @add_family()
      else => @store(@any_cell())
    }
  }
}

pub fn World.run(edit self, mix: Mix, steps: Size) {
  for _ in 0..steps { @step(mix) }
}
