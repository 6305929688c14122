// Runs random programs against the plain graph of model.tests.

import promoter { AgeLimit, Config, Heap, Place }
import ./model { World, refusal_of }

test "a cramped heap agrees with the graph" (
  seed: u64,
  young: u8,
  old_words: u8,
  age_limit: AgeLimit,
) {
  var world = World.new(seed, Config { young_words: young, old_words, age_limit, roots: 3 })
  world.run(80)
}

test "after age_limit collections in a row, another makes no more room" (
  seed: u64,
  young: u8,
  old_words: u8,
  age_limit: AgeLimit,
) {
  var world = World.new(seed, Config { young_words: young, old_words, age_limit, roots: 3 })
  for _ in 0..30 { world.step() }
  for _ in 0..age_limit { world.collect() }

  survivor_words = world.heap.words_in(:survivor_space)
  world.collect()
  expect world.heap.words_in(:survivor_space) == survivor_words
}

test "the allocation that collects runs the rounds that a caller would, and no more" (
  seed: u64,
  young: u8,
  old_words: u8,
  age_limit: AgeLimit,
) {
  var world = World.new(seed, Config { young_words: young, old_words, age_limit, roots: 3 })
  for attempt in 0..18 {
    for _ in 0..5 { world.step() }
    if attempt >= 12 { world.set_age_limit(1 + world.rng.below(3)) }
    var heap = copy world.heap
    size = world.rng.below(young + 2)
    is_made = is_allocated_collecting(edit heap, size)

    var rounds = 0
    while size < young and not world.has_room_for(size) and rounds < world.config.age_limit {
      world.collect()
      if world.history.last()?.last_failure is not none { world.collect(is_full: true) }
      rounds += 1
    }

    expect is_made == world.has_room_for(size)
    var expected = copy world.heap
    if is_made { _ = expected.allocate(0, u32(size)) }
    expect heap.words == expected.words and heap.totals == expected.totals
    for place in Place.all { expect heap.words_in(place) == expected.words_in(place) }
    for object in world.just_stale { expect heap.follow(object) == expected.follow(object) }
    for object in world.long_stale.last_items(100) {
      expect heap.follow(object) fails :stale_object
    }

    // It never gives up while garbage is in the way.
    if not is_made and size < young {
      expect heap.collect_full().objects_reclaimed == 0
      expect heap.allocate(0, u32(size)) fails :nursery_full
    }
  }
}

fn is_allocated_collecting(edit heap: Heap, size: Size) -> Bool {
  _ = heap.allocate_collecting(0, u32(size)) catch problem {
    expect problem == refusal_of(heap.config, size)
    return false
  }

  true
}

test "a roomy heap agrees with the graph" {
  config = Config { young_words: 1500, old_words: 1000, age_limit: each(1, 2, 3), roots: 6 }
  var world = World.new(each(1, 2, 3), config)
  world.run(400)

  // The run was long enough to fill old space.
  expect world.heap.totals.objects_promoted > 0 and world.heap.totals.undone_old_space_full > 0
}

test "a cramped heap agrees with the graph through collections of both kinds" (
  seed: u64,
  young: u8,
  old_words: u8,
  age_limit: AgeLimit,
) {
  var world = World.new(seed, Config { young_words: young, old_words, age_limit, roots: 3 })
  for _ in 0..80 { world.any_step() }
  world.collect(is_full: true)
}

test "a roomy heap agrees with the graph through collections of both kinds" {
  config = Config { young_words: 1500, old_words: 400, age_limit: each(1, 2, 3), roots: 12 }
  var world = World.new(each(1, 2, 3), config)
  for _ in 0..400 { world.any_step() }
  expect world.heap.totals.objects_reclaimed > 0 and world.heap.totals.objects_moved > 0
}

test "a cramped heap agrees with the graph as its age limit changes" (
  seed: u64,
  young: u8,
  old_words: u8,
  age_limit: AgeLimit,
) {
  var world = World.new(seed, Config { young_words: young, old_words, age_limit, roots: 3 })
  for _ in 0..100 { world.tuning_step() }
}

test "a roomy heap agrees with the graph as its age limit changes" {
  var world = World.new(each(1, 2, 3), Config { young_words: 1500, old_words: 400, roots: 12 })
  for _ in 0..400 { world.tuning_step() }
  expect world.heap.totals.objects_moved > 0 and world.heap.totals.undone_old_space_full > 0
}

test "copying in bulk leaves every word as copying one by one does" (
  seed: u64,
  age_limit: AgeLimit,
) {
  config = Config { young_words: 800, old_words: 300, age_limit, roots: 4 }
  var bulk = World.new(seed, Config { ..config, copying: :bulk })
  var plain = World.new(seed, Config { ..config, copying: :one_by_one })
  for _ in 0..60 {
    bulk.step()
    plain.step()
    expect bulk.heap.words == plain.heap.words and bulk.heap.totals == plain.heap.totals
  }

  for _ in 0..40 {
    bulk.any_step()
    plain.any_step()
    expect bulk.heap.words == plain.heap.words and bulk.heap.totals == plain.heap.totals
  }

  for _ in 0..30 {
    bulk.tuning_step()
    plain.tuning_step()
    expect bulk.heap.words == plain.heap.words and bulk.heap.totals == plain.heap.totals
  }
}
