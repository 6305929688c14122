// Runs random programs against the plain graph of model.tests.

import promoter { AgeLimit, Config, Heap, Place }
import ./model { Mix, World, refusal_of }

// A world whose spaces are so small that they often fill.
data Cramped { seed: u64, young_words: u8, old_words: u8, age_limit: AgeLimit }

fn Cramped.world(self) -> World {
  Cramped { seed, young_words, old_words, age_limit } = self
  World.new(seed, Config { young_words, old_words, age_limit, roots: 3 })
}

fn Cramped.run(self, mix: Mix) {
  var world = @world()
  world.run(mix, 100)
  world.collect(is_full: mix.has_full_collections)
}

// One test with `each(Mix.all)` would get little more than a third of the runs that these three do.
test "a cramped heap agrees through minor collections" (cramped: Cramped) {
  cramped.run(:minor_only)
}

test "a cramped heap agrees through both kinds" (cramped: Cramped) { cramped.run(:both_kinds) }

test "a cramped heap agrees as its limit changes" (cramped: Cramped) { cramped.run(:every_step) }

test "a roomy heap agrees with the graph" {
  mix = each(Mix.all)

  // Full collections win room back, so it takes a smaller old space and more roots to fill it.
  (old_words, roots) = if mix.has_full_collections { (400, 12) } else { (1000, 6) }
  config = Config { young_words: 1500, old_words, age_limit: each(1, 2, 3), roots }
  var world = World.new(each(1, 2, 3), config)
  world.run(mix, 400)

  // The run was long enough to fill old space, and to pack it.
  totals = world.heap.totals
  expect totals.objects_promoted > 0 and totals.undone_old_space_full > 0
  if mix.has_full_collections {
    expect totals.objects_reclaimed > 0 and totals.objects_moved > 0
  }

  world.collect(is_full: mix.has_full_collections)
}

test "after age_limit collections in a row, another makes no more room" (cramped: Cramped) {
  var world = cramped.world()
  world.run(:minor_only, 30)
  for _ in 0..cramped.age_limit { world.collect() }

  survivor_words = world.heap.words_in(:survivor_space)
  world.collect()
  expect world.heap.words_in(:survivor_space) == survivor_words
}

test "the allocation that collects runs the rounds that a caller would, and no more" (
  cramped: Cramped,
) {
  var world = cramped.world()
  young = cramped.young_words
  for attempt in 0..18 {
    world.run(:minor_only, 5)
    if attempt >= 12 { world.set_age_limit(1 + world.rng.below(3)) }
    var heap = copy world.heap
    size = world.rng.below(young + 2)
    is_made = is_allocated_collecting(edit heap, size)

    var rounds = 0
    while size < young and not world.has_room_for(size) and rounds < world.config.age_limit {
      world.collect()
      if world.history.last()?.last_failure is not none { world.collect(is_full: true) }
      rounds += 1
    }

    expect is_made == world.has_room_for(size)
    var expected = copy world.heap
    if is_made { _ = expected.allocate(0, u32(size)) }
    expect heap.words == expected.words and heap.totals == expected.totals
    for place in Place.all { expect heap.words_in(place) == expected.words_in(place) }
    for object in world.just_stale { expect heap.follow(object) == expected.follow(object) }
    for object in world.long_stale.last_items(100) {
      expect heap.follow(object) fails :stale_object
    }

    // It never gives up while garbage is in the way.
    if not is_made and size < young {
      expect heap.collect_full().objects_reclaimed == 0
      expect heap.allocate(0, u32(size)) fails :nursery_full
    }
  }
}

fn is_allocated_collecting(edit heap: Heap, size: Size) -> Bool {
  _ = heap.allocate_collecting(0, u32(size)) catch problem {
    expect problem == refusal_of(heap.config, size)
    return false
  }

  true
}

test "copying in bulk leaves every word as copying one by one does" (
  seed: u64,
  age_limit: AgeLimit,
) {
  config = Config { young_words: 800, old_words: 300, age_limit, roots: 4 }
  var bulk = World.new(seed, Config { ..config, copying: :bulk })
  var plain = World.new(seed, Config { ..config, copying: :one_by_one })
  for (mix, steps) in [(Mix.minor_only, 60), (:both_kinds, 40), (:every_step, 30)] {
    for _ in 0..steps {
      bulk.step(mix)
      plain.step(mix)
      expect bulk.heap.words == plain.heap.words and bulk.heap.totals == plain.heap.totals
    }
  }
}
