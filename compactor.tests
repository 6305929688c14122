// The heap has one root at address 1, then a young half, and then old space. Both are full.
fn compacted(root: u64, young_words: [u64], old_words: [u64]) -> (List<u64>, Stats) {
  var young = Space.new(2, young_words.size), old_space = Space.new(young.end, old_words.size)
  _ = young.reserve(young_words.size)
  _ = old_space.reserve(old_words.size)

  // The table still has what an earlier compaction left in it.
  var words = [word.nil, root] + young_words + old_words
  var table = List<Address>.filled(words.size, 1)
  compaction = Compaction { roots_end: 2, young, old_space, age_limit: proof_only(1) }
  stats = compaction.run(edit words, edit table)
  (words, stats)
}

fn object(fields: [u64]) -> List<u64> {
  [Header { tag: 0, size: u32(fields.size), age: 1 }.pack()] + fields
}

test "an object can slide over its own words" {
  seven = word.pack_number(7)
  (words, stats) = compacted(3, [], object([]) + object([seven, 3, word.nil]))
  expect words == [word.nil, 2] + object([seven, 2, word.nil]) + [word.nil]
  expect stats == Stats {
    full_collections: 1,
    objects_reclaimed: 1,
    bytes_reclaimed: 8,
    objects_moved: 1,
    bytes_moved: 32,
  }
}

test "a live young object keeps an old one, and a dead one is left with no dangling pointer" {
  (words, stats) = compacted(4, object([6]) + object([7]), object([]) + object([]))
  expect words == [word.nil, 4] + object([word.nil]) + object([6]) + object([]) + [word.nil]
  expect (stats.objects_reclaimed, stats.objects_moved) == (1, 1)
}
