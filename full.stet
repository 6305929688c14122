// What a whole full collection makes of a heap's words. It's all for claims, and is never built.

part of image

// Where an object from before the last collection is now, or nil if it died there. An old one's
// entry in the table only counts if that collection was full.
pub spec fn Image.new_address(self, table: [Address], object: Int) -> Int {
  if object >= @old_space.start { return table.get(object) else 0 }
  first = @words.get(object) else word.nil
  if word.is_forwarding(first) { word.target_of(first) } else { 0 }
}

// What a slot that held this value holds now.
pub spec fn Image.followed(self, table: [Address], value: u64) -> Int {
  if word.is_pointer(value) { @new_address(table, Int(value)) } else { Int(value) }
}

// This is what a full collection makes of the heap `before`.
pub spec fn Image.is_full_collection_of(self, before: Image, table: [Address]) -> Bool {
  opaque

  @words.size == before.words.size
    // Each root leads to what it did.
    and (every slot, value in before.words {
      if 0 < slot < before.roots_end { @words[slot] == @followed(table, value) }
    })
    // An object is kept just when a root led to it.
    and (every object in 0..@words.size {
      if before.is_object(object) {
        (@new_address(table, object) != 0) == before.is_rooted(object)
          and if before.is_rooted(object) { @has_kept(before, table, object) }
      }
    })
    // Each object that's left comes from just one of those.
    and (every target in 0..@words.size {
      if @is_object(target) { @is_kept(before, table, target) }
    })
    and every a in 0..@words.size {
      every b in 0..a { not @has_merged(before, table, a, b) }
    }
}

// The object has its tag, size and fields. An old one keeps its age and is packed. A young one is
// one older, and if it's promoted, it goes after all the old ones.
pub spec fn Image.has_kept(self, before: Image, table: [Address], object: Int) -> Bool {
  opaque

  (header, target) = (before.words.get(object) else word.nil, @new_address(table, object))
  size = word.words_of(header)
  0 <= object
    and object + size <= before.words.size
    and @is_object(target)
    and target + size <= @words.size
    and (if before.old_space.has(object) {
      @words[target] == header and target == before.packed_address(object)
    } else {
      @words[target] == word.aged(header, before.age_limit)
        and (@young.has(target) or target >= before.packed_address(before.old_space.top))
    })
    and every field in target + 1..target + size {
      @words[field] == @followed(table, before.words[field - target + object])
    }
}

pub spec fn Image.is_kept(self, before: Image, table: [Address], target: Int) -> Bool {
  opaque

  any object in 0..before.words.size { @comes_from(before, table, target, object) }
}

pub spec fn Image.comes_from(
  self,
  before: Image,
  table: [Address],
  target: Int,
  object: Int,
) -> Bool {
  before.is_object(object) and before.is_rooted(object) and @new_address(table, object) == target
}

pub spec fn Image.has_merged(self, before: Image, table: [Address], a: Int, b: Int) -> Bool {
  before.is_object(a)
    and before.is_object(b)
    and @new_address(table, a) != 0
    and @new_address(table, a) == @new_address(table, b)
}
