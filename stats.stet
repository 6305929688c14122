// What collections have done.

pub data Stats {
  collections: Int = 0,
  objects_copied: Int = 0,
  // This includes the headers.
  bytes_copied: Int = 0,
}

// Adds what later collections did.
pub fn Stats.add(edit self, later: Stats) {
  @collections += later.collections
  @objects_copied += later.objects_copied
  @bytes_copied += later.bytes_copied
}
