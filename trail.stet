// What collections leave behind, from which `follow` finds where an object went.

part of promoter

data Trail {
  // The young half that the last collection emptied. Its forwarding pointers stay until the next
  // one copies into it.
  idle: Space,
  // Old space as it was before the last full collection.
  unpacked: Space,
  // An entry for each word of the heap. For each object of `unpacked`, it's the new address, or nil
  // if the object died. A full collection keeps its marks here too, so it needs no other memory.
  new_addresses: List<Address>,
  // How many collections there had been when the last full one ended.
  last_full: Int = 0,
}

fn Trail.new(idle: Space, old_space: Space) -> Trail {
  Trail { idle, unpacked: old_space, new_addresses: List<Address>.filled(old_space.end, 0) }
}

// Returns the new address of an Object that the last collection made stale, or none if it died.
fn Trail.follow(self, words: [u64], object: Object) -> Address? fails Problem {
  if object.is_old {
    if not @unpacked.holds(u64(object.address)) { fail :no_such_object }
    address = @new_addresses[object.address]
    return if address == 0 { none } else { address }
  }

  if not @idle.holds(u64(object.address)) { fail :no_such_object }

  match Word.unpack(words[object.address]) {
    :forwarding(address) => address
    :header(_) => none
    :nil | :pointer(_) | :number(_) => fail :no_such_object
  }
}
