// The minor collection, which is Cheney's breadth-first copy.
//
// To forward a slot is to point it at the copy of the young object that it points to, making that
// copy if there's none yet. The roots are forwarded first, and then the slots of the copies, until
// that makes no more copies. The copies are their own work list, so no other memory is needed.

import ./space { Space }
import ./stats { Stats }
import ./word { Address, AgeLimit, Header }

// The state of a collection that's under way.
pub data Collection {
  age_limit: AgeLimit,
  // The young half that's being emptied: the nursery, and the last collection's survivors.
  from: Space,
  // The other half. It's as large as `from`, so there's room even if everything survives.
  survivors: Space,
  stats: Stats = Stats { collections: 1 },
}

// Copies every young object that can be reached from the roots, which are in the given slots.
pub fn Collection.run(edit self, edit words: [u64], first_root: Address, roots_end: Address) {
  // A collection never touches the real heap.
  claim never allocates
  claim never frees

  @forward_slots(edit words, first_root, roots_end)

  var scanned = @survivors.start
  while scanned < @survivors.top {
    end = @survivors.top
    @forward_slots(edit words, scanned, end)
    scanned = end
  }

  @stats.bytes_copied = @survivors.used() * word.bytes_per_word
}

// Forwards each slot in a range of words. Any headers in the range are passed over.
fn Collection.forward_slots(edit self, edit words: [u64], start: Address, end: Address) {
  for slot in start..end {
    if @from.holds(words[slot]) {
      words[slot] = u64(@evacuate(edit words, Address(words[slot])))
    }
  }
}

// Returns the address of a young object's copy, and makes the copy if this is the first visit.
fn Collection.evacuate(edit self, edit words: [u64], object: Address) -> Address {
  if word.is_forwarding(words[object]) { return word.forwarding_address(words[object]) }

  header = Header.unpack(words[object]).aged(@age_limit)
  @stats.objects_copied += 1
  @copy_to_survivors(edit words, object, header)
}

fn Collection.copy_to_survivors(
  edit self,
  edit words: [u64],
  object: Address,
  header: Header,
) -> Address {
  target = @survivors.reserve(header.words())
  words.copy_items(object, target, header.words())
  words[target] = header.pack()
  words[object] = word.forwarding_to(target)
  target
}
