// Which objects the fast path takes. That it copies them rightly is tested in
// tests/random_programs.tests.

// The slots are the first words, and the objects start here.
const objects_start = 200

fn object(size: u32, age: word.Age = 0) -> List<u64> {
  var words = List.filled(Int(size) + 1, word.nil)
  words[0] = Header { tag: 0, size, age }.pack()
  words
}

fn pointer_to(offset: Int) -> u64 { u64(objects_start + offset) }

// The words in the first slot's run, and the slots that it covers.
fn first_run(slots: [u64], objects: [u64]) -> (Int, Int)? {
  words = slots + List.filled(objects_start - slots.size, word.nil) + objects
  var from = Space.new(objects_start, objects.size)
  _ = from.reserve(objects.size)
  survivors = Space.new(from.end, objects.size)
  old_space = Space.new(survivors.end, 0)

  collection = Collection {
    age_limit: 3,
    copying: :bulk,
    roots_end: objects_start,
    from,
    survivors,
    old_space,
  }

  run = try collection.find_run(words, 0, slots.size)
  (run.size, run.slots_end)
}

test "a run goes past slots that don't point to a young object" {
  slots = [pointer_to(0), word.nil, pointer_to(3), word.pack_number(7), pointer_to(4)]
  expect first_run(slots, object(2) + object(0, 1) + object(15)) == (20, 5)
}

test "a run ends at a pointer to anything but the next object" {
  slots = [pointer_to(0), pointer_to(2), pointer_to(each(0, 2, 6))]
  expect first_run(slots, object(1).repeat(4)) == (4, 2)
}

test "an object that's large, due for promotion or already copied is in no run" {
  forwarded: List<u64> = [word.forwarding_to(1)]
  other = each(object(16), object(1, 2), object(1, 3), forwarded)
  expect first_run([pointer_to(0), pointer_to(2)], object(1) + other) == (2, 1)
  expect first_run([pointer_to(0)], other) is none
}

test "a long row of objects is cut into runs" {
  slots = List.filled_by(200, index => pointer_to(4 * index))
  expect first_run(slots, object(3).repeat(200)) == (512, 128)
}
