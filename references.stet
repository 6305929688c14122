// Turns a caller's Objects, indexes and Values into addresses and words, and back again. Anything
// that could damage the heap is refused here.

part of promoter

fn Heap.object_at(self, address: Address) -> Object {
  is_old = address >= @old_space.start
  Object { address, is_old, epoch: @epoch(is_old) }
}

// Any collection moves a young object, but only a full one moves an old object.
fn Heap.epoch(self, is_old: Bool) -> Int {
  if is_old { @totals.full_collections } else { @totals.collections }
}

// Whether it was the last collection that made the Object stale.
fn Heap.has_just_gone_stale(self, object: Object) -> Bool {
  object.epoch == @epoch(object.is_old) - 1
    and (not object.is_old or @trail.last_full == @totals.collections)
}

fn Heap.refuse_if_stale(self, object: Object) fails Problem {
  if object.epoch != @epoch(object.is_old) { fail :stale_object }
}

// Every Object that a caller passes is checked here, so that only a pointer to a header is stored.
fn Heap.address_of(self, object: Object) -> Address fails Problem {
  @refuse_if_stale(object)

  address = object.address
  is_in_use = @young.holds(u64(address)) or @old_space.holds(u64(address))
  if not is_in_use or not word.is_header(@words[address]) { fail :no_such_object }
  address
}

// A slot is the address of a field or a root.
fn Heap.field_slot(self, object: Object, index: Int) -> Address fails Problem {
  // `header` checks this too, but a negative index is refused without calling it.
  @refuse_if_stale(object)
  if not 0 <= index < @header(object).size { fail :no_such_field }
  object.address + 1 + index
}

fn Heap.root_slot(self, index: Int) -> Address fails Problem {
  if not 0 <= index < @config.roots { fail :no_such_root }
  first_root + index
}

fn Heap.load(self, slot: Address) -> Value {
  match Word.unpack(@words[slot]) {
    :nil => :nil
    :number(number) => :number(number)
    :pointer(address) => :object(@object_at(address))
    :header(_) | :forwarding(_) => panic("a slot only ever holds a value")
  }
}

fn Heap.pack(self, value: Value) -> u64 fails Problem {
  match value {
    :nil => word.nil
    :number(number) => word.pack_number(number)
    :object(object) => u64(@address_of(object))
  }
}
