// Grows a linked list until old space fills, and then drops a cell and reclaims its room. It shows
// what the collections do with the cells.

import promoter { Config, Heap, Object, Problem, Stats, Value }

// A cell has a number and the next cell. With its header, that's three words.
const cell_tag = 1
const number_field = 0
const next_field = 1

const list_root = 0

// Makes a cell, and collects first if the nursery is full. That may move any object, so call
// this before reading any Object from the heap.
fn new_cell(edit heap: Heap) -> Object fails Problem {
  before = heap.totals.collections
  cell = heap.allocate_collecting(cell_tag, 2)
  if heap.totals.collections > before { report(heap, "Totals after an allocation", heap.totals) }
  cell
}

fn push(edit heap: Heap, number: i32) fails Problem {
  cell = new_cell(edit heap)
  heap.set_field(cell, number_field, :number(number))
  heap.set_field(cell, next_field, heap.root(list_root))
  heap.set_root(list_root, :object(cell))
}

// Takes the cell with this number out of the list, if there's one after the first.
fn unlink(edit heap: Heap, number: i32) fails Problem {
  var current: Value = heap.root(list_root)
  while current is :object(cell) and heap.field(cell, next_field) is :object(next) {
    if heap.field(next, number_field) == :number(number) {
      heap.set_field(cell, next_field, heap.field(next, next_field))
      return
    }

    current = :object(next)
  }
}

fn describe(heap: Heap, cell: Object) -> Text fails Problem {
  :number(number) = heap.field(cell, number_field) else panic("every cell has a number")
  "{number} ({heap.place_of(cell).name}, age {heap.header(cell).age})"
}

fn report(heap: Heap, title: Str, stats: Stats) fails Problem {
  Console.print(
    "{title}: {stats.bytes_copied} bytes copied, "
      + "{stats.objects_promoted} promoted, {stats.promotions_undone()} undone"
  )

  if stats.full_collections > 0 {
    Console.print("  {stats.bytes_reclaimed} bytes reclaimed, {stats.bytes_moved} moved")
  }

  if stats.last_failure is some(failure) {
    Console.print(
      "  {failure.reason.name}: {failure.words_needed} words needed, {failure.words_free} free"
    )
  }

  var next: Value = heap.root(list_root)
  while next is :object(cell) {
    Console.print("  cell {describe(heap, cell)}")
    next = heap.field(cell, next_field)
  }
}

fn main() fails Problem {
  // The nursery has room for five cells, and old space for two and a bit.
  var heap = Heap.new(Config { young_words: 15, old_words: 8, age_limit: 2 })
  for number in 1..=4 {
    push(edit heap, i32(number))

    // Nothing points to these, so they die young.
    for _ in 0..3 { _ = new_cell(edit heap) }
  }

  // The last two cells are now due for promotion, but old space has no room for them.
  minor = heap.collect()
  report(heap, "A minor collection", minor)

  // Only a full collection finds that an old cell has died. A young one gets its room at once.
  unlink(edit heap, 2)
  full = heap.collect_full()
  report(heap, "A full collection, without cell 2", full)
}
