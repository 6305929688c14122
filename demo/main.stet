// Grows a linked list until old space fills, and shows what each collection does with its cells.

import promoter { Config, Heap, Object, Problem, Stats, Value }

// A cell has a number and the next cell. With its header, that's three words.
const cell_tag = 1
const number_field = 0
const next_field = 1

const list_root = 0

// Makes a cell, and collects first if the nursery is full. That moves the young objects, so call
// this before reading any Object from the heap.
fn new_cell(edit heap: Heap) -> Object fails Problem {
  // Survivors take up room until they're promoted, so one collection may not be enough.
  for _ in 0..heap.config.age_limit {
    return heap.allocate(cell_tag, 2) catch :nursery_full {
      stats = heap.collect()
      report(heap, stats)
      continue
    }
  }

  heap.allocate(cell_tag, 2)
}

fn push(edit heap: Heap, number: i32) fails Problem {
  cell = new_cell(edit heap)
  heap.set_field(cell, number_field, :number(number))
  heap.set_field(cell, next_field, heap.root(list_root))
  heap.set_root(list_root, :object(cell))
}

fn describe(heap: Heap, cell: Object) -> Text fails Problem {
  :number(number) = heap.field(cell, number_field) else panic("every cell has a number")
  "{number} ({heap.place_of(cell).name}, age {heap.header(cell).age})"
}

fn report(heap: Heap, stats: Stats) fails Problem {
  Console.print(
    "Collection {heap.totals.collections}: {stats.bytes_copied} bytes copied, "
      + "{stats.objects_promoted} promoted, {stats.promotions_undone()} undone"
  )

  if stats.last_failure is some(failure) {
    Console.print(
      "  {failure.reason.name}: {failure.words_needed} words needed, {failure.words_free} free"
    )
  }

  var next: Value = heap.root(list_root)
  while next is :object(cell) {
    Console.print("  cell {describe(heap, cell)}")
    next = heap.field(cell, next_field)
  }
}

fn main() fails Problem {
  // The nursery has room for five cells, and old space for two and a bit.
  var heap = Heap.new(Config { young_words: 15, old_words: 8, age_limit: 2 })
  for number in 1..=4 {
    push(edit heap, i32(number))

    // Nothing points to these, so they die young.
    for _ in 0..3 { _ = new_cell(edit heap) }
  }

  // The last two cells are now due for promotion, but old space has no room for them.
  stats = heap.collect()
  report(heap, stats)
}
