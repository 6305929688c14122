// Times collections of a full young half, one object at a time and in bulk.
// The argument is the half's size in words.

import promoter { Config, Copying, Heap, Object }
import random

// The objects have three fields, apart from the array itself and those of mixed_array, which have
// up to six.
type Shape = array | mixed_array | shuffled_array | tree | list

const object_words = 4
const default_words = 1 << 16

// Old space is twice as large, and has to be a Capacity.
const max_words = 1 << 31

// A small heap is timed over and over, until this many words have been collected.
const total_words = 1 << 23

// The clock counts whole microseconds, so a shorter time could be off by more than a twentieth.
type Timing = Duration where it >= 20us

fn nanoseconds_each(time: Timing, objects: Int) -> F64 { time.float_seconds() * 1e9 / F64(objects) }

fn build_array(edit heap: Heap, shape: Shape) -> Object {
  count = (heap.config.young_words - 1) / (object_words + 1)
  array = heap.allocate(0, u32(count))
  var order = List.filled_by(count, index => u32(index)), rng = random.new(1)
  if shape == :shuffled_array { rng.shuffle(edit order) }
  for index in order {
    size = if shape == :mixed_array { rng.below(7) } else { 3 }
    item = heap.allocate(1, u32(size)) catch :nursery_full { break }
    heap.set_field(array, index, :object(item))
  }

  array
}

// Builds it depth first, as a recursive program would.
fn build_tree(edit heap: Heap, count: Int) -> Object {
  claim terminates

  node = heap.allocate(1, 3)
  for side, size in [count / 2, (count - 1) / 2] {
    // allow(deep-input): the count halves at each level.
    if size > 0 {
      heap.set_field(node, side, :object(build_tree(edit heap, size)))
    }
  }

  node
}

fn build_list(edit heap: Heap, count: Int) -> Object {
  var head = heap.allocate(1, 3)
  for _ in 1..count {
    cell = heap.allocate(1, 3)
    heap.set_field(cell, 0, :object(head))
    head = cell
  }

  head
}

fn build(edit heap: Heap, shape: Shape) -> Object {
  count = heap.config.young_words / object_words
  match shape {
    :array | :mixed_array | :shuffled_array => build_array(edit heap, shape)
    :tree => build_tree(edit heap, count)
    :list => build_list(edit heap, count)
  }
}

// Builds a shape in a new heap, and times the two collections that copy it and the one that
// promotes it. Each of `best` is the fewest nanoseconds for each object so far.
fn measure(shape: Shape, config: Config, edit best: [F64; 3]) {
  var heap = Heap.new(config)

  // The first time only touches the heap's young pages.
  for is_timed in [false, true] {
    root = build(edit heap, shape)
    heap.set_root(0, :object(root))
    for edit nanoseconds in best {
      start = Clock.monotonic()
      stats = heap.collect()
      time = Clock.monotonic() - start
      if is_timed {
        nanoseconds = min(nanoseconds, nanoseconds_each(time, stats.objects_copied))
      }
    }
  }
}

fn main() -> u8 {
  words = match Env.args() {
    [] => default_words
    [argument] if argument.to_int() is some(n) and object_words <= n <= max_words => n
    else => {
      Log.line("usage: bench [YOUNG_WORDS]")
      return 2
    }
  }

  Console.print("ns for each object             copy 1  copy 2 promote")
  for shape in Shape.all {
    // The two ways take turns, so that a busy machine slows both.
    var best = [[F64.infinity(); 3]; 2]
    for _ in 0..total_words.ceil_div(words) {
      for copying in Copying.all {
        config = Config { young_words: words, old_words: 2 * words, copying }
        measure(shape, config, edit best[Int(copying)])
      }
    }

    for copying in Copying.all {
      columns = best[Int(copying)].map(time => time.to_fixed(1).pad_start(8)).join("")
      Console.print("{shape.name.pad_end(16)}{copying.name.pad_end(13)}{columns}")
    }
  }

  0
}
