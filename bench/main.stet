// Times collections of a full young half, one object at a time and in bulk.
// The argument is the half's size in words.

import promoter { Config, Copying, Heap, Object }
import random

// The objects have three fields, apart from the array itself and those of mixed_array, which have
// up to six.
type Shape = array | mixed_array | shuffled_array | tree | list

const object_words = 4
const default_words = 1 << 16

// Old space is twice as large, and has to be a Capacity.
const max_words = 1 << 31

// A heap is timed over and over, until there have been this many words or this many rounds.
const total_words = 1 << 23
const max_rounds = 128

// The clock counts whole microseconds, so a shorter time could be off by more than a fiftieth.
type Timing = Duration where it >= 50us
type TooQuick {}

fn nanoseconds_each(time: Timing, objects: Int) -> F64 { time.float_seconds() * 1e9 / F64(objects) }

fn build_array(edit heap: Heap, shape: Shape) -> Object {
  count = (heap.config.young_words - 1) / (object_words + 1)
  array = heap.allocate(0, u32(count))
  var order = List.filled_by(count, index => u32(index)), rng = random.new(1)
  if shape == :shuffled_array { rng.shuffle(edit order) }
  for index in order {
    size = if shape == :mixed_array { rng.below(7) } else { 3 }
    item = heap.allocate(1, u32(size)) catch :nursery_full { break }
    heap.set_field(array, index, :object(item))
  }

  array
}

// Builds it depth first, as a recursive program would.
fn build_tree(edit heap: Heap, count: Int) -> Object {
  claim terminates

  node = heap.allocate(1, 3)
  for side, size in [count / 2, (count - 1) / 2] {
    // allow(deep-input): the count halves at each level.
    if size > 0 {
      heap.set_field(node, side, :object(build_tree(edit heap, size)))
    }
  }

  node
}

fn build_list(edit heap: Heap, count: Int) -> Object {
  var head = heap.allocate(1, 3)
  for _ in 1..count {
    cell = heap.allocate(1, 3)
    heap.set_field(cell, 0, :object(head))
    head = cell
  }

  head
}

fn build(edit heap: Heap, shape: Shape) -> Object {
  count = heap.config.young_words / object_words
  match shape {
    :array | :mixed_array | :shuffled_array => build_array(edit heap, shape)
    :tree => build_tree(edit heap, count)
    :list => build_list(edit heap, count)
  }
}

// Builds a shape in some new heaps, and times the two collections that copy it and the one that
// promotes it. Each of `best` is the fewest nanoseconds for each object so far.
fn measure(shape: Shape, config: Config, heap_count: Size, edit best: [F64; 3]) {
  var heaps = List.filled_by(heap_count, _ => Heap.new(config))

  // The first time only touches the heaps' young pages.
  for is_timed in [false, true] {
    for edit heap in heaps {
      root = build(edit heap, shape)
      heap.set_root(0, :object(root))
    }

    for edit nanoseconds in best {
      var objects = 0
      start = Clock.monotonic()
      for edit heap in heaps { objects += heap.collect().objects_copied }
      time = Timing.of(Clock.monotonic() - start) else fail TooQuick {}
      if is_timed {
        nanoseconds = min(nanoseconds, nanoseconds_each(time, objects))
      }
    }
  }
}

// Returns the best times for each way of copying. They take turns, so that a busy machine slows
// both.
fn compare(shape: Shape, words: Int, heap_count: Size) -> [[F64; 3]; 2] {
  var best = [[F64.infinity(); 3]; 2]
  for _ in 0..min(total_words.ceil_div(words), max_rounds) {
    for copying in Copying.all {
      config = Config { young_words: words, old_words: 2 * words, copying }
      measure(shape, config, heap_count, edit best[Int(copying)])
    }
  }

  best
}

// One small heap is collected too quickly to time, so this times as many together as it takes.
fn best_times(shape: Shape, words: Int) -> [[F64; 3]; 2] {
  var heap_count = 1
  loop {
    return compare(shape, words, heap_count) catch TooQuick(_) {
      heap_count *= 2
      continue
    }
  }
}

fn main() -> u8 {
  words = match Env.args() {
    [] => default_words
    [argument] if argument.to_int() is some(n) and object_words <= n <= max_words => n
    else => {
      Log.line(
        "usage: bench [YOUNG_WORDS], where YOUNG_WORDS is from {object_words} to {max_words}"
      )
      return 2
    }
  }

  Console.print("ns for each object             copy 1  copy 2 promote")
  for shape in Shape.all {
    best = best_times(shape, words)
    for copying in Copying.all {
      columns = best[Int(copying)].map(time => time.to_fixed(1).pad_start(8)).join("")
      Console.print("{shape.name.pad_end(16)}{copying.name.pad_end(13)}{columns}")
    }
  }

  0
}
