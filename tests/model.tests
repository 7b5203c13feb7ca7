// Runs the package beside a plain version, which keeps a separate list for each area, and checks
// the rules in NOTES.md after every step. It sees only what a user of the package would. The model
// works out each rule for itself on purpose, so that one slip can't change both.
import random
import stacks { Full, Memory, Reserve }

// The calls that change a memory, with their arguments other than the area.
type Action =
  | push(u8)
  | extend(List<u8>)
  | extend_from(u8, u8, u8)
  | grow_by(u8, u8)
  | insert(u8, List<u8>)
  | replace_range(u8, u8, List<u8>)
  | pop
  | pop_into(u8)
  | remove_range(u8, u8)
  | truncate(u8)
  | set_byte(u8, u8)
  | reverse_range(u8, u8)
  | set_reserve(u8)
  | set_reserves(List<(u8, u8)>)

data Step { area: u8, action: Action }

// `baselines` has the areas' sizes at the last repack.
data Model { capacity: Int, areas: List<List<u8>>, baselines: List<Int>, reserves: List<Int> }

fn Model.new(capacity: Size, area_count: Size) -> Model {
  Model {
    capacity,
    areas: List.filled(area_count, List<u8>()),
    baselines: List.filled(area_count, 0),
    reserves: List.filled(area_count, 0),
  }
}

fn Model.occupied(self, area: Int) -> Int { max(@areas[area].size, @reserves[area]) }

fn Model.spare(self) -> Int {
  @capacity - List.filled_by(@areas.size, i => @occupied(i)).sum()
}

// How far an area's size is above both its size at the last repack and the lower of its reserves
// before and after this step.
fn Model.growth(self, area: Int, reserve_before: Int) -> Int {
  (size, reserve) = (@areas[area].size, min(reserve_before, @reserves[area]))
  if size <= @baselines[area] or size <= reserve { return 0 }
  min(size - @baselines[area], size - reserve)
}

// Returns the model as it would be after a step, even one that doesn't fit, and any popped bytes.
fn Model.after(self, step: Step) -> (Model, List<u8>?) {
  var next = copy self, popped: List<u8>? = none
  edit contents = next.areas[step.area]
  match step.action {
    :push(byte) => contents.push(byte)
    :extend(bytes) => contents.extend(bytes)
    :extend_from(source, from, to) => contents.extend(@areas[source][from..to])
    :grow_by(count, byte) => contents.grow_by(count, byte)
    :insert(at, bytes) => contents = concat([contents[..at], bytes[..], contents[at..]])
    :replace_range(from, to, bytes) =>
      contents = concat([contents[..from], bytes[..], contents[to..]])
    :pop => if contents.pop() is some(byte) { popped = [byte] }
    :pop_into(count) => if count <= contents.size {
      popped = contents.split_off(contents.size - count)
    }
    :remove_range(from, to) => contents.remove_range(from, to)
    :truncate(size) => contents.truncate(size)
    :set_byte(at, byte) => if not contents.is_empty() { contents[at] = byte }
    :reverse_range(from, to) => contents[from..to].reverse()
    :set_reserve(size) => next.reserves[step.area] = size
    :set_reserves(pairs) => for (area, size) in pairs { next.reserves[area] = size }
  }

  (next, popped)
}

// Makes a step's call on the real memory, and returns any bytes that it pops.
fn make_call(edit memory: Memory, step: Step) -> List<u8>? {
  area = Int(step.area)
  match step.action {
    :push(byte) => memory.push(area, byte)
    :extend(bytes) => memory.extend(area, bytes)
    :extend_from(source, from, to) => memory.extend_from(area, source, from, to)
    :grow_by(count, byte) => memory.grow_by(area, count, byte)
    :insert(at, bytes) => memory.insert(area, at, bytes)
    :replace_range(from, to, bytes) => memory.replace_range(area, from, to, bytes)
    :pop => return [try memory.pop(area)]
    :pop_into(count) => {
      var out = List.filled(count, u8(0))
      if memory.pop_into(area, edit out) { return out }
    }
    :remove_range(from, to) => memory.remove_range(area, from, to)
    :truncate(size) => memory.truncate(area, size)
    :set_byte(at, byte) => if memory.size(area) > 0 { memory.bytes(area)[at] = byte }
    :reverse_range(from, to) => memory.bytes(area)[from..to].reverse()
    :set_reserve(size) => memory.set_reserve(area, size)
    :set_reserves(pairs) =>
      memory.set_reserves(pairs.map(((named, size)) => Reserve { area: named, size }))
  }

  none
}

// Takes a step in both, and checks the outcome.
fn take_step(edit memory: Memory, edit model: Model, drawn: Step) {
  step = made_valid(drawn, model)
  before = copy memory
  (next, popped) = model.after(step)
  refusal = refusal_of(() => {
    really_popped = make_call(edit memory, step)
    expect really_popped == popped
  })

  wanted = model.spare() - next.spare()
  if wanted > model.spare() {
    expect refusal == Full { wanted, spare: model.spare() } and memory == before
    return
  }

  expect refusal is none
  expect_same_contents(memory, next)
  expect memory.bytes_moved - before.bytes_moved == bytes_displaced(before, memory)

  count = model.areas.size
  runs_into_next = any i in 0..count { next.occupied(i) > model.occupied(i) + before.gap(i) }
  growths = List.filled_by(count, i => next.growth(i, model.reserves[i]))
  model = next
  if runs_into_next {
    expect memory.repack_count == before.repack_count + 1
    expect_fair_gaps(memory, model, growths)
    model.baselines = model.areas.map(bytes => bytes.size)
  } else {
    expect memory.repack_count == before.repack_count and memory.bytes_moved == before.bytes_moved
    expect every i in 0..count { memory.start(i) == before.start(i) }
  }
}

// Takes a step's areas and positions modulo the number that there are.
fn made_valid(step: Step, model: Model) -> Step {
  area = wrapped(step.area, model.areas.size)
  size = model.areas[area].size
  action: Action = match step.action {
    :extend_from(pick, a, b) => {
      source = wrapped(pick, model.areas.size)
      (from, to) = range_within(model.areas[source].size, a, b)
      :extend_from(source, from, to)
    }
    :insert(at, bytes) => :insert(wrapped(at, size + 1), bytes)
    :replace_range(a, b, bytes) => {
      (from, to) = range_within(size, a, b)
      :replace_range(from, to, bytes)
    }
    :remove_range(a, b) => {
      (from, to) = range_within(size, a, b)
      :remove_range(from, to)
    }
    :set_byte(at, byte) if size > 0 => :set_byte(wrapped(at, size), byte)
    :reverse_range(a, b) => {
      (from, to) = range_within(size, a, b)
      :reverse_range(from, to)
    }
    :set_reserves(pairs) => :set_reserves(first_for_each_area(pairs, model.areas.size))
    else => step.action
  }

  Step { area, action }
}

fn wrapped(pick: u8, count: Int) -> u8 { u8(Int(pick) % count) }

fn range_within(size: Int, a: u8, b: u8) -> (u8, u8) {
  (one, other) = (wrapped(a, size + 1), wrapped(b, size + 1))
  (min(one, other), max(one, other))
}

fn first_for_each_area(pairs: [(u8, u8)], area_count: Int) -> List<(u8, u8)> {
  var kept = List<(u8, u8)>()
  for (pick, size) in pairs {
    area = wrapped(pick, area_count)
    if kept.all(earlier => earlier.0 != area) { kept.push((area, size)) }
  }

  kept
}

fn refusal_of(work: fn() fails Full) -> Full? {
  work() catch full { return full }
  none
}

// What the areas occupy and their gaps also have to cover the region exactly, in order.
fn expect_same_contents(memory: Memory, model: Model) {
  spare = model.spare()
  var position = 0
  for area, bytes in model.areas {
    expect memory.bytes(area) == bytes and memory.start(area) == position
    expect memory.size(area) == bytes.size and memory.reserve(area) == model.reserves[area]
    expect memory.available(area) == model.occupied(area) - bytes.size + spare
    position += model.occupied(area) + memory.gap(area)
  }

  expect position == model.capacity and memory.spare() == spare
}

// What a repack has moved, if it moved each area that's now elsewhere exactly once.
fn bytes_displaced(before: Memory, after: Memory) -> Int {
  var total = 0
  for area in 0..before.area_count() {
    if before.start(area) != after.start(area) { total += before.size(area) }
  }

  total
}

fn expect_fair_gaps(memory: Memory, model: Model, growths: [Int]) {
  count = model.areas.size
  for area, growth in growths {
    for other, other_growth in growths {
      if growth >= other_growth { expect memory.gap(area) + 1 >= memory.gap(other) }
    }

    if growths.sum() == 0 {
      expect memory.gap(area) == model.spare() / count + Int(area < model.spare() % count)
    } else {
      // This is the share that Knuth gives, before any rounding.
      exact = F64(model.spare()) * (0.1 / F64(count) + 0.9 * F64(growth) / F64(growths.sum()))
      expect (F64(memory.gap(area)) - exact).abs() < 3.0
    }
  }
}

type AreaCount = Int where 1 <= it <= 13

test "it agrees with a list for each area" (
  capacity: u8,
  area_count: AreaCount,
  steps: List<Step>,
) {
  var memory = Memory(capacity, area_count), model = Model(capacity, area_count)
  for step in steps { take_step(edit memory, edit model, step) }
}

// Picks among the kinds of action evenly. Their sizes suit a memory of this capacity, in 12 areas.
fn random_action(edit rng: random.Rng, capacity: Size, with_reserves: Bool) -> Action {
  [a, b, c] = List.filled_by(3, _ => u8(rng.below(256))) else never
  bytes = List.filled_by(rng.below(capacity / 10 + 3), _ => u8(rng.below(256)))
  var actions: List<Action> = [
    :push(a),
    :extend(bytes),
    :extend_from(a, b, c),
    :grow_by(a % 16, b),
    :insert(a, bytes),
    :replace_range(a, b, bytes),
    :pop,
    :pop_into(a % 16),
    :remove_range(a, b),
    :truncate(a % 16),
    :set_byte(a, b),
    :reverse_range(a, b),
  ]

  if with_reserves {
    pairs = List.filled_by(a % 6, _ => (u8(rng.below(12)), u8(rng.below(capacity / 10 + 2))))
    actions.push(:set_reserve(u8(bytes.size)))
    actions.push(:set_reserves(pairs))
  }

  actions[rng.below(actions.size)]
}

// Generated lists are short, so this one runs on until the memory has filled and emptied many
// times.
test "it still agrees after a long run with a dozen areas" {
  capacity = each(7, 100, 1000)
  with_reserves = each(false, true)
  var memory = Memory(capacity), model = Model(capacity, 12), rng = random.new(capacity)
  for _ in 0..5000 {
    action = random_action(edit rng, capacity, with_reserves)
    take_step(edit memory, edit model, Step { area: u8(rng.below(12)), action })
  }

  expect memory.repack_count > 100
}
