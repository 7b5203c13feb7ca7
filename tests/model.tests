// Runs the package beside a plain version, which keeps a separate list for each area, and checks
// the rules in NOTES.md after every step. It sees only what a user of the package would.
import random
import stacks { Full, Memory, Reserve }

// A step's areas and positions are taken modulo the number that there are.
type Action =
  | push(u8)
  | extend(List<u8>)
  | extend_from(u8, u8, u8)
  | grow_by(u8, u8)
  | insert(u8, List<u8>)
  | replace_range(u8, u8, List<u8>)
  | pop
  | pop_into(u8)
  | remove_range(u8, u8)
  | truncate(u8)
  | set_byte(u8, u8)
  | reverse_range(u8, u8)
  | set_reserve(u8)
  | set_reserves(List<(u8, u8)>)

data Step { area: u8, action: Action }

// `baselines` has the areas' sizes at the last repack.
data Model { capacity: Int, areas: List<List<u8>>, baselines: List<Int>, reserves: List<Int> }

fn Model.new(capacity: Size, area_count: Size) -> Model {
  Model {
    capacity,
    areas: List.filled(area_count, List<u8>()),
    baselines: List.filled(area_count, 0),
    reserves: List.filled(area_count, 0),
  }
}

fn Model.occupied(self, area: Int) -> Int { max(@areas[area].size, @reserves[area]) }

fn Model.spare(self) -> Int {
  @capacity - List.filled_by(@areas.size, i => @occupied(i)).sum()
}

// How far an area's size is above both its size at the last repack and the lower of its reserves
// before and after this step.
fn Model.growth(self, area: Int, reserve_before: Int) -> Int {
  (size, reserve) = (@areas[area].size, min(reserve_before, @reserves[area]))
  if size <= @baselines[area] or size <= reserve { return 0 }
  min(size - @baselines[area], size - reserve)
}

// Takes a step in both, and checks the outcome.
fn take_step(edit memory: Memory, edit model: Model, step: Step) {
  area = Int(step.area) % model.areas.size
  before = copy memory
  var contents = copy model.areas[area], reserves = List<Reserve>()
  refusal = refusal_of(() => match step.action {
    :push(byte) => {
      contents.push(byte)
      memory.push(area, byte)
    }
    :extend(bytes) => {
      contents.extend(bytes)
      memory.extend(area, bytes)
    }
    :extend_from(pick, a, b) => {
      source = Int(pick) % model.areas.size
      (from, to) = range_within(model.areas[source].size, a, b)
      contents.extend(model.areas[source][from..to])
      memory.extend_from(area, source, from, to)
    }
    :grow_by(count, byte) => {
      contents.grow_by(count, byte)
      memory.grow_by(area, count, byte)
    }
    :insert(pick, bytes) => {
      at = Int(pick) % (contents.size + 1)
      contents = concat([contents[..at], bytes[..], contents[at..]])
      memory.insert(area, at, bytes)
    }
    :replace_range(a, b, bytes) => {
      (from, to) = range_within(contents.size, a, b)
      contents = concat([contents[..from], bytes[..], contents[to..]])
      memory.replace_range(area, from, to, bytes)
    }
    :pop => { expect memory.pop(area) == contents.pop() }
    :pop_into(count) => {
      var out = List.filled(count, u8(0))
      has_enough = count <= contents.size
      expect memory.pop_into(area, edit out) == has_enough
      if has_enough { expect out == contents.split_off(contents.size - count) }
    }
    :remove_range(a, b) => {
      (from, to) = range_within(contents.size, a, b)
      contents.remove_range(from, to)
      memory.remove_range(area, from, to)
    }
    :truncate(size) => {
      contents.truncate(size)
      memory.truncate(area, size)
    }
    :set_byte(pick, byte) => if not contents.is_empty() {
      at = Int(pick) % contents.size
      contents[at] = byte
      memory.bytes(area)[at] = byte
    }
    :reverse_range(a, b) => {
      (from, to) = range_within(contents.size, a, b)
      contents[from..to].reverse()
      memory.bytes(area)[from..to].reverse()
    }
    :set_reserve(reserve) => {
      reserves.push(Reserve { area, size: reserve })
      memory.set_reserve(area, reserve)
    }
    :set_reserves(picks) => {
      for (pick, reserve) in picks {
        named = Int(pick) % model.areas.size
        if reserves.all(earlier => earlier.area != named) {
          reserves.push(Reserve { area: named, size: reserve })
        }
      }

      memory.set_reserves(reserves)
    }
  })

  var next = copy model
  next.areas[area] = contents
  for named in reserves { next.reserves[named.area] = named.size }
  wanted = model.spare() - next.spare()
  if wanted > model.spare() {
    expect refusal == Full { wanted, spare: model.spare() } and memory == before
    return
  }

  expect refusal is none
  runs_into_next = any i in 0..model.areas.size {
    next.occupied(i) > model.occupied(i) + before.gap(i)
  }

  growths = List.filled_by(model.areas.size, i => next.growth(i, model.reserves[i]))
  model = next
  expect_same_contents(memory, model)
  expect memory.bytes_moved - before.bytes_moved == bytes_displaced(before, memory)
  if runs_into_next {
    expect memory.repack_count == before.repack_count + 1
    expect_fair_gaps(memory, model, growths)
    model.baselines = model.areas.map(bytes => bytes.size)
  } else {
    expect memory.repack_count == before.repack_count and memory.bytes_moved == before.bytes_moved
    expect every i in 0..model.areas.size { memory.start(i) == before.start(i) }
  }
}

fn range_within(size: Int, a: Int, b: Int) -> (Int, Int) {
  (min(a % (size + 1), b % (size + 1)), max(a % (size + 1), b % (size + 1)))
}

fn refusal_of(work: fn() fails Full) -> Full? {
  work() catch full { return full }
  none
}

// What the areas occupy and their gaps also have to cover the region exactly, in order.
fn expect_same_contents(memory: Memory, model: Model) {
  spare = model.spare()
  var position = 0
  for area, bytes in model.areas {
    expect memory.bytes(area) == bytes and memory.start(area) == position
    expect memory.size(area) == bytes.size and memory.reserve(area) == model.reserves[area]
    expect memory.available(area) == model.occupied(area) - bytes.size + spare
    position += model.occupied(area) + memory.gap(area)
  }

  expect position == model.capacity and memory.spare() == spare
}

// What a repack has moved, if it moved each area that's now elsewhere exactly once.
fn bytes_displaced(before: Memory, after: Memory) -> Int {
  var total = 0
  for area in 0..before.area_count() {
    if before.start(area) != after.start(area) { total += before.size(area) }
  }

  total
}

fn expect_fair_gaps(memory: Memory, model: Model, growths: [Int]) {
  count = model.areas.size
  for area, growth in growths {
    for other, other_growth in growths {
      if growth >= other_growth { expect memory.gap(area) + 1 >= memory.gap(other) }
    }

    if growths.sum() == 0 {
      expect memory.gap(area) == model.spare() / count + Int(area < model.spare() % count)
    } else {
      // This is the share that Knuth gives, before any rounding.
      exact = F64(model.spare()) * (0.1 / F64(count) + 0.9 * F64(growth) / F64(growths.sum()))
      expect (F64(memory.gap(area)) - exact).abs() < 3.0
    }
  }
}

type AreaCount = Int where 1 <= it <= 13

test "it agrees with a list for each area" (
  capacity: u8,
  area_count: AreaCount,
  steps: List<Step>,
) {
  var memory = Memory(capacity, area_count), model = Model(capacity, area_count)
  for step in steps { take_step(edit memory, edit model, step) }
}

// Generated lists are short, so this one runs on until the memory has filled and emptied many
// times, with and without reserves.
test "it still agrees after a long run with a dozen areas" {
  capacity = each(7, 100, 1000)
  kinds_of_action = each(12, 14)
  var memory = Memory(capacity), model = Model(capacity, 12), rng = random.new(capacity)
  for _ in 0..5000 {
    [a, b, c] = List.filled_by(3, _ => u8(rng.below(256))) else never
    bytes = List.filled_by(rng.below(capacity / 10 + 3), _ => u8(rng.below(256)))
    action: Action = match rng.below(kinds_of_action) {
      0 => :push(a)
      1 => :extend(bytes)
      2 => :extend_from(a, b, c)
      3 => :grow_by(a % 16, b)
      4 => :insert(a, bytes)
      5 => :pop
      6 => :pop_into(a % 16)
      7 => :remove_range(a, b)
      8 => :truncate(a % 16)
      9 => :set_byte(a, b)
      10 => :reverse_range(a, b)
      11 => :replace_range(a, b, bytes)
      12 => :set_reserve(u8(bytes.size))
      else => :set_reserves(
        List.filled_by(a % 6, _ => (u8(rng.below(12)), u8(rng.below(capacity / 10 + 2))))
      )
    }

    take_step(edit memory, edit model, Step { area: u8(rng.below(12)), action })
  }

  expect memory.repack_count > 100
}
