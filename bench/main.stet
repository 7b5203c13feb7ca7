// Times a dozen areas in memories of several sizes, beside a List for each area, and then the
// refusals of a full memory.
import random
import stacks { Full, Memory }

const area_count = 12
const pushes_per_case = 1 << 26
const refusals_per_case = 1 << 24

// An area for each byte to push. The lower areas are picked more often.
fn pick_areas(count: Size) -> List<u8> {
  var rng = random.new(1)
  List.filled_by(count, _ => u8(min(rng.below(area_count), rng.below(area_count))))
}

// Fills the areas and pops them empty, over and over, and prints the time for a push and its pop.
fn time_memory(capacity: Size, percent: Size) {
  picks = pick_areas(capacity * percent / 100)
  rounds = pushes_per_case / picks.size
  var checksum = 0, repacks = 0, moved = 0
  start = Clock.monotonic()
  for _ in 0..rounds {
    var memory = Memory(capacity, area_count)
    for area in picks { memory.push(area, area) }
    for area in picks { checksum += memory.pop(area) else panic("a byte was lost") }
    (repacks, moved) = (memory.repack_count, memory.bytes_moved)
  }

  time = per_call(Clock.monotonic() - start, rounds * picks.size)
  Console.print(
    "  {percent}% full: {time}, {repacks} repacks and {moved} bytes moved a fill ({checksum})"
  )
}

fn time_lists(capacity: Size) {
  picks = pick_areas(capacity)
  rounds = pushes_per_case / picks.size
  var checksum = 0
  start = Clock.monotonic()
  for _ in 0..rounds {
    var lists = List.filled(area_count, List<u8>())
    for area in picks { lists[area].push(area) }
    for area in picks { checksum += lists[area].pop() else panic("a byte was lost") }
  }

  Console.print("  Lists: {per_call(Clock.monotonic() - start, rounds * picks.size)} ({checksum})")
}

// Makes a call on each area of a full memory in turn, and prints the time for one refusal.
fn time_refusals(name: Str, call: fn(edit Memory, Size) fails Full) {
  var memory = Memory(1200, area_count), checksum = 0
  memory.grow_by(3, 1200, 0)
  rounds = refusals_per_case / area_count
  start = Clock.monotonic()
  for _ in 0..rounds {
    for area in 0..area_count {
      call(edit memory, area) catch full { checksum += full.wanted }
    }
  }

  time = per_call(Clock.monotonic() - start, rounds * area_count)
  Console.print("  {name}: {time} ({checksum})")
}

fn per_call(time: Duration, calls: Size) -> Text {
  "{(time.float_seconds() * 1e9 / F64(calls)).to_fixed(2)} ns"
}

fn main() {
  for capacity in [1 << 10, 1 << 15, 1 << 24] {
    Console.print("{capacity} bytes")
    for percent in [50, 90, 100] { time_memory(capacity, percent) }
    time_lists(capacity)
  }

  Console.print("Refusals")
  time_refusals("push", (edit memory, area) => memory.push(area, 0))
  time_refusals("set_reserve", (edit memory, area) => memory.set_reserve(area, 2000))
}
