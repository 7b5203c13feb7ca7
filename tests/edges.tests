// Worked examples of the calls at their edges, and of the repacks that they cause.
import sim
import stacks { Full, Memory }
import ./helpers { gaps, panics, starts }

test "an area can add its own bytes, even when that moves it" {
  var memory = Memory(12, 3)
  memory.extend(1, "abcd")
  memory.extend_from(1, 1, 0, 4)
  expect memory.bytes(1) == "abcdabcd".bytes
  expect memory.repack_count == 1 and memory.bytes_moved == 4
  expect starts(memory) == [0, 1, 12] and gaps(memory) == [1, 3, 0]
}

test "sliding bytes within an area isn't counted as moving them, and a removal widens the gap" {
  var memory = Memory(100, 4)
  memory.grow_by(2, 20, 'a')
  memory.insert(2, 5, "0123456789")
  expect memory.repack_count == 1 and memory.bytes_moved == 20
  expect starts(memory) == [0, 2, 4, 99] and gaps(memory) == [2, 2, 65, 1]

  memory.remove_range(2, 0, 5)
  expect memory.bytes(2) == concat(["0123456789", "a".repeat(15)]) and memory.gap(2) == 70
  expect starts(memory) == [0, 2, 4, 99] and memory.repack_count == 1 and memory.bytes_moved == 20
}

test "neither bytes that were removed again nor a refused request count as growth" {
  var memory = Memory(100, 4)
  memory.grow_by(1, 20, 0)
  memory.truncate(1, 0)
  expect memory.grow_by(2, 101, 0) fails Full { wanted: 101, spare: 100 }
  memory.grow_by(0, 26, 0)
  expect memory.repack_count == 1 and memory.bytes_moved == 0
  expect starts(memory) == [0, 94, 96, 98] and gaps(memory) == [68, 2, 2, 2]
}

test "a memory of one area reserves and fills all its bytes without a repack" {
  var memory = Memory(10, 1), nothing = List<u8>()
  expect memory.pop_into(0, edit nothing)
  memory.grow_by(0, 6, 0)
  expect memory.set_reserve(0, 11) fails Full { wanted: 5, spare: 4 }
  memory.set_reserve(0, 10)
  expect memory.spare() == 0 and memory.available(0) == 4
  memory.grow_by(0, 4, 0)
  expect memory.push(0, 0) fails Full { wanted: 1, spare: 0 }
  expect memory.repack_count == 0
}

test "an area or a position that doesn't exist panics" {
  sim.allow_panics(8)
  expect not panics(memory => memory.insert(1, 3, "x"))
  expect panics(memory => memory.push(4, 0))
  expect panics(memory => { _ = memory.pop(4) })
  expect panics(memory => memory.truncate(4, 0))
  expect panics(memory => memory.insert(1, 4, "x"))
  expect panics(memory => memory.remove_range(1, 2, 1))
  expect panics(memory => memory.remove_range(1, 2, 4))
  expect panics(memory => memory.extend_from(0, 1, 0, 4))
  expect panics(memory => memory.extend_from(0, 4, 0, 0))
}

test "making a memory of no areas panics" {
  sim.allow_panics(1)
  area_count = each(0, 1)
  expect panics(memory => { memory = Memory(100, area_count) }) == (area_count == 0)
}

// README.md gives this as a costly way to fill a memory.
test "areas that take turns to outgrow their gaps repack at every call" {
  var memory = Memory(32_768), calls = 0
  while memory.spare() > 0 {
    area = calls % 12
    memory.grow_by(area, min(memory.gap(area) + 1, memory.spare()), 0)
    calls += 1
  }

  expect calls == 657 and memory.repack_count == 657 and memory.bytes_moved == 6_985_375
}

test "two areas that take each other's gaps move the one between them at every turn" {
  var memory = Memory(2400)
  memory.grow_by(5, 1200, 0)
  for turn in 0..20_000 {
    area = if turn % 2 == 0 { 0 } else { 11 }
    memory.grow_by(area, 200, 0)
    memory.truncate(area, 0)
  }

  expect memory.repack_count == 20_001 and memory.bytes_moved == 24_000_000
}
