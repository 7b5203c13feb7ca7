// Worked examples of reserves. Most use a memory of 100 bytes in 4 areas.
import sim
import stacks { Full, Memory, Reserve }
import ./helpers { gaps, panics, starts }

fn reserves(memory: Memory) -> List<Int> {
  List.filled_by(memory.area_count(), i => memory.reserve(i))
}

fn named(pairs: [(Size, Size)]) -> List<Reserve> {
  pairs.map(((area, size)) => Reserve { area, size })
}

fn counting(size: Size) -> List<u8> { List.filled_by(size, n => u8(n)) }

test "a reserve is kept for its area, even when another takes every spare byte" {
  var memory = Memory(100, 4)
  expect memory.reserve(0) == 0
  memory.set_reserve(0, 20)
  expect memory.repack_count == 0 and gaps(memory) == [5, 25, 25, 25] and memory.spare() == 80

  expect memory.grow_by(1, 81, 0) fails Full { wanted: 81, spare: 80 }
  memory.grow_by(1, 80, 0)
  expect memory.repack_count == 1 and starts(memory) == [0, 20, 100, 100] and memory.spare() == 0
  expect memory.available(0) == 20 and memory.available(1) == 0

  expect memory.grow_by(0, 21, 0) fails Full { wanted: 1, spare: 0 }
  memory.grow_by(0, 20, 0)
  expect memory.repack_count == 1
  memory.truncate(0, 0)
  expect memory.spare() == 0 and memory.reserve(0) == 20
}

fn repacked_for_a_reserve() -> Memory {
  var memory = Memory(100, 4)
  memory.extend(1, "0123456789")
  memory.extend(2, "abcde")
  memory.set_reserve(0, 40)
  memory
}

test "a reserve that reaches the next area causes a repack, and isn't contents" {
  var memory = repacked_for_a_reserve(), out = [u8(0); 1]
  expect memory.repack_count == 1 and memory.bytes_moved == 15 and memory.spare() == 45
  expect starts(memory) == [0, 42, 80, 99] and gaps(memory) == [2, 28, 14, 1]
  expect memory.bytes(1) == "0123456789".bytes and memory.bytes(2) == "abcde".bytes
  expect memory.bytes(0).is_empty() and memory.pop(0) is none and not memory.pop_into(0, edit out)
}

test "filling a reserve isn't growth, but going beyond it is" {
  var memory = repacked_for_a_reserve()
  memory.grow_by(0, 30, 0)
  expect starts(memory) == [0, 42, 80, 99] and gaps(memory) == [2, 28, 14, 1]
  expect memory.repack_count == 1 and memory.spare() == 45

  memory.grow_by(0, 15, 0)
  expect memory.repack_count == 2 and memory.bytes_moved == 15 + 15 and memory.spare() == 40
  expect starts(memory) == [0, 82, 93, 99] and gaps(memory) == [37, 1, 1, 1]
}

test "bytes that filled a reserve become growth once an earlier call has lowered it" {
  var memory = repacked_for_a_reserve()
  memory.grow_by(0, 30, 0)
  memory.set_reserve(0, 20)

  // Areas 0 and 3 have each grown by 10, so they get 20 each of the 45 spare bytes.
  memory.grow_by(3, 10, 0)
  expect memory.repack_count == 2 and gaps(memory) == [20 + 2, 1, 1, 20 + 1]
}

test "an area keeps its growth when the call that repacks raises its reserve" {
  var memory = Memory(100, 4)
  memory.grow_by(0, 20, 0)
  memory.grow_by(1, 5, 0)
  memory.set_reserve(0, 30)
  expect memory.repack_count == 1 and memory.bytes_moved == 5 and memory.spare() == 65
  expect gaps(memory) == [48, 13, 2, 2] and starts(memory) == [0, 78, 96, 98]
}

test "bytes within a reserve aren't growth when the call that repacks raises it" {
  var memory = Memory(100, 4)
  memory.set_reserve(0, 8)
  memory.grow_by(0, 20, 0)
  memory.grow_by(1, 4, 0)

  // The areas have grown by 12 and 4.
  memory.set_reserve(0, 30)
  expect memory.repack_count == 1 and memory.bytes_moved == 4
  expect gaps(memory) == [46, 16, 2, 2] and starts(memory) == [0, 76, 96, 98]
}

test "bytes become growth when the call that repacks lowers the reserve that they filled" {
  var memory = Memory(100, 4)
  memory.set_reserve(0, 20)
  memory.grow_by(0, 20, 0)
  memory.grow_by(1, 10, 0)

  // The areas have grown by 15 and 10.
  memory.set_reserves(each(named([(1, 30), (0, 5)]), named([(0, 5), (1, 30)])))
  expect memory.repack_count == 1 and memory.bytes_moved == 10
  expect gaps(memory) == [29, 19, 1, 1] and starts(memory) == [0, 49, 98, 99]
}

test "an area that only filled its reserve hasn't grown when that's raised" {
  var memory = Memory(100, 4)
  memory.set_reserve(0, 20)
  memory.grow_by(0, 20, 0)
  memory.grow_by(1, 5, 0)
  memory.set_reserve(0, 30)
  expect memory.repack_count == 1
  expect gaps(memory) == [2, 60, 2, 1] and starts(memory) == [0, 32, 97, 99]
}

test "a reserve that an earlier call raised covers the bytes below it" {
  var memory = Memory(100, 4)
  memory.grow_by(0, 20, 0)
  memory.set_reserve(0, 25)
  memory.grow_by(1, 26, 0)
  expect memory.repack_count == 1
  expect gaps(memory) == [2, 45, 1, 1] and starts(memory) == [0, 27, 98, 99]
}

test "a reserve may be below the size, and holds on to what the area gives up" {
  var memory = Memory(100, 4)
  memory.extend(0, counting(20))
  memory.set_reserve(0, 10)
  expect memory.bytes(0) == counting(20) and memory.spare() == 80
  memory.truncate(0, 4)
  expect memory.gap(0) == 15 and memory.spare() == 90
  memory.set_reserve(0, 0)
  expect memory.gap(0) == 21 and memory.spare() == 96 and memory.repack_count == 0
}

test "a reserve that doesn't fit is refused" {
  var memory = Memory(100, 4)
  expect memory.set_reserve(2, 101) fails Full { wanted: 101, spare: 100 }
  expect memory == Memory(100, 4)
}

test "every way of adding bytes uses the reserve first" {
  var memory = Memory(12, 2)
  memory.set_reserve(0, 5)
  memory.extend(1, "abcdefg")
  expect memory.extend(0, "123456") fails Full { wanted: 1, spare: 0 }
  expect memory.extend_from(0, 1, 0, 7) fails Full { wanted: 2, spare: 0 }
  expect memory.insert(0, 0, "12345678") fails Full { wanted: 3, spare: 0 }

  memory.push(0, '1')
  memory.extend(0, "2")
  memory.extend_from(0, 1, 2, 3)
  memory.grow_by(0, 1, '4')
  memory.insert(0, 0, "0")
  expect memory.bytes(0) == "012c4".bytes and memory.repack_count == 1
  expect memory.push(0, '5') fails Full { wanted: 1, spare: 0 }
}

test "several reserves cause one repack, which shares evenly if nothing has grown" {
  var memory = Memory(100, 4)
  memory.set_reserves(named([(0, 30), (3, 28)]))
  expect memory.repack_count == 1 and memory.bytes_moved == 0
  expect gaps(memory) == [11, 11, 10, 10] and starts(memory) == [0, 41, 52, 62]
}

test "what one area gives up can pay for another, and a refusal lowers nothing" {
  var memory = Memory(100, 4)
  memory.set_reserve(0, 20)
  memory.extend(1, counting(80))
  before = copy memory
  expect memory.set_reserves(named([(0, 5), (2, 10), (3, 6)])) fails Full { wanted: 1, spare: 0 }
  expect reserves(memory) == [20, 0, 0, 0] and memory == before

  memory.set_reserves(named([(2, 10), (3, 5), (0, 5)]))
  expect memory.repack_count == before.repack_count + 1
  expect memory.bytes_moved == before.bytes_moved + 80
  expect starts(memory) == [0, 5, 85, 95] and memory.bytes(1) == counting(80)
  expect reserves(memory) == [5, 0, 10, 5]
}

test "a reserve that's lowered below its area's size doesn't give up the contents" {
  var memory = Memory(100, 4)
  memory.set_reserve(0, 20)
  memory.grow_by(0, 15, 0)
  memory.grow_by(1, 80, 0)
  expect memory.set_reserves(named([(0, 0), (1, 86)])) fails Full { wanted: 1, spare: 0 }
  memory.set_reserves(named([(0, 0), (1, 85)]))
  expect starts(memory) == [0, 15, 100, 100]
}

test "naming no areas changes nothing" {
  var memory = repacked_for_a_reserve()
  memory.set_reserves([])
  expect memory == repacked_for_a_reserve()
}

test "naming an area twice, or one that doesn't exist, panics even if the call wouldn't fit" {
  sim.allow_panics(4)
  expect not panics(memory => memory.set_reserves(named([(1, 5), (2, 500)])))
  expect panics(memory => memory.set_reserves(named([(1, 5), (1, 5)])))
  expect panics(memory => memory.set_reserves(named([(1, 500), (2, 0), (1, 0)])))
  expect panics(memory => memory.set_reserves(named([(4, 0)])))
  expect panics(memory => memory.set_reserves(named([(0, 500), (4, 5)])))
}

test "huge reserves are refused like any others" {
  var memory = Memory(100, 200)
  huge = List.filled_by(200, area => Reserve { area, size: 1 << 56 })
  expect memory.set_reserves(huge[..127]) fails full and full.wanted == 127 << 56
  expect memory.set_reserves(huge) fails most and most.wanted == Int.max_value()
  expect memory == Memory(100, 200)
}

test "areas that take turns within their reserves never repack" {
  var memory = Memory(24_000)
  memory.grow_by(5, 12_000, 0)
  memory.set_reserves(named([(0, 200), (11, 200)]))
  (repacks, moved) = (memory.repack_count, memory.bytes_moved)
  for turn in 0..1000 {
    area = if turn % 2 == 0 { 0 } else { 11 }
    memory.grow_by(area, 200, 0)
    memory.truncate(area, 0)
  }

  expect memory.repack_count == repacks and memory.bytes_moved == moved
}

// This is README.md's "Grow several areas, or none".
test "areas that reserve each step before they take it get gaps for their growth" {
  var memory = Memory(24_000)
  memory.grow_by(5, 12_000, 0)
  for _ in 0..1000 {
    memory.set_reserves(named([(0, memory.size(0) + 6), (1, memory.size(1) + 4)]))
    memory.grow_by(0, 6, 0)
    memory.grow_by(1, 4, 0)
    memory.set_reserve(0, 0)
    memory.set_reserve(1, 0)
    memory.push(2, 0)
  }

  expect memory.repack_count == 2 and memory.bytes_moved == 12_080 and memory.spare() == 1000
}
