// Worked examples of replacing a range. Most use a memory of 100 bytes in 4 areas.
import sim
import stacks { Full, Memory }
import ./helpers { gaps, panics, starts }

test "the new bytes may be more than the old, fewer, or as many" {
  var memory = Memory(100, 4)
  memory.extend(1, "Disp X")
  memory.replace_range(1, 5, 6, "A+B")
  expect memory.bytes(1) == "Disp A+B".bytes and memory.spare() == 92
  memory.replace_range(1, 0, 4, "If")
  expect memory.bytes(1) == "If A+B".bytes and memory.spare() == 94
  memory.replace_range(1, 4, 5, "*")
  expect memory.bytes(1) == "If A*B".bytes and memory.repack_count == 0
}

test "an empty range makes an insertion, and no new bytes make a removal" {
  var memory = Memory(100, 4)
  memory.extend(1, "abc")
  memory.replace_range(1, 1, 1, "XY")
  expect memory.bytes(1) == "aXYbc".bytes
  memory.replace_range(1, 5, 5, "Z")
  expect memory.bytes(1) == "aXYbcZ".bytes
  memory.replace_range(1, 0, 3, "")
  expect memory.bytes(1) == "bcZ".bytes
  memory.replace_range(1, 0, 3, "q")
  expect memory.bytes(1) == "q".bytes

  before = copy memory
  memory.replace_range(2, 0, 0, "")
  expect memory == before
}

test "a replacement repacks only when its net growth is more than the gap" {
  var memory = Memory(100, 4)
  memory.grow_by(0, 20, 'a')
  memory.extend(1, "0123456789")
  memory.replace_range(0, 5, 15, "b".repeat(15))
  expect memory.size(0) == 25 and memory.gap(0) == 0 and memory.repack_count == 0

  memory.replace_range(0, 0, 2, "ccc")
  expect memory.repack_count == 1 and memory.bytes_moved == 10
  expect starts(memory) == [0, 69, 96, 98] and gaps(memory) == [43, 17, 2, 2]
  expect memory.bytes(0) == "cccaaabbbbbbbbbbbbbbbaaaaa".bytes
  expect memory.bytes(1) == "0123456789".bytes
}

test "a repack moves the edited area at the size that it had before the call" {
  var memory = Memory(100, 4)
  memory.grow_by(0, 10, 'a')
  memory.grow_by(2, 20, 'b')
  memory.replace_range(2, 0, 10, "c".repeat(30))
  expect memory.bytes(2) == concat(["c".repeat(30), "b".repeat(10)])
  expect memory.repack_count == 1 and memory.bytes_moved == 20
  expect starts(memory) == [0, 21, 22, 99] and gaps(memory) == [11, 1, 37, 1]
}

test "a replacement uses the reserve first, and leaves it as it was" {
  var memory = Memory(100, 4)
  memory.set_reserve(0, 20)
  memory.grow_by(0, 10, 'a')
  memory.replace_range(0, 0, 10, "b".repeat(18))
  expect memory.gap(0) == 5 and memory.spare() == 80
  memory.replace_range(0, 0, 18, "c".repeat(23))
  expect memory.gap(0) == 2 and memory.spare() == 77
  memory.replace_range(0, 0, 23, "dd")
  expect memory.gap(0) == 5 and memory.spare() == 80
  expect memory.reserve(0) == 20 and memory.repack_count == 0
}

test "a range or an area that doesn't exist panics, even if the bytes wouldn't fit" {
  sim.allow_panics(3)
  bytes = List.filled(each(0, 2, 500), u8('x'))
  expect not panics(memory => memory.replace_range(1, 2, 3, bytes))
  expect panics(memory => memory.replace_range(1, 2, 4, bytes))
  expect panics(memory => memory.replace_range(1, 2, 1, bytes))
  expect panics(memory => memory.replace_range(4, 0, 0, bytes))
}

test "sliding a long area isn't counted as bytes moved" {
  var memory = Memory(240_000, 4)
  program = List.filled_by(20_000, n => u8(n % 251))
  memory.extend(1, program)
  memory.replace_range(1, 0, 10, "0123456789")
  expect memory.bytes(1) == concat(["0123456789", program[10..]])
  memory.replace_range(1, 0, 10, "abcdefghijkl")
  expect memory.bytes(1) == concat(["abcdefghijkl", program[10..]])
  expect memory.repack_count == 0 and memory.bytes_moved == 0
}

test "a refusal keeps the old bytes, and wants the net growth beyond the reserve" {
  var memory = Memory(10, 2)
  memory.extend(0, "abcd")
  memory.extend(1, "wxyz")
  before = copy memory
  expect memory.replace_range(0, 1, 3, "12345") fails Full { wanted: 3, spare: 2 }
  expect memory == before

  memory.set_reserve(0, 5)
  expect memory.replace_range(0, 1, 3, "12345") fails Full { wanted: 2, spare: 1 }
  memory.replace_range(0, 1, 3, "1234")
  expect memory.bytes(0) == "a1234d".bytes and memory.spare() == 0
}

test "a full memory takes any replacement that's no longer than its range" {
  var memory = Memory(8, 2)
  memory.extend(0, "abcd")
  memory.extend(1, "wxyz")
  expect memory.replace_range(0, 0, 4, "12345") fails Full { wanted: 1, spare: 0 }
  memory.replace_range(0, 0, 4, "1234")
  memory.replace_range(1, 1, 3, "-")
  expect memory.bytes(0) == "1234".bytes and memory.bytes(1) == "w-z".bytes
}

// This tries every range and length, in a small memory whose areas have changed since a repack.
test "a replacement does what removing and then inserting does" {
  area = each(0..3)
  reserve = each(0, 3, 7)
  var first = Memory(24, 3)
  first.extend(0, "ab")
  first.extend(1, "cdefghijk")
  first.truncate(1, 5)
  first.extend(2, "lmn")
  first.extend(0, "op")
  first.set_reserve(area, reserve)

  for to in 0..=first.size(area) {
    for from in 0..=to {
      for count in 0..=20 {
        expect_same_as_two_calls(first, area, from, to, List.filled_by(count, n => u8(n)))
      }
    }
  }
}

fn expect_same_as_two_calls(first: Memory, area: Size, from: Size, to: Size, bytes: [u8]) {
  var one = copy first, two = copy first
  two.remove_range(area, from, to)
  two.insert(area, from, bytes) catch full {
    expect one.replace_range(area, from, to, bytes) fails refusal
      and refusal.wanted - refusal.spare == full.wanted - full.spare
      and refusal.spare == first.spare()
    expect one == first
    return
  }

  one.replace_range(area, from, to, bytes)
  expect_same_areas(one, two)
  has_moved = one.start(area) != first.start(area)
  expect one.bytes_moved == two.bytes_moved + if has_moved { to - from } else { 0 }

  // The next repack shows whether they measure growth from the same sizes.
  other = (area + 1) % one.area_count()
  count = min(one.gap(other) + 1, one.spare())
  one.grow_by(other, count, 0)
  two.grow_by(other, count, 0)
  expect_same_areas(one, two)
}

fn expect_same_areas(one: Memory, two: Memory) {
  expect every area in 0..one.area_count() { one.bytes(area) == two.bytes(area) }
  expect starts(one) == starts(two) and gaps(one) == gaps(two)
  expect one.spare() == two.spare() and one.repack_count == two.repack_count
}
