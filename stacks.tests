test "an area is a stack of bytes" {
  var memory = Memory(64)
  memory.push(3, 'a')
  memory.extend(3, "bcd")
  expect memory.pop(3) == 'd' and memory.bytes(3) == "abc".bytes
  memory.truncate(3, 9)
  expect memory.size(3) == 3
  memory.truncate(3, 0)
  expect memory.pop(3) is none and memory.spare() == 64 and memory.area_count() == 12
}

test "an area's bytes can be edited in place" {
  var memory = Memory(16, 2)
  memory.extend(1, "cat")
  memory.bytes(1)[0] = 'b'
  expect memory.bytes(1) == "bat".bytes
}

test "edits in place move with their area, and don't touch its neighbors" {
  var memory = Memory(12, 3)
  memory.extend(1, "cat")
  memory.extend(2, "dog")
  memory.bytes(1)[0] = 'b'
  memory.extend(0, "123456")
  expect memory.start(1) == 6 and memory.spare() == 0 and memory.bytes(1) == "bat".bytes

  // With no gaps left, a write past either end would land in another area.
  memory.bytes(1).fill('x')
  expect memory.bytes(0) == "123456".bytes and memory.bytes(2) == "dog".bytes
  expect memory.bytes(1) == "xxx".bytes and memory.repack_count == 1
}

test "text can be inserted and removed in the middle of an area" {
  var memory = Memory(12, 3)
  memory.extend(1, "y=x")
  memory.insert(1, 2, "sin(")
  memory.push(1, ')')
  expect memory.bytes(1) == "y=sin(x)".bytes
  memory.remove_range(1, 0, 5)
  expect memory.bytes(1) == "(x)".bytes
}

test "a value of several bytes is popped whole or not at all" {
  var memory = Memory(16, 2), out = [u8(0); 3]
  memory.extend(0, "abcde")
  expect memory.pop_into(0, edit out) and out[..] == "cde".bytes
  expect not memory.pop_into(0, edit out) and out[..] == "cde".bytes and memory.size(0) == 2
}

test "a copy between areas finds its source after a repack has moved it" {
  var memory = Memory(12, 3)
  memory.extend(0, "abc")
  memory.extend(1, "wxyz")
  memory.extend_from(0, 1, 1, 4)
  expect memory.start(1) != 4 and memory.bytes(0) == "abcxyz".bytes
}

test "a huge request is refused like any other" {
  var memory = Memory(8)
  expect memory.grow_by(11, 1 << 56, 0) fails Full { spare: 8, .. }
}

test "a repack waits until an area hits its neighbor, and reports what it moved" {
  var memory = Memory(30, 3)
  memory.extend(1, "abc")
  memory.extend(2, "de")
  memory.extend(0, "0123456789")
  expect memory.repack_count == 0 and memory.gap(0) == 0

  // The areas have grown by 11, 3 and 2. They share 12 bytes as 8, 2 and 1, and 3 more evenly.
  memory.push(0, '!')
  expect memory.repack_count == 1 and memory.bytes_moved == 5
  expect [memory.gap(0), memory.gap(1), memory.gap(2)] == [9, 3, 2]
  expect memory.bytes(1) == "abc".bytes and memory.bytes(2) == "de".bytes
}

test "only growth since the last repack counts" {
  var memory = Memory(1000, 2)
  memory.extend(0, [u8(1); 501])
  memory.extend(1, [u8(2); 99])
  expect memory.repack_count == 2 and [memory.gap(0), memory.gap(1)] == [20, 380]
}

test "any one area can take the whole memory, and no more" {
  area = each(0..12)
  var memory = Memory(100)
  for n in 0..100 { memory.push(area, u8(n)) }
  expect memory.bytes(area) == List.filled_by(100, n => u8(n))
  expect memory.push(each(0..12), 0) fails Full { wanted: 1, spare: 0 }
}

test "a request that's too large adds nothing" {
  var memory = Memory(5, 2)
  memory.extend(0, "ab")
  expect memory.extend(1, "wxyz") fails Full { wanted: 4, spare: 3 }
  expect memory.size(1) == 0 and memory.repack_count == 0
  expect "{Full { wanted: 4, spare: 3 }}" == "out of memory: wanted 4 bytes, with 3 spare"
}

test "a refusal has commas between the thousands of both its numbers" {
  var memory = Memory(24_000), large = Memory(2_000_000)
  memory.grow_by(0, 22_800, 0)
  expect memory.grow_by(0, 1500, 0) fails first
    and "{first}" == "out of memory: wanted 1,500 bytes, with 1,200 spare"

  memory.grow_by(0, 1200, 0)
  expect memory.push(0, 0) fails second
    and "{second}" == "out of memory: wanted 1 byte, with 0 spare"
  expect large.set_reserve(0, 3_000_000) fails third
    and "{third}" == "out of memory: wanted 3,000,000 bytes, with 2,000,000 spare"
}

test "a memory of no bytes takes only empty requests" {
  var memory = Memory(0)
  memory.extend(5, "")
  expect memory.push(5, 1) fails Full { wanted: 1, spare: 0 }
}

// The two areas take turns at the only spare byte, so every push needs a repack.
test "the totals stay exact over a long life" {
  var memory = Memory(4, 3)
  memory.extend(1, "abc")
  (repacks, moved) = (memory.repack_count, memory.bytes_moved)
  for turn in 0..100_000 {
    area = if turn % 2 == 0 { 2 } else { 0 }
    memory.push(area, 'x')
    expect memory.pop(area) == 'x'
  }

  expect memory.repack_count - repacks == 100_000 and memory.bytes_moved - moved == 300_000
  expect memory.bytes(1) == "abc".bytes
}
