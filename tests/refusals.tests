// Worked examples of refusals, and of the calls just short of them that have to succeed.
import stacks { Full, Memory }

fn full_memory() -> Memory {
  var memory = Memory(1200)
  memory.grow_by(3, 1200, 0)
  memory
}

test "a full memory refuses a byte to every area" {
  var memory = full_memory()
  for area in 0..12 {
    expect memory.push(area, 0) fails Full { wanted: 1, spare: 0 }
  }

  expect memory == full_memory()
  expect memory.repack_count == 1 and memory.bytes_moved == 0
}

test "a refused reserve wants only what its area doesn't already hold" {
  var memory = full_memory()
  expect memory.set_reserve(0, 2000) fails Full { wanted: 2000, spare: 0 }
  expect memory.set_reserve(3, 2000) fails Full { wanted: 800, spare: 0 }
  expect memory == full_memory()
  expect every area in 0..12 { memory.reserve(area) == 0 }
}

test "with no spare bytes, an area can take its reserve and not a byte more" {
  var memory = Memory(100, 4)
  memory.set_reserve(1, 20)
  memory.grow_by(0, 80, 0)
  expect memory.grow_by(1, 21, 0) fails Full { wanted: 1, spare: 0 }
  memory.grow_by(1, 20, 0)
  expect memory.repack_count == 1
}

test "an area can take every spare byte and not a byte more" {
  var memory = Memory(100, 4)
  memory.grow_by(0, 60, 0)
  expect memory.grow_by(2, 41, 0) fails Full { wanted: 41, spare: 40 }
  memory.grow_by(2, 40, 0)
  expect memory.spare() == 0 and memory.repack_count == 2 and memory.bytes_moved == 0
}
