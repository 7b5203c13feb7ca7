// Rules that can't be claimed on one of Memory's own methods, stated on functions that call them as
// a user would. This isn't a pub module, so users can't import it.
import ./stacks { Memory }

// The calls that change an area, with their other arguments.
pub type Change =
  | push(u8)
  | extend(List<u8>)
  | extend_from(Size, Size, Size)
  | grow_by(Size, u8)
  | insert(Size, List<u8>)
  | pop
  | pop_into(List<u8>)
  | remove_range(Size, Size)
  | truncate(Size)

// A request that fits is met, and one that doesn't is refused. Nothing else can happen, since no
// call panics, runs forever or needs more memory.
//
// The methods' own claims are only about calls that end well, and the ones that repack can't say
// `never panics`, since nothing stops their totals from overflowing in the end.
pub fn make_change(edit memory: Memory, area: Size, take change: Change) {
  proved require area < memory.area_count() and has_valid_positions(memory, area, change)
  proved require memory.repack_count < Int.max_value()
  proved require memory.bytes_moved + memory.capacity() <= Int.max_value()
  claim fails == (bytes_wanted(old change) > old memory.spare())
  claim never panics
  claim terminates
  claim never allocates

  match take change {
    :push(byte) => memory.push(area, byte)
    :extend(bytes) => memory.extend(area, bytes)
    :extend_from(source, from, to) => memory.extend_from(area, source, from, to)
    :grow_by(count, byte) => memory.grow_by(area, count, byte)
    :insert(at, bytes) => memory.insert(area, at, bytes)
    :pop => _ = memory.pop(area)
    :pop_into(buffer) => {
      var out = buffer
      _ = memory.pop_into(area, edit out)
    }
    :remove_range(from, to) => memory.remove_range(area, from, to)
    :truncate(size) => memory.truncate(area, size)
  }
}

// This is stated apart from the methods' `require` lines, so that none of those can get stricter
// unnoticed.
spec fn has_valid_positions(memory: Memory, area: Size, change: Change) -> Bool {
  match change {
    :extend_from(source, from, to) =>
      source < memory.area_count() and from <= to <= memory.size(source)
    :insert(at, _) => at <= memory.size(area)
    :remove_range(from, to) => from <= to <= memory.size(area)
    :push(_) | :extend(_) | :grow_by(_, _) | :pop | :pop_into(_) | :truncate(_) => true
  }
}

spec fn bytes_wanted(change: Change) -> Int {
  match change {
    :push(_) => 1
    :extend(bytes) | :insert(_, bytes) => bytes.size
    :extend_from(_, from, to) => to - from
    :grow_by(count, _) => count
    :pop | :pop_into(_) | :remove_range(_, _) | :truncate(_) => 0
  }
}

// The calls that describe the layout agree with each other: an area's bytes and then its gap reach
// just to the next area, or to the end of the region.
pub fn layout_adds_up(memory: Memory, area: Size) -> Bool {
  require area < memory.area_count()
  claim result
  claim never panics
  claim terminates
  claim never allocates

  next = if area + 1 < memory.area_count() { memory.start(area + 1) } else { memory.capacity() }
  memory.start(0) == 0
    and memory.size(area) == memory.bytes(area).size
    and memory.start(area) + memory.size(area) + memory.gap(area) == next
    and memory.size(area) + memory.spare() <= memory.capacity()
}

// `bytes` lends a place, so it can't have claims of its own. Whatever a caller does there, the area
// ends up holding some bytes of the same size, which `edited` stands for.
pub fn overwrite_area(edit memory: Memory, area: Size, edited: [u8]) {
  require area < memory.area_count(), edited.size == memory.size(area)
  claim memory.bytes(area) == edited
  claim memory.keeps_other_areas(old memory, area) and memory.has_same_layout(old memory)
  claim never allocates
  claim never panics

  memory.bytes(area).copy_from(edited)
}

pub fn overwrite_byte(edit memory: Memory, area: Size, at: Size, byte: u8) {
  require area < memory.area_count(), at < memory.size(area)
  claim memory.bytes(area) == (old memory.bytes(area)).with_item_at(at, byte)
  claim memory.keeps_other_areas(old memory, area) and memory.has_same_layout(old memory)
  claim never allocates
  claim never panics

  memory.bytes(area)[at] = byte
}

// An edit is still there after another area has grown, even if that moved the edited one.
pub fn overwrite_then_grow(edit memory: Memory, area: Size, edited: [u8], other: Size, more: [u8]) {
  require area < memory.area_count(), edited.size == memory.size(area)
  require other < memory.area_count(), other != area
  claim fails == (more.size > old memory.spare())
  claim memory.bytes(area) == edited

  memory.bytes(area).copy_from(edited)
  memory.extend(other, more)
}
