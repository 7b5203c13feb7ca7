// Rules that can't be claimed on one of Memory's own methods, stated on functions that call them as
// a user would. This isn't a pub module, so users can't import it.
import ./layout
import ./shift
import ./stacks { Memory, Reserve }
import ./terms/areas as terms { gaps, growths, planned_gaps }

// The calls that change an area, with their other arguments.
pub type Change =
  | push(u8)
  | extend(List<u8>)
  | extend_from(Size, Size, Size)
  | grow_by(Size, u8)
  | insert(Size, List<u8>)
  | replace_range(Size, Size, List<u8>)
  | pop
  | pop_into(List<u8>)
  | remove_range(Size, Size)
  | truncate(Size)
  | set_reserve(Size)
  | set_reserves(List<Reserve>)

// A request that fits is met, and one that doesn't is refused. Nothing else can happen, since no
// call panics, runs forever or needs more memory.
//
// The methods' own claims are only about calls that end well, and the ones that repack can't say
// `never panics`, since nothing stops their totals from overflowing in the end.
pub fn make_change(edit memory: Memory, area: Size, take change: Change) {
  proved require area < memory.area_count() and has_valid_positions(memory, area, change)
  proved require memory.repack_count < Int.max_value()
  proved require memory.bytes_moved + memory.capacity() <= Int.max_value()
  claim fails == (spare_wanted(old memory, area, old change) > old memory.spare())

  // An area can count on its reserve, in any state that the other areas can bring about.
  claim if bytes_added(old change) is some(count)
      and old memory.size(area) + count <= old memory.reserve(area) {
    succeeds and memory.has_same_layout(old memory)
  }

  // Whatever reserves a call sets, they can't cost an area the gap for bytes that it gained with no
  // reserve, or win another a gap for bytes that it didn't gain.
  claim if memory.repack_count != old memory.repack_count {
    every a in 0..memory.area_count() {
      every b in 0..memory.area_count() {
        if old memory.reserve(a) == 0
            and memory.gain_since(old memory, a) >= memory.gain_since(old memory, b) {
          memory.gap(a) + 1 >= memory.gap(b)
        }
      }
    }
  }

  claim never panics
  claim terminates
  claim never allocates

  match take change {
    :push(byte) => memory.push(area, byte)
    :extend(bytes) => memory.extend(area, bytes)
    :extend_from(source, from, to) => memory.extend_from(area, source, from, to)
    :grow_by(count, byte) => memory.grow_by(area, count, byte)
    :insert(at, bytes) => memory.insert(area, at, bytes)
    :replace_range(from, to, bytes) => memory.replace_range(area, from, to, bytes)
    :pop => _ = memory.pop(area)
    :pop_into(buffer) => {
      var out = buffer
      _ = memory.pop_into(area, edit out)
    }
    :remove_range(from, to) => memory.remove_range(area, from, to)
    :truncate(size) => memory.truncate(area, size)
    :set_reserve(reserve) => memory.set_reserve(area, reserve)
    // allow(slow-guard): this function is only here to be proved, and never runs.
    :set_reserves(reserves) => memory.set_reserves(reserves)
  }
}

// This is stated apart from the methods' `require` lines, so that none of those can get stricter
// unnoticed.
spec fn has_valid_positions(memory: Memory, area: Size, change: Change) -> Bool {
  match change {
    :extend_from(source, from, to) =>
      source < memory.area_count() and from <= to <= memory.size(source)
    :insert(at, _) => at <= memory.size(area)
    :remove_range(from, to) | :replace_range(from, to, _) => from <= to <= memory.size(area)
    :set_reserves(reserves) => every i, named in reserves {
      named.area < memory.area_count()
        and every j, other in reserves { i == j or named.area != other.area }
    }
    :push(_) | :extend(_) | :grow_by(_, _) | :pop | :pop_into(_) | :truncate(_) | :set_reserve(_) =>
      true
  }
}

// This is stated apart from the methods' claims on when they fail, for the same reason.
spec fn spare_wanted(memory: Memory, area: Size, change: Change) -> Int {
  match change {
    :set_reserve(reserve) => max(memory.size(area), reserve) - memory.occupied(area)
    :set_reserves(reserves) => memory.rise_for(reserves)
    else => (bytes_added(change) else 0) - max(memory.reserve(area) - memory.size(area), 0)
  }
}

spec fn bytes_added(change: Change) -> Int? {
  match change {
    :push(_) => 1
    :extend(bytes) | :insert(_, bytes) => bytes.size
    :extend_from(_, from, to) => to - from
    :grow_by(count, _) => count
    :replace_range(from, to, bytes) => bytes.size - (to - from)  // Negative if the area shrinks.
    :pop | :pop_into(_) | :remove_range(_, _) | :truncate(_) | :set_reserve(_) | :set_reserves(_) =>
      none
  }
}

// A replacement that fits leaves what removing the range and then inserting there would.
pub fn replace_both_ways(
  edit one: Memory,
  edit two: Memory,
  area: Size,
  from: Size,
  to: Size,
  bytes: [u8],
) {
  proved require identical(one, two) and area < one.area_count() and from <= to <= one.size(area)
  claim fails == (bytes.size - (to - from) > old one.available(area))
  claim if succeeds { one.has_same_contents(two) and one.has_same_reserves(two) }
  claim if succeeds {
    one.spare() == two.spare() and one.repack_count == two.repack_count
  }

  claim if succeeds {
    every i in 0..one.area_count() { one.start(i) == two.start(i) and one.gap(i) == two.gap(i) }
  }

  claim if succeeds {
    one.bytes_moved - two.bytes_moved
      == if one.start(area) == old one.start(area) { 0 } else { to - from }
  }

  two.remove_range(area, from, to)
  spec (first, removed) = (one, two)
  two.insert(area, from, bytes)
  one.replace_range(area, from, to, bytes)
  proof if one.repack_count != first.repack_count { repacks_agree(first, one, removed, two, area) }
}

// Two memories that differed only in one area's contents, and were each repacked to hold the same
// things, have their areas in the same places. Each counted that area at the size that it had.
proof fn repacks_agree(before_a: Memory, a: Memory, before_b: Memory, b: Memory, area: Size) {
  require area < a.area_count()
  require before_b.keeps_other_areas(before_a, area) and before_b.has_same_layout(before_a)
  require before_b.has_same_reserves(before_a)
  require a.is_repack_of(before_a) and b.is_repack_of(before_b)
  require a.has_same_contents(b) and a.has_same_reserves(b)
  claim every i in 0..a.area_count() { a.start(i) == b.start(i) and a.gap(i) == b.gap(i) }
  claim if a.start(area) == before_a.start(area) {
    a.bytes_moved == b.bytes_moved
  } else {
    a.bytes_moved - before_a.size(area) == b.bytes_moved - before_b.size(area)
  }

  (old_a, new_a) = (before_a.area_table(), a.area_table())
  (old_b, new_b) = (before_b.area_table(), b.area_table())
  prove gaps(new_a) == planned_gaps(new_a)
  prove gaps(new_b) == planned_gaps(new_b)
  prove growths(old_a, new_a) == growths(old_b, new_b)

  layout.plan_is_unique(new_a, new_b, a.capacity(), growths(old_a, new_a))
  shift.displaced_differs_at(old_a, new_a, old_b, new_b, area)
}

// The calls that describe the layout agree with each other: an area's bytes, its unused reserve and
// then its gap reach just to the next area, or to the end of the region.
pub fn layout_adds_up(memory: Memory, area: Size) -> Bool {
  require area < memory.area_count()
  claim result
  claim never panics
  claim terminates
  claim never allocates

  next = if area + 1 < memory.area_count() { memory.start(area + 1) } else { memory.capacity() }
  memory.start(0) == 0
    and memory.size(area) == memory.bytes(area).size
    and memory.start(area) + max(memory.size(area), memory.reserve(area)) + memory.gap(area) == next
    and memory.size(area) + memory.spare() <= memory.capacity()
    and memory.reserve(area) <= memory.size(area) + memory.available(area) <= memory.capacity()
}

// `bytes` lends a place, so it can't have claims of its own. Whatever a caller does there, the area
// ends up holding some bytes of the same size, which `edited` stands for.
pub fn overwrite_area(edit memory: Memory, area: Size, edited: [u8]) {
  require area < memory.area_count(), edited.size == memory.size(area)
  claim memory.bytes(area) == edited
  claim memory.keeps_other_areas(old memory, area) and memory.has_same_layout(old memory)
  claim memory.has_same_reserves(old memory)
  claim never allocates
  claim never panics

  memory.bytes(area).copy_from(edited)
}

pub fn overwrite_byte(edit memory: Memory, area: Size, at: Size, byte: u8) {
  require area < memory.area_count(), at < memory.size(area)
  claim memory.bytes(area) == (old memory.bytes(area)).with_item_at(at, byte)
  claim memory.keeps_other_areas(old memory, area) and memory.has_same_layout(old memory)
  claim memory.has_same_reserves(old memory)
  claim never allocates
  claim never panics

  memory.bytes(area)[at] = byte
}

// An edit is still there after another area has grown, even if that moved the edited one.
pub fn overwrite_then_grow(edit memory: Memory, area: Size, edited: [u8], other: Size, more: [u8]) {
  require area < memory.area_count(), edited.size == memory.size(area)
  require other < memory.area_count(), other != area
  claim fails == (more.size > old memory.available(other))
  claim memory.bytes(area) == edited

  memory.bytes(area).copy_from(edited)
  memory.extend(other, more)
}
