// Moves the areas' bytes to their planned places, inside the region itself.
import ./layout { Area, is_plan, is_tiling, target }

// Moves each area so that it starts at the limit of the one before it, and returns how many bytes
// that moved. The first area always starts at 0.
//
// The order keeps a move from landing on bytes that are still needed. An area that moves down can
// only land on one below it that also moves down, so those go first to last. In the same way, those
// that move up go last to first.
pub fn shift(edit region: [u8], edit areas: [Area]) -> Size {
  proved require is_plan(areas, region.size)
    and areas[0].start == 0
    and are_apart(areas, region.size)
  claim is_tiling(areas, region.size) and differ_only_in_place(old areas, areas)
  claim have_same_bytes(old region, old areas, region, areas)
  claim result == displaced(old areas, areas) and result <= region.size
  claim never panics

  // No area is moved twice. This counts calls, and test/copies.sh measures the copying itself.
  claim before move(_, _, moving, _) { move(index: moving) never called }

  spec (first_region, first) = (region, areas)
  proof layout.plan_is_ordered(areas, region.size)

  var moved = 0
  for index in 1..areas.size {
    invariant differ_only_in_place(first, areas) and are_apart(areas, region.size)

    // The count is of just the areas that have left their first places.
    invariant moved == displaced(first, areas)

    // The areas so far are at or below their targets, so they're clear of this one's.
    invariant every i in 0..index { areas[i].start == min(first[i].start, target(first, i)) }
    invariant every i in index..areas.size { areas[i].start == first[i].start }

    to = areas[index - 1].limit
    if to < areas[index].start {
      spec earlier = areas
      prove 0 <= moved <= region.size by { displaced_fits(first, areas, region.size, first.size) }
      moved += move(edit region, edit areas, index, to)
      proof one_more_displaced(first, earlier, areas, index)
    }
  }

  for index in reverse 1..areas.size {
    invariant differ_only_in_place(first, areas) and are_apart(areas, region.size)
    invariant have_same_bytes(first_region, first, region, areas)

    // The count is of just the areas that have left their first places.
    invariant moved == displaced(first, areas)
    invariant every i in 0..index { areas[i].start == min(first[i].start, target(first, i)) }

    // The later areas are all at their targets, so they're clear of this one's.
    invariant every i in index..areas.size { areas[i].start == target(first, i) }
    invariant every move(_, _, i, _) returned _ { i >= index or target(first, i) < first[i].start }

    to = areas[index - 1].limit
    if to > areas[index].start {
      spec earlier = areas
      prove 0 <= moved <= region.size by { displaced_fits(first, areas, region.size, first.size) }
      moved += move(edit region, edit areas, index, to)
      proof one_more_displaced(first, earlier, areas, index)
    }
  }

  prove 0 <= moved <= region.size by { displaced_fits(first, areas, region.size, first.size) }
  moved
}

// Moves an area to a place that no other is using, and returns the number of bytes that it copied.
fn move(edit region: [u8], edit areas: [Area], index: Size, to: Size) -> Size {
  proved require index < areas.size and are_apart(areas, region.size)
  proved require to + areas[index].size() <= region.size
  proved require every i in 0..index { areas[i].end <= to }
  proved require every i in index + 1..areas.size { to + areas[index].size() <= areas[i].start }
  claim result == (old areas)[index].size()
  claim areas
    == (old areas).with_item_at(index, Area { ..(old areas)[index], start: to, end: to + result })
  claim have_same_bytes(old region, old areas, region, areas)
  claim never panics

  size = areas[index].size()
  region.copy_items(areas[index].start, to, size)
  areas[index] = Area { ..areas[index], start: to, end: to + size }
  size
}

// The rest of this file is for the claims and their proofs, and is never compiled.

// The total size of the areas that no longer start where they did.
pub spec fn displaced(before: [Area], after: [Area]) -> Int {
  range_list(0, min(before.size, after.size))
    .sum(i => if before[i].start == after[i].start { 0 } else { before[i].size() })
}

// The areas' bytes are in order and inside the region, and don't overlap.
pub spec fn are_apart(areas: [Area], capacity: Int) -> Bool {
  (every area in areas { area.end <= capacity }) and every j in 0..areas.size {
    every i in 0..j { areas[i].end <= areas[j].start }
  }
}

pub spec fn differ_only_in_place(before: [Area], after: [Area]) -> Bool {
  after.size == before.size and every i, area in after {
    area.size() == before[i].size()
      and area.limit == before[i].limit
      and area.baseline == before[i].baseline
      and area.reserve == before[i].reserve
  }
}

pub spec fn have_same_bytes(old_region: [u8], before: [Area], region: [u8], after: [Area]) -> Bool {
  every i, area in after {
    region[area.start..area.end] == old_region[before[i].start..before[i].end]
  }
}

// The displaced bytes of the first `count` areas all lay below the end of the last of those.
proof fn displaced_fits(before: [Area], after: [Area], capacity: Int, count: Int) {
  require are_apart(before, capacity), after.size == before.size, 0 <= count <= before.size
  claim 0
    <= range_list(0, count)
      .sum(i => if before[i].start == after[i].start { 0 } else { before[i].size() })
    <= if count == 0 { 0 } else { before[count - 1].end }

  if count > 0 { displaced_fits(before, after, capacity, count - 1) }
}

proof fn one_more_displaced(first: [Area], before: [Area], after: [Area], index: Int) {
  require before.size == first.size and after.size == first.size and 0 <= index < first.size
  require before[index].start == first[index].start and after[index].start != first[index].start
  require every i in 0..first.size { i == index or after[i].start == before[i].start }
  claim displaced(first, after) == displaced(first, before) + first[index].size()

  sum_differs_at(
    range_list(0, first.size),
    index,
    i => if first[i].start == after[i].start { 0 } else { first[i].size() },
    i => if first[i].start == before[i].start { 0 } else { first[i].size() },
  )
}

// Two shifts between the same places displace the same bytes, apart from one area's difference in
// size.
pub proof fn displaced_differs_at(
  a: [Area],
  a_after: [Area],
  b: [Area],
  b_after: [Area],
  index: Int,
) {
  require a_after.size == a.size, b.size == a.size, b_after.size == a.size, 0 <= index < a.size
  require every i in 0..a.size {
    a[i].start == b[i].start and a_after[i].start == b_after[i].start
  }

  require every i in 0..a.size { i == index or a[i].size() == b[i].size() }
  claim displaced(a, a_after) - displaced(b, b_after)
    == if a[index].start == a_after[index].start { 0 } else { a[index].size() - b[index].size() }

  sum_differs_at(
    range_list(0, a.size),
    index,
    i => if a[i].start == a_after[i].start { 0 } else { a[i].size() },
    i => if b[i].start == b_after[i].start { 0 } else { b[i].size() },
  )
}
