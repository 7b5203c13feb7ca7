// Moves the areas' bytes to their planned places, inside the region itself.

part proofs/shift

import ./layout { Area }
import ./terms/areas as terms {
  are_apart, differ_only_in_place, displaced, have_same_bytes, is_plan, is_tiling, target,
}

// Moves each area so that it starts at the limit of the one before it, and returns how many bytes
// that moved. The first area always starts at 0.
//
// The order keeps a move from landing on bytes that are still needed. An area that moves down can
// only land on one below it that also moves down, so those go first to last. In the same way, those
// that move up go last to first.
pub fn shift(edit region: [u8], edit areas: [Area]) -> Size {
  proved require is_plan(areas, region.size)
    and areas[0].start == 0
    and are_apart(areas, region.size)
  claim is_tiling(areas, region.size) and differ_only_in_place(old areas, areas)
  claim have_same_bytes(old region, old areas, region, areas)
  claim result == displaced(old areas, areas) and result <= region.size
  claim never panics

  // No area is moved twice. This counts calls, and test/copies.sh measures the copying itself.
  claim before move(_, _, moving, _) { move(index: moving) never called }

  spec (first_region, first) = (region, areas)
  proof layout.plan_is_ordered(areas, region.size)

  var moved = 0
  for index in 1..areas.size {
    invariant differ_only_in_place(first, areas) and are_apart(areas, region.size)

    // The count is of just the areas that have left their first places.
    invariant moved == displaced(first, areas)

    // The areas so far are at or below their targets, so they're clear of this one's.
    invariant every i in 0..index { areas[i].start == min(first[i].start, target(first, i)) }
    invariant every i in index..areas.size { areas[i].start == first[i].start }

    to = areas[index - 1].limit
    if to < areas[index].start {
      spec earlier = areas
      prove 0 <= moved <= region.size by { displaced_fits(first, areas, region.size, first.size) }
      moved += move(edit region, edit areas, index, to)
      proof one_more_displaced(first, earlier, areas, index)
    }
  }

  for index in reverse 1..areas.size {
    invariant differ_only_in_place(first, areas) and are_apart(areas, region.size)
    invariant have_same_bytes(first_region, first, region, areas)

    // The count is of just the areas that have left their first places.
    invariant moved == displaced(first, areas)
    invariant every i in 0..index { areas[i].start == min(first[i].start, target(first, i)) }

    // The later areas are all at their targets, so they're clear of this one's.
    invariant every i in index..areas.size { areas[i].start == target(first, i) }
    invariant every move(_, _, i, _) returned _ { i >= index or target(first, i) < first[i].start }

    to = areas[index - 1].limit
    if to > areas[index].start {
      spec earlier = areas
      prove 0 <= moved <= region.size by { displaced_fits(first, areas, region.size, first.size) }
      moved += move(edit region, edit areas, index, to)
      proof one_more_displaced(first, earlier, areas, index)
    }
  }

  prove 0 <= moved <= region.size by { displaced_fits(first, areas, region.size, first.size) }
  moved
}

// Moves an area to a place that no other is using, and returns the number of bytes that it copied.
fn move(edit region: [u8], edit areas: [Area], index: Size, to: Size) -> Size {
  proved require index < areas.size and are_apart(areas, region.size)
  proved require to + areas[index].size() <= region.size
  proved require every i in 0..index { areas[i].end <= to }
  proved require every i in index + 1..areas.size { to + areas[index].size() <= areas[i].start }
  claim result == (old areas)[index].size()
  claim areas
    == (old areas).with_item_at(index, Area { ..(old areas)[index], start: to, end: to + result })
  claim have_same_bytes(old region, old areas, region, areas)
  claim never panics

  size = areas[index].size()
  region.copy_items(areas[index].start, to, size)
  areas[index] = Area { ..areas[index], start: to, end: to + size }
  size
}
