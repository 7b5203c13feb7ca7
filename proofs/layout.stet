// Lemmas for the proofs about layouts.

part of layout

// Reserves can't give up more than the areas occupy.
pub proof fn fall_is_bounded(areas: [Area], reserves: [Reserve]) {
  require names_each_once(reserves, areas.size)
  claim areas.sum(area => area.occupied()) + exact_rise(areas, reserves) >= 0
  decreases reserves.size

  if reserves.last() is some(named) {
    rest = reserves[..reserves.size - 1]
    changed = areas.with_item_at(named.area, Area { ..areas[named.area], reserve: named.size })
    fall_is_bounded(changed, rest)
  }
}

proof fn share_rises(bytes: Int, less: Int, more: Int, total_growth: Int) {
  claim if bytes >= 0 and 0 <= less <= more {
    0 <= exact_share(bytes, less, total_growth) <= exact_share(bytes, more, total_growth)
  }
}

// In Garwick's split, more growth never gets a gap that's more than a byte smaller.
pub proof fn split_is_fair(gaps: [Int], growths: [Int]) {
  require is_garwicks_split(gaps, growths)
  require (every gap in gaps { gap >= 0 }) and every grown in growths { grown >= 0 }
  claim every i in 0..gaps.size {
    every j in 0..gaps.size {
      if growths[i] >= growths[j] { gaps[i] + 1 >= gaps[j] }
    }
  } by {
    // Its share by growth is no smaller, and the even shares differ by at most a byte.
    share_rises(gaps.sum() * 9 / 10, growths[j], growths[i], growths.sum())
  }
}

// Shares that are rounded down, for part of the growth, come to no more than there is.
proof fn shares_fit(bytes: Int, shared: Int, grown: Int, total_growth: Int) {
  require bytes >= 0, grown <= total_growth, shared * total_growth <= bytes * grown
  claim if total_growth > 0 { shared <= bytes }
}

pub proof fn plan_is_ordered(areas: [Area], capacity: Int) {
  require is_plan(areas, capacity)
  claim every area in areas { area.limit <= capacity }
  claim every j in 0..areas.size {
    every i in 0..j { areas[i].limit <= target(areas, j) }
  }
}

// The first `count` planned gaps are all that those areas leave of the room below the next one.
proof fn gaps_are_the_rest(before: [Area], areas: [Area], count: Int) {
  require before.size == areas.size, 0 <= count <= areas.size
  require every i, area in areas { area.occupied() == before[i].occupied() }
  claim planned_gaps(areas)[..count].sum()
    == target(areas, count) - before[..count].sum(area => area.occupied())

  if count > 0 { gaps_are_the_rest(before, areas, count - 1) }
}

// The first `count` areas fit below where the next one starts.
pub proof fn sizes_fit(areas: [Area], capacity: Int, count: Int) {
  require is_tiling(areas, capacity), 0 <= count <= areas.size
  claim 0 <= areas[..count].sum(area => area.occupied()) <= target(areas, count)

  if count > 0 { sizes_fit(areas, capacity, count - 1) }
}

// They'd still fit if one of them filled its gap.
pub proof fn gap_is_spare(areas: [Area], capacity: Int, index: Int, count: Int) {
  require is_tiling(areas, capacity), 0 <= index < count <= areas.size
  claim areas[..count].sum(area => area.occupied()) + planned_gap(areas, index)
    <= target(areas, count)

  if count == index + 1 {
    sizes_fit(areas, capacity, index)
  } else {
    gap_is_spare(areas, capacity, index, count - 1)
  }
}

// If one split gave some area more than another split did, it would give every area at least as
// much, and so come to more in all.
proof fn split_is_unique(a: [Int], b: [Int], growths: [Int], index: Int) {
  require is_garwicks_split(a, growths) and is_garwicks_split(b, growths) and a.sum() == b.sum()
  require 0 <= index < a.size
  claim a[index] <= b[index]
}

// What the areas occupy and how much they've grown settle where Garwick's method puts them.
pub proof fn plan_is_unique(a: [Area], b: [Area], capacity: Int, growths: [Int]) {
  require is_plan(a, capacity) and is_plan(b, capacity) and a.size == b.size
  require every i, area in a { area.occupied() == b[i].occupied() }
  require is_garwicks_split(planned_gaps(a), growths)
  require is_garwicks_split(planned_gaps(b), growths)
  claim every i, area in a { area.limit == b[i].limit }

  gaps_are_the_rest(a, a, a.size)
  gaps_are_the_rest(a, b, a.size)
  prove every i in 0..a.size { planned_gaps(a)[i] == planned_gaps(b)[i] } by {
    split_is_unique(planned_gaps(a), planned_gaps(b), growths, i)
  }

  prove every i, area in a { area.limit == b[i].limit } by {
    gaps_are_the_rest(a, a, i + 1)
    gaps_are_the_rest(a, b, i + 1)
  }
}
