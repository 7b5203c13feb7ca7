// Decides where the areas should lie. Nothing here touches their bytes.

part proofs/layout

import ./terms/areas as terms {
  exact_rise, exact_share, grown_since, growths, is_garwicks_split, is_plan, is_tiling,
  names_each_once, planned_gap, planned_gaps, records_reserves, target,
}

// An area's bytes are start..end of the region. Any unused reserve comes next, and then its gap,
// which ends at limit. The next area starts there.
pub data Area {
  start: Size,
  end: Size,
  limit: Size,
  baseline: Size,     // Its size after the last repack, from which its growth is measured.
  reserve: Size = 0,  // A size that it can always grow to.
} where start <= end

// An area's number, and the reserve that it should have.
pub data Reserve { area: Size, size: Size }

pub fn Area.size(self) -> Size { @end - @start }

// The bytes that no other area can have.
pub fn Area.occupied(self) -> Size { max(@size(), @reserve) }

pub fn Area.unused_reserve(self) -> Size { @occupied() - @size() }

// The most that it can occupy without running into the next area.
pub fn Area.room(self) -> Int { @limit - @start }

// Lays out empty areas over a region, with equal gaps.
pub fn spread_evenly(capacity: Size, count: Size) -> List<Area> {
  require count >= 1

  // This is a claim of its own so that it's quick to prove. Otherwise a program that imports the
  // package can't show that the areas it names exist.
  claim result.size == count
  claim is_tiling(result, capacity)
  claim every area in result {
    area.size() == 0 and area.baseline == 0 and area.reserve == 0
  }

  claim every i, area in result {
    area.limit - area.end == capacity / count + Int(i < capacity % count)
  }

  claim never panics

  var areas = List.filled(count, Area { start: 0, end: 0, limit: 0, baseline: 0 })
  share_evenly(edit areas, capacity)
  proof plan_is_ordered(areas, capacity)
  for index in 1..count {
    start = areas[index - 1].limit
    areas[index] = Area { ..areas[index], start, end: start }
  }

  areas
}

// The total that the areas occupy.
pub fn used(areas: [Area]) -> Int {
  proved require areas.sum(area => area.occupied()) <= 1 << 56
  claim never panics

  areas.sum(area => area.occupied())
}

// How much more the areas would occupy with these reserves.
pub fn rise(areas: [Area], reserves: [Reserve]) -> i128 {
  proved require every named in reserves { named.area < areas.size }
  claim result == exact_rise(areas, reserves)
  claim never panics

  var total: i128 = 0
  for named in reserves {
    total += max(areas[named.area].size(), named.size) - areas[named.area].occupied()
  }

  total
}

// Records the reserves, even if that makes an area run into the next until they're planned again.
pub fn set_reserves(edit areas: [Area], reserves: [Reserve]) {
  proved require names_each_once(reserves, areas.size)
  claim every i, area in areas { area == Area { ..(old areas)[i], reserve: area.reserve } }
  claim records_reserves(old areas, areas, reserves)
  claim areas.sum(area => area.occupied())
    == (old areas).sum(area => area.occupied()) + exact_rise(old areas, reserves)
  claim never panics

  spec before = areas
  for done, named in reserves {
    // No area is named twice, so those still to come are as they were.
    invariant every k in done..reserves.size { areas[reserves[k].area] == before[reserves[k].area] }

    areas[named.area].reserve = named.size
  }
}

// Garwick's method. Nine tenths of the spare bytes are shared in proportion to growth, and the rest
// evenly. An area that needs more room should already have the end that it wants, or be named in
// `reserves`, which this records. `spare` is what's left once they all have that room.
//
// This sets each area's limit, which is where the next one should start, and leaves every start and
// end for shift.stet to change as it moves the bytes. So the plan needs no table of its own.
pub fn plan(edit areas: [Area], capacity: Size, spare: Size, reserves: [Reserve] = []) {
  proved require areas.size >= 1 and names_each_once(reserves, areas.size)
  proved require areas.sum(area => area.occupied()) <= 1 << 56
  proved require areas.sum(area => area.occupied()) + exact_rise(areas, reserves) + spare
    == capacity
  claim never panics
  claim is_plan(areas, capacity) and records_reserves(old areas, areas, reserves)
  claim every i, area in areas {
    area.start == (old areas)[i].start
      and area.end == (old areas)[i].end
      and area.baseline == area.size()
  }

  claim every i in 0..areas.size {
    every j in 0..areas.size {
      if grown_since((old areas)[i], areas[i]) >= grown_since((old areas)[j], areas[j]) {
        planned_gap(areas, i) + 1 >= planned_gap(areas, j)
      }
    }
  }

  claim is_garwicks_split(planned_gaps(areas), growths(old areas, areas))

  // Growth is measured while each area has the lower of its old and new reserves.
  lower_reserves(edit areas, reserves)
  total_growth = measure_growth(edit areas)
  set_reserves(edit areas, reserves)

  spec before = areas
  for_growth = spare * 9 / 10
  share_by_growth(edit areas, for_growth, total_growth)
  share_evenly(edit areas, capacity - areas[areas.size - 1].limit)

  // The claim works out the spare bytes and the growths for itself, and gets the same as the code.
  proof gaps_are_the_rest(before, areas, areas.size)
  spec grown = growths(old areas, areas)
  prove planned_gaps(areas).sum() * 9 / 10 == for_growth
  prove every i in 0..areas.size { grown[i] == growth(before[i]) }
  prove grown == before.map(area => growth(area))
  prove grown.sum() == before.sum(area => growth(area))
}

// Records just those reserves that are lower than the present ones.
fn lower_reserves(edit areas: [Area], reserves: [Reserve]) {
  proved require names_each_once(reserves, areas.size)
  claim every i, area in areas { area == Area { ..(old areas)[i], reserve: area.reserve } }
  claim every named in reserves {
    areas[named.area].reserve == min((old areas)[named.area].reserve, named.size)
  }

  claim every i, area in areas {
    area.reserve == (old areas)[i].reserve or any named in reserves { named.area == i }
  }

  claim areas.sum(area => area.occupied()) <= (old areas).sum(area => area.occupied())
  claim areas.sum(area => area.occupied()) + exact_rise(areas, reserves)
    == (old areas).sum(area => area.occupied()) + exact_rise(old areas, reserves)
  claim never panics

  for named in reserves {
    edit area = areas[named.area]
    area.reserve = min(area.reserve, named.size)
  }
}

// Raises each baseline to cover its area's reserve, since filling that isn't growth, and returns
// the total growth. So reserves that are set later in the plan don't change what has grown.
fn measure_growth(edit areas: [Area]) -> Int {
  proved require areas.sum(area => area.occupied()) <= 1 << 56
  claim every i, area in areas {
    area == Area { ..(old areas)[i], baseline: max((old areas)[i].baseline, area.reserve) }
  }

  claim result == areas.sum(area => growth(area))
  claim never panics

  var total = 0
  for index, edit area in areas {
    invariant 0 <= total <= (old areas)[..index].sum(each => each.occupied())

    area.baseline = max(area.baseline, area.reserve)
    total += growth(area)
  }

  total
}

// Plans the areas end to end, with gaps that are their shares of `bytes`, rounded down.
fn share_by_growth(edit areas: [Area], bytes: Size, total_growth: Int) {
  proved require areas.size >= 1 and areas.sum(area => area.occupied()) + bytes <= 1 << 56
  proved require total_growth == areas.sum(area => growth(area))
  claim never panics
  claim areas[areas.size - 1].limit <= (old areas).sum(area => area.occupied()) + bytes
  claim every i, area in areas {
    area.start == (old areas)[i].start
      and area.end == (old areas)[i].end
      and area.reserve == (old areas)[i].reserve
      and area.baseline == area.size()
  }

  claim every i in 0..areas.size {
    planned_gap(areas, i)
      == exact_share(bytes, growth((old areas)[i]), (old areas).sum(area => growth(area)))
  }

  claim every i in 0..areas.size { planned_gap(areas, i) >= 0 }
  claim every i in 0..areas.size {
    every j in 0..areas.size {
      if growth((old areas)[i]) >= growth((old areas)[j]) {
        planned_gap(areas, i) >= planned_gap(areas, j)
      }
    }
  }

  spec before = areas
  prove every area in areas { growth(area) <= area.occupied() }
  proof sum_le(areas, area => growth(area), area => area.occupied())
  prove areas.sum(area => growth(area)) <= 1 << 56
  var position = 0
  spec var shared = 0
  for index in 0..areas.size {
    invariant position == before[..index].sum(area => area.occupied()) + shared
    invariant position == target(areas, index)

    // Each share is rounded down, so together they never come to more than there is.
    invariant 0 <= shared <= bytes
      and shared * total_growth <= bytes * before[..index].sum(area => growth(area))
    invariant every i in index..areas.size { areas[i] == before[i] }

    invariant every i in 0..index {
      planned_gap(areas, i) == exact_share(bytes, growth(before[i]), total_growth)
    }

    edit area = areas[index]
    share = growth_share(bytes, growth(area), total_growth)
    spec shared += share
    proof shares_fit(bytes, shared, before[..index + 1].sum(each => growth(each)), total_growth)
    position += area.occupied() + share
    area.limit = position
    area.baseline = area.size()
  }

  prove every i in 0..areas.size {
    every j in 0..areas.size {
      if growth(before[i]) >= growth(before[j]) { planned_gap(areas, i) >= planned_gap(areas, j) }
    }
  } by {
    share_rises(bytes, growth(before[j]), growth(before[i]), total_growth)
  }
}

// Widens the planned gaps by `bytes` in all. If those don't divide evenly, the first areas get one
// more each.
fn share_evenly(edit areas: [Area], bytes: Size) {
  proved require areas.size >= 1 and every area in areas { area.limit + bytes <= 1 << 56 }
  claim never panics
  claim every i, area in areas { area == Area { ..(old areas)[i], limit: area.limit } }
  claim areas[areas.size - 1].limit == (old areas)[areas.size - 1].limit + bytes
  claim every i in 0..areas.size {
    planned_gap(areas, i) - planned_gap(old areas, i)
      == bytes / areas.size + Int(i < bytes % areas.size)
  }

  (each, odd) = (bytes / areas.size, bytes % areas.size)
  var added = 0
  for index in 0..areas.size {
    invariant added == index * each + min(index, odd)
    invariant added == target(areas, index) - target(old areas, index)

    added += each + Int(index < odd)
    areas[index].limit += added
  }
}

// An area's growth, once measure_growth has allowed for its reserve.
fn growth(area: Area) -> Size { max(area.size() - area.baseline, 0) }

fn growth_share(bytes: Size, grown: Size, total_growth: Int) -> Size {
  require grown <= total_growth
  claim result == exact_share(bytes, grown, total_growth)
  claim result * total_growth <= bytes * grown

  if grown == 0 { 0 } else { bytes.mul_div(grown, total_growth, :floor) else never }
}
