// Decides where the areas should lie. Nothing here touches their bytes.

part proofs/layout

import ./terms/areas as terms {
  exact_rise, exact_share, exact_wanted, growths, is_garwicks_split, is_plan, is_tiling, is_valid,
  lengthened, names_each_once, planned_gap, planned_gaps, planned_room, records_reserves, target,
}

// The most that a Size holds. An area's end and limit are Sizes, so the sums that a plan makes have
// to stay within this. Callers can prove that they do, since no region is nearly so large.
const largest_size = Size.largest()

// An area's bytes are start..end of the region. Any unused reserve comes next, and then its gap,
// which ends at limit. The next area starts there, or will once a planned repack has shifted it.
pub data Area {
  start: Size,
  end: Size,
  limit: Size,
  baseline: Size,     // The size that the last repack planned for, from which growth is measured.
  reserve: Size = 0,  // A size that it can always grow to.
} where start <= end

// An area's number, and the reserve that it should have.
pub data Reserve { area: Size, size: Size }

// What a call needs room for: `count` more bytes at the end of `area`, and new reserves. No call
// asks for both, so the spare bytes that each part needs can be counted separately.
pub data Request { area: Size = 0, count: Size = 0, reserves: [Reserve] = [] }
  where count == 0 or reserves.size == 0

pub fn Area.size(self) -> Size { @end - @start }

// The bytes that no other area can have.
pub fn Area.occupied(self) -> Size { max(@size(), @reserve) }

pub fn Area.unused_reserve(self) -> Size { @occupied() - @size() }

// The most that it can occupy without running into the next area.
pub fn Area.room(self) -> Int { @limit - @start }

// Lays out empty areas over a region, with equal gaps. The first areas get any bytes left over.
pub fn spread_evenly(capacity: Size, count: Size) -> List<Area> {
  require count >= 1

  // This is a claim of its own so that it's quick to prove. Otherwise a program that imports the
  // package can't show that the areas it names exist.
  claim result.size == count
  claim is_tiling(result, capacity)
  claim every area in result {
    area.size() == 0 and area.baseline == 0 and area.reserve == 0
  }

  claim every i, area in result {
    area.limit - area.end == capacity / count + Int(i < capacity % count)
  }

  claim never panics

  (each, odd) = (capacity / count, capacity % count)
  var areas = List.filled(count, Area { start: 0, end: 0, limit: 0, baseline: 0 }), start = 0
  for index in 0..count {
    invariant start == index * each + min(index, odd) and start == target(areas, index)

    limit = start + each + Int(index < odd)
    areas[index] = Area { start, end: start, limit, baseline: 0 }
    start = limit
  }

  areas
}

pub fn total_occupied(areas: [Area]) -> u64 {
  proved require areas.sum(area => area.occupied()) <= largest_size
  claim result == areas.sum(area => area.occupied())
  claim never panics

  // The claim shows that this never wraps. `sum` would test for overflow at each area, which makes
  // a refusal about a fifth slower.
  var total: u64 = 0
  for area in areas { total = total +% u64(area.occupied()) }
  total
}

// How many spare bytes a request needs, which is negative if it gives up more than it takes.
pub inline fn spare_wanted(areas: [Area], request: Request) -> i128 {
  proved require is_valid(request, areas.size)
  claim result == exact_wanted(areas, request)
  claim never panics

  // This is a claim of its own so that it's quick to prove. It lets an importer bound a refusal.
  claim if request.reserves.size == 0 { result <= request.count }

  // Only the total can be too large for an Int, and working out its parts as Ints is faster.
  uncovered = max(request.count - areas[request.area].unused_reserve(), 0)
  var total: i128 = uncovered
  for named in request.reserves {
    rise = max(areas[named.area].size(), named.size) - areas[named.area].occupied()
    total += rise
  }

  total
}

// Records the reserves, even if that makes an area run into the next until they're planned again.
pub fn set_reserves(edit areas: [Area], reserves: [Reserve]) {
  proved require names_each_once(reserves, areas.size)
  claim every i, area in areas { area == Area { ..(old areas)[i], reserve: area.reserve } }
  claim records_reserves(old areas, areas, reserves)
  claim areas.sum(area => area.occupied())
    == (old areas).sum(area => area.occupied()) + exact_rise(old areas, reserves)
  claim never panics

  spec before = areas
  for done, named in reserves {
    // No area is named twice, so those still to come are as they were.
    invariant every k in done..reserves.size { areas[reserves[k].area] == before[reserves[k].area] }

    areas[named.area].reserve = named.size
  }
}

// Garwick's method. Nine tenths of the spare bytes are shared in proportion to growth, and the rest
// evenly. `spare` is what will be left once the request is met.
//
// This records the request's reserves, and sets each area's baseline and its limit, which is where
// the next one should start. It leaves every start and end for shift.stet to change as it moves the
// bytes. So the plan needs no table of its own.
pub fn plan(edit areas: [Area], request: Request, spare: Size) {
  proved require is_valid(request, areas.size)
  proved require areas[request.area].end + request.count <= largest_size
  proved require areas.sum(area => area.occupied()) + request.count <= largest_size
  proved require areas.sum(area => area.occupied()) + exact_wanted(areas, request) + spare
    <= largest_size
  spec capacity =
    (old areas).sum(area => area.occupied()) + exact_wanted(old areas, request) + spare
  claim never panics
  claim records_reserves(old areas, areas, request.reserves)
  claim every i, area in areas {
    area.start == (old areas)[i].start and area.end == (old areas)[i].end
  }

  claim every area in lengthened(areas, request) { area.baseline == area.size() }
  claim is_plan(lengthened(areas, request), capacity)
  claim is_garwicks_split(
    planned_gaps(lengthened(areas, request)),
    growths(old areas, lengthened(areas, request)),
  )

  // The new bytes count as part of their area while it's planned. They're left out again at the
  // end, since they don't exist yet and so mustn't be moved.
  areas[request.area].end += request.count

  // Growth is measured while each area has the lower of its old and new reserves.
  lower_reserves(edit areas, request.reserves)
  spec lowered = areas
  shared = share_by_growth(edit areas, spare * 9 / 10)
  set_reserves(edit areas, request.reserves)
  finish_plan(edit areas, spare - shared)

  // The claim works out the spare bytes and the growths for itself, and gets the same as the code.
  spec (planned, grown) = (areas, growths(old areas, areas))
  proof gaps_are_the_rest(areas, areas, areas.size)
  prove planned_gaps(areas).sum() == spare
  prove every i in 0..areas.size { grown[i] == growth(lowered[i]) }
  prove grown == lowered.map(area => growth(area))
  prove grown.sum() == lowered.sum(area => growth(area))
  prove is_plan(planned, capacity)
  prove is_garwicks_split(planned_gaps(planned), grown)

  areas[request.area].end -= request.count
  prove lengthened(areas, request) == planned
}

// Records just those reserves that are lower than the present ones.
fn lower_reserves(edit areas: [Area], reserves: [Reserve]) {
  proved require names_each_once(reserves, areas.size)
  claim every i, area in areas { area == Area { ..(old areas)[i], reserve: area.reserve } }
  claim every named in reserves {
    areas[named.area].reserve == min((old areas)[named.area].reserve, named.size)
  }

  claim every i, area in areas {
    area.reserve == (old areas)[i].reserve or any named in reserves { named.area == i }
  }

  claim areas.sum(area => area.occupied()) <= (old areas).sum(area => area.occupied())
  claim areas.sum(area => area.occupied()) + exact_rise(areas, reserves)
    == (old areas).sum(area => area.occupied()) + exact_rise(old areas, reserves)
  claim never panics

  for named in reserves {
    edit area = areas[named.area]
    area.reserve = min(area.reserve, named.size)
  }
}

// Begins a plan, by giving each area room for just its share of `bytes`, rounded down. Returns how
// many bytes that shared out.
fn share_by_growth(edit areas: [Area], bytes: Size) -> Size {
  proved require areas.size >= 1 and areas.sum(area => area.occupied()) <= largest_size
  claim never panics
  claim every i, area in areas { area == Area { ..(old areas)[i], limit: area.limit } }
  claim result == areas[areas.size - 1].limit and result <= bytes
  claim every area in areas { area.limit <= result }
  claim every i, area in old areas {
    planned_room(areas, i)
      == exact_share(bytes, growth(area), (old areas).sum(each => growth(each)))
  }

  claim every i in 0..areas.size { planned_room(areas, i) >= 0 }

  spec before = areas
  prove every area in areas { growth(area) <= area.occupied() }
  proof sum_le(areas, area => growth(area), area => area.occupied())
  total_growth = sum_growth(areas)
  var shared = 0
  for index in 0..areas.size {
    invariant shared == target(areas, index)

    // Each share is rounded down, so together they never come to more than there is.
    invariant 0 <= shared <= bytes
      and shared * total_growth <= bytes * before[..index].sum(area => growth(area))
    invariant every i in index..areas.size { areas[i] == before[i] }

    invariant every i in 0..index {
      planned_room(areas, i) == exact_share(bytes, growth(before[i]), total_growth)
    }

    shared += growth_share(bytes, growth(areas[index]), total_growth)
    proof shares_fit(bytes, shared, before[..index + 1].sum(area => growth(area)), total_growth)
    areas[index].limit = shared
  }

  shared
}

// Adds room for what each area occupies, and for an even share of `bytes`. If those don't divide
// evenly, the first areas get one more each. It also resets the baselines, so growth starts afresh.
fn finish_plan(edit areas: [Area], bytes: Size) {
  proved require areas.size >= 1 and every area in areas {
    area.limit + areas.sum(each => each.occupied()) + bytes <= largest_size
  }

  claim never panics
  claim every i, area in areas {
    area == Area { ..(old areas)[i], limit: area.limit, baseline: area.size() }
  }

  claim areas[areas.size - 1].limit
    == (old areas)[areas.size - 1].limit + (old areas).sum(area => area.occupied()) + bytes
  claim every i in 0..areas.size {
    planned_gap(areas, i)
      == planned_room(old areas, i) + bytes / areas.size + Int(i < bytes % areas.size)
  }

  (each, odd) = (bytes / areas.size, bytes % areas.size)
  var added = 0
  for index in 0..areas.size {
    invariant added
      == (old areas)[..index].sum(area => area.occupied()) + index * each + min(index, odd)
    invariant added == target(areas, index) - target(old areas, index)

    edit area = areas[index]
    added += area.occupied() + each + Int(index < odd)
    area.limit += added
    area.baseline = area.size()
  }
}

// How far an area's size is above both its baseline and its reserve.
fn growth(area: Area) -> Size { max(area.size() - max(area.baseline, area.reserve), 0) }

// Like total_occupied, this is proved exact, and so needs no test for overflow at each area.
fn sum_growth(areas: [Area]) -> Int {
  proved require areas.sum(area => growth(area)) <= largest_size
  claim result == areas.sum(area => growth(area))
  claim never panics

  var total = 0
  for area in areas { total = total +% growth(area) }
  total
}

fn growth_share(bytes: Size, grown: Size, total_growth: Int) -> Size {
  require grown <= total_growth
  claim result == exact_share(bytes, grown, total_growth)
  claim result * total_growth <= bytes * grown

  if grown == 0 { 0 } else { bytes.mul_div(grown, total_growth, :floor) else never }
}
