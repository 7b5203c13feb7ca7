// The terms that the claims use about the table of areas. They're never compiled.
//
// Where one restates a function of the code, that's on purpose. The code is checked against it, so
// if they were merged, one slip would change both.
import ../layout { Area, Request, Reserve }

// Where the areas lie, and where they're planned to.

// The areas, their unused reserves and their gaps cover the region exactly, in order.
pub spec fn is_tiling(areas: [Area], capacity: Int) -> Bool {
  areas.size >= 1
    and areas[areas.size - 1].limit == capacity
    and (every i, area in areas {
      area.start == target(areas, i) and area.start + area.occupied() <= area.limit <= capacity
    })
    and every j in 0..areas.size {
      every i in 0..j { areas[i].limit <= areas[j].start }
    }
}

// The limits divide the whole region, and each area would fit below its own.
pub spec fn is_plan(areas: [Area], capacity: Int) -> Bool {
  areas.size >= 1
    and areas[areas.size - 1].limit == capacity
    and every i in 0..areas.size { planned_gap(areas, i) >= 0 }
}

// Where an area should start.
pub spec fn target(areas: [Area], index: Int) -> Int {
  if 1 <= index <= areas.size { areas[index - 1].limit } else { 0 }
}

// The gap after an area where it lies now. This restates Memory.gap.
pub spec fn gap_of(area: Area) -> Int { area.limit - max(area.end, area.start + area.reserve) }

pub spec fn gaps(areas: [Area]) -> [Int] { areas.map(area => gap_of(area)) }

// The most that an area could occupy at its target.
pub spec fn planned_room(areas: [Area], index: Int) -> Int {
  areas[index].limit - target(areas, index)
}

// The gap that an area will have once it's shifted to its target. That differs from gap_of only
// between the plan and the shift.
pub spec fn planned_gap(areas: [Area], index: Int) -> Int {
  planned_room(areas, index) - areas[index].occupied()
}

pub spec fn planned_gaps(areas: [Area]) -> [Int] {
  range_list(0, areas.size).map(i => planned_gap(areas, i))
}

// What a call asks for.

// The areas as they'll be once a request's new bytes are added.
pub spec fn lengthened(areas: [Area], request: Request) -> [Area] {
  area = areas[request.area]
  areas.with_item_at(request.area, Area { ..area, end: area.end + request.count })
}

pub spec fn is_valid(request: Request, area_count: Int) -> Bool {
  request.area < area_count and names_each_once(request.reserves, area_count)
}

// Memory.set_reserves spells this out again, since its `require` lines have to run.
pub spec fn names_each_once(reserves: [Reserve], area_count: Int) -> Bool {
  (every named in reserves { named.area < area_count }) and every j in 0..reserves.size {
    every i in 0..j { reserves[i].area != reserves[j].area }
  }
}

// The named areas have their new reserves, and the others have the ones that they had.
pub spec fn records_reserves(before: [Area], after: [Area], reserves: [Reserve]) -> Bool {
  (every named in reserves { after[named.area].reserve == named.size }) and every i, area in after {
    area.reserve == before[i].reserve or any named in reserves { named.area == i }
  }
}

// How much these reserves would raise the total that the areas occupy.
pub spec fn exact_rise(areas: [Area], reserves: [Reserve]) -> Int {
  reserves.sum(named => max(areas[named.area].size(), named.size) - areas[named.area].occupied())
}

// The same for a whole request. This restates layout's `spare_wanted`.
pub spec fn exact_wanted(areas: [Area], request: Request) -> Int {
  area = areas[request.area]
  max(area.size() + request.count, area.reserve)
    - area.occupied()
    + exact_rise(areas, request.reserves)
}

// How the spare bytes are shared.

// How much larger an area is than it was at the repack that `before` remembers, leaving out what
// the lower of its two reserves covers. This restates layout's `growth`.
pub spec fn grown_since(before: Area, after: Area) -> Int {
  size = after.end - after.start
  max(min(size - before.baseline, size - min(before.reserve, after.reserve)), 0)
}

pub spec fn growths(before: [Area], after: [Area]) -> [Int] {
  range_list(0, min(before.size, after.size)).map(i => grown_since(before[i], after[i]))
}

// This restates layout's `growth_share`.
pub spec fn exact_share(bytes: Int, grown: Int, total_growth: Int) -> Int {
  if total_growth <= 0 { 0 } else { bytes * grown / total_growth }
}

// Each gap has its share by growth of nine tenths of all the gaps, rounded down. What they have
// beyond that is equal, except that the first ones may have a byte more. Only one split fits this.
pub spec fn is_garwicks_split(gaps: [Int], growths: [Int]) -> Bool {
  for_growth = gaps.sum() * 9 / 10
  gaps.size == growths.size and every j in 0..gaps.size {
    every i in 0..j {
      0
        <= (gaps[i] - exact_share(for_growth, growths[i], growths.sum()))
          - (gaps[j] - exact_share(for_growth, growths[j], growths.sum()))
        <= 1
    }
  }
}

// The gaps are just those that Garwick's method gives for the growth since the last repack.
pub spec fn follows_growth(before: [Area], after: [Area]) -> Bool {
  after.size == before.size and is_garwicks_split(gaps(after), growths(before, after))
}

// An area that grew at least as much as another has a gap that's at most a byte smaller, and growth
// is measured afresh from here. This is the rule that users rely on, so it's stated apart from
// is_garwicks_split, which says how the bytes are shared.
pub spec fn is_fair(before: [Area], after: [Area]) -> Bool {
  after.size == before.size
    and (every area in after { area.baseline == area.size() })
    and every i, a in after {
      every j, b in after {
        if grown_since(before[i], a) >= grown_since(before[j], b) { gap_of(a) + 1 >= gap_of(b) }
      }
    }
}

// What a shift does.

// The total size of the areas that no longer start where they did.
pub spec fn displaced(before: [Area], after: [Area]) -> Int {
  range_list(0, min(before.size, after.size))
    .sum(i => if before[i].start == after[i].start { 0 } else { before[i].size() })
}

// The areas' bytes are in order and inside the region, and don't overlap.
pub spec fn are_apart(areas: [Area], capacity: Int) -> Bool {
  (every area in areas { area.end <= capacity }) and every j in 0..areas.size {
    every i in 0..j { areas[i].end <= areas[j].start }
  }
}

pub spec fn differ_only_in_place(before: [Area], after: [Area]) -> Bool {
  after.size == before.size and every i, area in after {
    area.size() == before[i].size()
      and area.limit == before[i].limit
      and area.baseline == before[i].baseline
      and area.reserve == before[i].reserve
  }
}

pub spec fn have_same_bytes(old_region: [u8], before: [Area], region: [u8], after: [Area]) -> Bool {
  every i, area in after {
    region[area.start..area.end] == old_region[before[i].start..before[i].end]
  }
}
