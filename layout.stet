// Decides where the areas should lie. Nothing here touches their bytes.

// An area's bytes are start..end of the region, and its gap is end..limit. The next area starts at
// limit.
pub data Area {
  start: Size,
  end: Size,
  limit: Size,
  baseline: Size,  // Its size after the last repack, from which its growth is measured.
}

pub fn Area.size(self) -> Size { @end - @start }

// Lays out empty areas over a region, with equal gaps.
pub fn spread_evenly(capacity: Size, count: Size) -> List<Area> {
  require count >= 1

  var areas = List<Area>(), start = 0
  areas.reserve(count)
  for index in 0..count {
    limit = start + even_share(capacity, count, index)
    areas.push(Area { start, end: start, limit, baseline: 0 })
    start = limit
  }

  areas
}

// The bytes that no area is using.
pub fn spare(areas: [Area]) -> Size { areas.sum(area => area.limit - area.end) }

// Garwick's method. Plans a layout in which the area `growing` has room for `wanted` more bytes.
// Nine tenths of what's then spare is shared in proportion to growth, and the rest evenly.
//
// This sets each area's limit, which is where the next one should start, and leaves every start and
// end for shift.stet to change as it moves the bytes. So the plan needs no table of its own.
pub fn plan(edit areas: [Area], growing: Size, wanted: Size) {
  require growing < areas.size, wanted <= spare(areas)

  left_over = spare(areas) - wanted
  for_growth = left_over * 9 / 10

  var total_growth = 0
  for index, area in areas {
    total_growth += growth(area, if index == growing { wanted } else { 0 })
  }

  // Until the last loop, limit holds the area's room and not a position. What the shares lose by
  // rounding down is left to be shared evenly.
  var for_all = left_over
  for index, edit area in areas {
    extra = if index == growing { wanted } else { 0 }
    share = growth_share(for_growth, growth(area, extra), total_growth)
    for_all -= share
    area.baseline = area.size() + extra
    area.limit = area.baseline + share
  }

  var position = 0
  for index in 0..areas.size {
    position += areas[index].limit + even_share(for_all, areas.size, index)
    areas[index].limit = position
  }
}

// How much an area will have grown since the last repack, once it has `extra` more bytes.
fn growth(area: Area, extra: Size) -> Size { max(area.size() + extra - area.baseline, 0) }

fn growth_share(bytes: Size, grown: Size, total_growth: Size) -> Size {
  require grown <= total_growth

  if grown == 0 { 0 } else { bytes.mul_div(grown, total_growth, :floor) else never }
}

// If the bytes don't divide evenly, the first areas get one more each.
fn even_share(bytes: Size, count: Size, index: Size) -> Size {
  require index < count

  bytes / count + Int(index < bytes % count)
}
