// Keeps several growing areas of bytes, each in one piece, in a single region of fixed size.
//
// The areas lie end to end with gaps between them. When one runs into its neighbor, the memory is
// repacked by Garwick's method, which gives the largest gaps to the areas that have lately grown
// the most. So any area can use any spare byte. An area can also have a reserve, which is a size
// that it can always grow to.

pub module

part terms/memory

import hint
import ./layout { Area, Request }
import ./shift
import ./terms/areas as terms

// Areas are numbered from 0. A call panics if it names an area that doesn't exist. proved.stet
// shows that valid calls don't, and test/methods.sh checks that a new method is there too.
pub type Memory {
  region: List<u8>,
  areas: List<Area>,
  pub readonly repack_count: Int,  // How many times the memory has been repacked.
  pub readonly bytes_moved: Int,   // How many bytes all those repacks have moved.
}
  // No area overlaps another, and every byte is in an area, an unused reserve or a gap.
  claim terms.is_tiling(@areas, @region.size)
  claim every pub method except [bytes] {
    if @repack_count == old @repack_count {
      @has_same_layout(old self)
    } else {
      @is_repack_of(old self)
    }
  }

  // The memory is repacked exactly when an area outgrows its gap.
  claim every pub method except [bytes] {
    (@repack_count == old @repack_count) == @fits_layout_of(old self)
  }

  // A reserve stays until it's set again.
  claim every pub method except [bytes, set_reserve, set_reserves] { @has_same_reserves(old self) }

  // No call moves an area twice, whether through shift or by another route.
  claim every pub method except [bytes] {
    before shift.move(_, _, moving, _) { shift.move(index: moving) never called }
  }

// Names an area and its new reserve, as in `Reserve { area: 3, size: 20 }`.
pub type Reserve = layout.Reserve

// A call wanted more spare bytes than the whole memory has. Nothing was changed. Several reserves
// together can want more than a Size holds. The calls that add bytes each have a short claim that
// bounds `wanted`, so that an importer can still use it as a Size.
pub data Full { wanted: Int, spare: Size } where wanted >= 0

Full is Shown {
  fn text(self) -> Text {
    "out of memory: wanted {@wanted.with_noun("byte", "bytes")}, with {@spare.with_commas()} spare"
  }
}

// Makes a memory of `capacity` bytes, whose areas are empty and have equal gaps. All of those bytes
// are for the areas' contents. This is the only call that allocates.
pub fn Memory.new(capacity: Size, area_count: Size = 12) -> Memory {
  require area_count >= 1
  claim result.capacity() == capacity and result.area_count() == area_count
  claim every area in 0..area_count { result.size(area) == 0 and result.areas[area].baseline == 0 }
  claim every area in 0..area_count { result.reserve(area) == 0 }
  claim every area in 0..area_count {
    result.gap(area) == capacity / area_count + Int(area < capacity % area_count)
  }

  claim result.repack_count == 0 and result.bytes_moved == 0
  claim never panics
  claim terminates

  Memory {
    region: List.filled(capacity, u8(0)),
    areas: layout.spread_evenly(capacity, area_count),
    repack_count: 0,
    bytes_moved: 0,
  }
}

pub fn Memory.capacity(self) -> Size { @region.size }

pub fn Memory.area_count(self) -> Size { @areas.size }

// The bytes that no area is using or has reserved. Any area can grow by this much.
pub fn Memory.spare(self) -> Size {
  claim result == @capacity() - @areas.sum(area => max(area.end - area.start, area.reserve))

  proof layout.sizes_fit(@areas, @region.size, @areas.size)
  occupied = layout.total_occupied(@areas)
  Int(u64(@capacity()) - occupied)
}

// How many more bytes an area could take now: its unused reserve, and the spare bytes.
pub fn Memory.available(self, area: Size) -> Size {
  require area < @area_count()
  claim result == max(@reserve(area) - @size(area), 0) + @spare()

  @areas[area].unused_reserve() + @spare()
}

// An area's contents, in place. They can be edited if the memory can.
pub fn Memory.bytes(self, area: Size) -> edit [u8] {
  require area < @area_count()

  @region[@areas[area].start..@areas[area].end]
}

pub fn Memory.size(self, area: Size) -> Size {
  require area < @area_count()

  @areas[area].size()
}

// The size that an area can always grow to.
pub fn Memory.reserve(self, area: Size) -> Size {
  require area < @area_count()

  @areas[area].reserve
}

// How much an area can grow, beyond any unused reserve, before the memory has to be repacked.
pub fn Memory.gap(self, area: Size) -> Size {
  require area < @area_count()

  @areas[area].room() - @areas[area].occupied()
}

// Where an area begins in the region. A repack may change this.
pub fn Memory.start(self, area: Size) -> Size {
  require area < @area_count()

  @areas[area].start
}

// Adds a byte to the end of an area.
pub inline fn Memory.push(edit self, area: Size, byte: u8) fails Full {
  require area < @area_count()
  claim fails == (1 > old @available(area))
  claim if fails full { full.describes(old self, area, 1) }
  claim if fails full { full.wanted <= 1 }
  claim if fails { identical(self, old self) } else { @bytes(area) == old @bytes(area) + [byte] }
  claim @keeps_other_areas(old self, area)
  claim never allocates

  at = @lengthen(area, 1)
  @region[at] = byte
}

// Adds bytes to the end of an area, or none of them if they don't all fit.
pub inline fn Memory.extend(edit self, area: Size, bytes: [u8]) fails Full {
  require area < @area_count()
  claim fails == (bytes.size > old @available(area))
  claim if fails full { full.describes(old self, area, bytes.size) }
  claim if fails full { full.wanted <= bytes.size }
  claim if fails { identical(self, old self) } else { @bytes(area) == old @bytes(area) + bytes }
  claim @keeps_other_areas(old self, area)
  claim never allocates

  at = @lengthen(area, bytes.size)
  @region[at..at + bytes.size].copy_from(bytes)
}

// Adds bytes from..to of the area `source` to the end of an area, which may be the same one.
// The compiler refuses to pass the memory's own bytes to extend, since a repack may move them.
pub fn Memory.extend_from(edit self, area: Size, source: Size, from: Size, to: Size) fails Full {
  require area < @area_count(), source < @area_count(), from <= to <= @size(source)
  claim fails == (to - from > old @available(area))
  claim if fails full { full.describes(old self, area, to - from) }
  claim if fails full { full.wanted <= to - from }
  claim if fails {
    identical(self, old self)
  } else {
    @bytes(area) == old @bytes(area) + (old @bytes(source))[from..to]
  }

  claim @keeps_other_areas(old self, area)
  claim never allocates

  at = @lengthen(area, to - from)
  @region.copy_items(@areas[source].start + from, at, to - from)
}

// Adds `count` copies of a byte to the end of an area.
pub fn Memory.grow_by(edit self, area: Size, count: Size, byte: u8) fails Full {
  require area < @area_count()
  claim fails == (count > old @available(area))
  claim if fails full { full.describes(old self, area, count) }
  claim if fails full { full.wanted <= count }
  claim if fails {
    identical(self, old self)
  } else {
    @bytes(area) == old @bytes(area) + range_list(0, count).map(_ => byte)
  }

  claim @keeps_other_areas(old self, area)
  claim never allocates

  at = @lengthen(area, count)
  @region[at..at + count].fill(byte)
}

// Inserts bytes before position `at` of an area.
pub fn Memory.insert(edit self, area: Size, at: Size, bytes: [u8]) fails Full {
  require area < @area_count(), at <= @size(area)
  claim fails == (bytes.size > old @available(area))
  claim if fails full { full.describes(old self, area, bytes.size) }
  claim if fails full { full.wanted <= bytes.size }
  claim if fails {
    identical(self, old self)
  } else {
    @bytes(area) == (old @bytes(area))[..at] + bytes + (old @bytes(area))[at..]
  }

  claim @keeps_other_areas(old self, area)
  claim never allocates

  old_end = @lengthen(area, bytes.size)
  place = @areas[area].start + at
  @region.copy_items(place, place + bytes.size, old_end - place)
  @region[place..place + bytes.size].copy_from(bytes)
}

// Replaces bytes from..to of an area with `bytes`, which may be more, fewer or as many. Only the
// net growth needs room, and if that doesn't fit, the old bytes stay.
pub fn Memory.replace_range(edit self, area: Size, from: Size, to: Size, bytes: [u8]) fails Full {
  require area < @area_count(), from <= to <= @size(area)
  claim fails == (bytes.size - (to - from) > old @available(area))
  claim if fails full { full.describes(old self, area, bytes.size - (to - from)) }
  claim if fails full { full.wanted <= bytes.size }
  claim if fails {
    identical(self, old self)
  } else {
    @bytes(area) == (old @bytes(area))[..from] + bytes + (old @bytes(area))[to..]
  }

  claim @keeps_other_areas(old self, area)
  claim never allocates

  (change, rest) = (bytes.size - (to - from), @size(area) - to)
  if change > 0 { _ = @lengthen(area, change) } else { @areas[area].end += change }

  start = @areas[area].start
  if change != 0 { @region.copy_items(start + to, start + to + change, rest) }
  @region[start + from..start + from + bytes.size].copy_from(bytes)
}

// Removes an area's last byte and returns it, or returns none if the area is empty.
pub fn Memory.pop(edit self, area: Size) -> u8? {
  require area < @area_count()
  claim result == (old @bytes(area)).last()
  claim @bytes(area) == (old @bytes(area))[..max(old @size(area) - 1, 0)]
  claim @keeps_other_areas(old self, area)
  claim never allocates

  edit bounds = @areas[area]
  if bounds.end == bounds.start { return none }
  bounds.end -= 1
  @region[bounds.end]
}

// Fills `out` with an area's last bytes, in the order that they lie, and removes them. If the area
// has too few, it changes nothing and returns false.
pub inline fn Memory.pop_into(edit self, area: Size, edit out: [u8]) -> Bool {
  require area < @area_count()
  claim result == (out.size <= old @size(area))
  claim if result {
    @bytes(area) + out == old @bytes(area)
  } else {
    identical(self, old self) and out == old out
  }

  claim @keeps_other_areas(old self, area)
  claim never allocates

  edit bounds = @areas[area]
  if out.size > bounds.size() { return false }
  bounds.end -= out.size
  out.copy_from(@region[bounds.end..bounds.end + out.size])
  true
}

// Removes bytes from..to of an area, and closes up the rest.
pub fn Memory.remove_range(edit self, area: Size, from: Size, to: Size) {
  require area < @area_count(), from <= to <= @size(area)
  claim @bytes(area) == (old @bytes(area))[..from] + (old @bytes(area))[to..]
  claim @keeps_other_areas(old self, area)
  claim never allocates

  edit bounds = @areas[area]
  @region.copy_items(bounds.start + to, bounds.start + from, bounds.size() - to)
  bounds.end -= to - from
}

// Keeps at most the first `size` bytes of an area.
pub fn Memory.truncate(edit self, area: Size, size: Size) {
  require area < @area_count()
  claim @bytes(area) == (old @bytes(area))[..min(size, old @size(area))]
  claim @keeps_other_areas(old self, area)
  claim never allocates

  edit bounds = @areas[area]
  if size < bounds.size() { bounds.end = bounds.start + size }
}

// Sets the size that an area can always grow to. It may be below the area's present size.
pub fn Memory.set_reserve(edit self, area: Size, reserve: Size) fails Full {
  require area < @area_count()
  spec rise = max(old @size(area), reserve) - old @occupied(area)
  claim fails == (rise > old @spare())
  claim if fails full { full.wanted == rise and full.spare == old @spare() }
  claim if fails { identical(self, old self) } else { @reserve(area) == reserve }
  claim every other in 0..@area_count() { other == area or @reserve(other) == old @reserve(other) }
  claim @has_same_contents(old self)
  claim never allocates

  if reserve > @areas[area].room() {
    @make_room_for_reserve(area, reserve)
  } else {
    @areas[area].reserve = reserve
    proof layout.sizes_fit(@areas, @region.size, @areas.size)
  }
}

// Sets several areas' reserves, in any order, or none of them if they don't all fit. What one area
// gives up can pay for another. No area may be named twice.
pub fn Memory.set_reserves(edit self, reserves: [Reserve]) fails Full {
  require every i in 0..reserves.size { reserves[i].area < @area_count() }
  require every j in 0..reserves.size {
    every i in 0..j { reserves[i].area != reserves[j].area }
  }

  spec rise = (old self).rise_for(reserves)
  claim fails == (rise > old @spare())
  claim if fails full {
    full.wanted == min(rise, Int.max_value()) and full.spare == old @spare()
  }

  claim if fails { identical(self, old self) } else { @has_reserves(old self, reserves) }
  claim @has_same_contents(old self)
  claim never allocates

  prove rise == terms.exact_rise(@areas, reserves)

  // Reserves that stop short of the next area can only take gaps, which are spare.
  if reserves.any(named => named.size > @areas[named.area].room()) {
    @make_room_for_reserves(reserves)
  } else {
    layout.set_reserves(edit @areas, reserves)
    proof layout.sizes_fit(@areas, @region.size, @areas.size)
  }
}

// Makes an area longer, and returns where its new bytes begin in the region. They hold whatever was
// left there, perhaps by another area, so the caller has to overwrite them all.
inline fn Memory.lengthen(edit self, area: Size, count: Size) -> Size fails Full {
  require area < @area_count()
  claim fails == (count > old @available(area))
  claim if fails full { full.describes(old self, area, count) }
  claim if fails full { full.wanted <= count }
  claim if fails { identical(self, old self) }
  claim if succeeds {
    @size(area) == old @size(area) + count
      and result == @start(area) + old @size(area)
      and @bytes(area)[..old @size(area)] == old @bytes(area)
  }

  claim @keeps_other_areas(old self, area) and @has_same_reserves(old self)

  claim if succeeds and old @size(area) + count > old @occupied(area) + old @gap(area) {
    @is_repack_of(old self)
  } else {
    @has_same_layout(old self)
  }

  proof layout.gap_is_spare(@areas, @region.size, area, @areas.size)
  if count > @areas[area].limit - @areas[area].end { @make_room_for_bytes(area, count) }
  at = @areas[area].end
  @areas[area].end = at + count
  at
}

// These three are make_room compiled for each shape of request, so that a refusal does none of the
// work for other shapes. They're kept out of line, where they can't slow the calls that fit.
fn Memory.make_room_for_bytes(edit self, area: Size, count: Size) fails Full {
  require area < @area_count()
  claim if fails full { full.wanted <= count }
  claim if fails { identical(self, old self) }

  hint.no_inline()
  @make_room(Request { area, count })
}

fn Memory.make_room_for_reserve(edit self, area: Size, size: Size) fails Full {
  require area < @area_count()

  hint.no_inline()
  @make_room(Request { reserves: [Reserve { area, size }] })
}

fn Memory.make_room_for_reserves(edit self, reserves: [Reserve]) fails Full {
  proved require terms.names_each_once(reserves, @area_count())

  hint.no_inline()
  @make_room(Request { reserves })
}

// Refuses a request that wants more than the spare bytes, and otherwise repacks for it.
inline fn Memory.make_room(edit self, request: Request) fails Full {
  proved require terms.is_valid(request, @area_count())
  spec rise = terms.exact_wanted(old @areas, request)
  claim fails == (rise > old @spare())
  claim if fails full {
    full.wanted == min(rise, Int.max_value()) and full.spare == old @spare()
  }

  claim if fails full { request.reserves.size > 0 or full.wanted <= request.count }
  claim if fails { identical(self, old self) }
  claim @has_same_contents(old self)

  (spare, wanted) = (@spare(), layout.spare_wanted(@areas, request))

  // It takes 128 huge reserves to want more than an Int can say, and then it says its most.
  if wanted > Int.max_value() { fail Full { wanted: Int.max_value(), spare } }
  if wanted > spare { fail Full { wanted: Int(wanted), spare } }

  proof layout.fall_is_bounded(@areas, request.reserves)
  @repack(request, spare - Int(wanted))
}

// Shares out the gaps again, so that a request fits and leaves `spare` bytes. It sets the request's
// reserves, but leaves any new bytes for the caller to add, so they aren't moved.
fn Memory.repack(edit self, request: Request, spare: Size) {
  proved require terms.is_valid(request, @area_count())
  proved require spare == @spare() - terms.exact_wanted(@areas, request)
  claim @has_same_contents(old self)
  claim @areas[request.area].end + request.count <= @areas[request.area].limit
    and @has_reserves(old self, request.reserves)
    and @repack_count == old @repack_count + 1
    and @bytes_moved == old @bytes_moved + terms.displaced(old @areas, @areas)
    and terms.is_fair(old @areas, terms.lengthened(@areas, request))
    and terms.follows_growth(old @areas, terms.lengthened(@areas, request))

  // If this were inlined, a refusal would pay to save the registers that it uses.
  hint.no_inline()
  layout.plan(edit @areas, request, spare)
  spec planned = terms.lengthened(@areas, request)
  @bytes_moved += shift.shift(edit @region, edit @areas)
  @repack_count += 1

  // The shift left the gaps as they were planned.
  spec met = terms.lengthened(@areas, request)
  prove terms.gaps(met) == terms.planned_gaps(planned)
  prove terms.growths(old @areas, met) == terms.growths(old @areas, planned)
  proof layout.split_is_fair(terms.gaps(met), terms.growths(old @areas, met))
}
