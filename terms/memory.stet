// The terms that Memory's claims use. They're never compiled, and a program that adds the package
// can use the `pub` ones in its own claims.
//
// `occupied`, `has_reserves` and `rise_for` say through the public calls what Area.occupied,
// records_reserves and exact_rise say of the private table. That's on purpose: a user can read and
// use these, and proving them checks the table's versions and the calls against each other.

part of stacks

// Only the given area's contents may differ from what they were.
pub spec fn Memory.keeps_other_areas(self, before: Memory, area: Int) -> Bool {
  @capacity() == before.capacity()
    and @area_count() == before.area_count()
    and every other in 0..@area_count() { other == area or @bytes(other) == before.bytes(other) }
}

pub spec fn Memory.has_same_contents(self, before: Memory) -> Bool {
  @capacity() == before.capacity()
    and @area_count() == before.area_count()
    and every area in 0..@area_count() { @bytes(area) == before.bytes(area) }
}

pub spec fn Memory.has_same_reserves(self, before: Memory) -> Bool {
  @area_count() == before.area_count()
    and every area in 0..@area_count() { @reserve(area) == before.reserve(area) }
}

// The bytes that no other area can have.
pub spec fn Memory.occupied(self, area: Size) -> Int { max(@size(area), @reserve(area)) }

// The named areas have their new reserves, and the others have the ones that they had.
pub spec fn Memory.has_reserves(self, before: Memory, reserves: [Reserve]) -> Bool {
  (every named in reserves { @reserve(named.area) == named.size })
    and every area in 0..@area_count() {
      @reserve(area) == before.reserve(area) or any named in reserves { named.area == area }
    }
}

// How much these reserves would raise the total that the areas occupy.
pub spec fn Memory.rise_for(self, reserves: [Reserve]) -> Int {
  reserves.sum(named => max(@size(named.area), named.size) - @occupied(named.area))
}

// The refusal of `count` more bytes for an area wants just those that its reserve doesn't cover.
pub spec fn Full.describes(self, memory: Memory, area: Size, count: Int) -> Bool {
  @wanted == memory.size(area) + count - memory.occupied(area) and @spare == memory.spare()
}

// No area has moved, and growth is still measured from the same sizes.
pub spec fn Memory.has_same_layout(self, before: Memory) -> Bool {
  @repack_count == before.repack_count
    and @bytes_moved == before.bytes_moved
    and @areas.size == before.areas.size
    and every i, area in @areas {
      area.start == before.areas[i].start and area.baseline == before.areas[i].baseline
    }
}

// What each area occupies has risen by no more than the gap that it had.
spec fn Memory.fits_layout_of(self, before: Memory) -> Bool {
  @area_count() == before.area_count() and every area in 0..@area_count() {
    @occupied(area) <= before.occupied(area) + before.gap(area)
  }
}

// There has been one fair repack, which reported the sizes of just the areas that are now
// elsewhere.
pub spec fn Memory.is_repack_of(self, before: Memory) -> Bool {
  @repack_count == before.repack_count + 1
    and @bytes_moved == before.bytes_moved + terms.displaced(before.areas, @areas)
    and terms.is_fair(before.areas, @areas)
    and terms.follows_growth(before.areas, @areas)
}

// How much larger an area is than it was at the last repack that `before` had. This ignores
// reserves and doesn't use grown_since, so a claim that uses it is a check on that definition.
pub spec fn Memory.gain_since(self, before: Memory, area: Size) -> Int {
  max(@size(area) - before.areas[area].baseline, 0)
}

// This lets a lemma in proved.stet speak of the table, while no code outside can read it.
internal spec fn Memory.area_table(self) -> [Area] { @areas }
