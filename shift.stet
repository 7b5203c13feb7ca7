// Moves the areas' bytes to their planned places, inside the region itself.
import ./layout { Area }

// Moves each area so that it starts at the limit of the one before it, and returns how many bytes
// that moved. The first area always starts at 0.
//
// The order keeps a move from landing on bytes that are still needed. An area that moves down can
// only land on one below it that also moves down, so those go first to last. In the same way, those
// that move up go last to first.
pub fn shift(edit region: [u8], edit areas: [Area]) -> Size {
  var moved = 0
  for index in 1..areas.size {
    target = areas[index - 1].limit
    if target < areas[index].start { moved += move(edit region, edit areas, index, target) }
  }

  for index in reverse 1..areas.size {
    target = areas[index - 1].limit
    if target > areas[index].start { moved += move(edit region, edit areas, index, target) }
  }

  moved
}

// Returns the number of bytes that it copied.
fn move(edit region: [u8], edit areas: [Area], index: Size, target: Size) -> Size {
  size = areas[index].size()
  region.copy_items(areas[index].start, target, size)
  areas[index] = Area { ..areas[index], start: target, end: target + size }
  size
}
