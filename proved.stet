// Rules that can't be claimed on one of Memory's own methods, stated on functions that call them as
// a user would. This isn't a pub module, so users can't import it.
import ./stacks { Memory }

// `bytes` lends a place, so it can't have claims of its own. Whatever a caller does there, the area
// ends up holding some bytes of the same size, which `edited` stands for.
pub fn overwrite_area(edit memory: Memory, area: Size, edited: [u8]) {
  require area < memory.area_count(), edited.size == memory.size(area)
  claim memory.bytes(area) == edited
  claim memory.keeps_other_areas(old memory, area) and memory.has_same_layout(old memory)
  claim never allocates

  memory.bytes(area).copy_from(edited)
}

pub fn overwrite_byte(edit memory: Memory, area: Size, at: Size, byte: u8) {
  require area < memory.area_count(), at < memory.size(area)
  claim memory.bytes(area) == (old memory.bytes(area)).with_item_at(at, byte)
  claim memory.keeps_other_areas(old memory, area) and memory.has_same_layout(old memory)
  claim never allocates

  memory.bytes(area)[at] = byte
}

// An edit is still there after another area has grown, even if that moved the edited one.
pub fn overwrite_then_grow(edit memory: Memory, area: Size, edited: [u8], other: Size, more: [u8]) {
  require area < memory.area_count(), edited.size == memory.size(area)
  require other < memory.area_count(), other != area
  claim fails == (more.size > old memory.spare())
  claim memory.bytes(area) == edited

  memory.bytes(area).copy_from(edited)
  memory.extend(other, more)
}
