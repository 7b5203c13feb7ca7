// Helpers for the worked examples in this folder.
import stacks { Full, Memory }
import tasks

pub fn starts(memory: Memory) -> List<Int> {
  List.filled_by(memory.area_count(), area => memory.start(area))
}

pub fn gaps(memory: Memory) -> List<Int> {
  List.filled_by(memory.area_count(), area => memory.gap(area))
}

// Whether a call panics in a memory of 100 bytes in 4 areas, where area 1 holds "abc". A refusal
// isn't a panic.
pub fn panics(call: fn(edit Memory) fails Full) -> Bool {
  tasks.isolated(() => {
    var memory = Memory(100, 4)
    memory.extend(1, "abc") catch _ {}
    call(edit memory) catch _ {}
  }) catch stop {
    return stop.reason is :panic
  }

  false
}
