# stacks

Keeps a dozen growing areas of bytes, or any other number, in one region of fixed size. Each area is always in one piece, and any of them can use any spare byte.

The areas lie end to end with gaps between them. When one hits its neighbor, the memory is repacked in place by Garwick's method: nine tenths of the spare bytes go to the areas in proportion to their growth since the last repack, and the rest is shared evenly.

## Using it
Add this folder to your project with `stet add DIR local/stacks`, and then:

```stet
import local/stacks { Memory }

const history = 0
const program = 1

fn main() {
  var memory = Memory(24)  // 24 bytes, in 12 areas.
  memory.extend(program, "Disp X")
  memory.extend(history, "6*7=42")
  memory.grow_by(history, 13, ' ') catch full { Console.print("{full}") }

  Console.print(memory.bytes(program).utf8_lossy())
  Console.print("{memory.repack_count} repacks moved {memory.bytes_moved} bytes")
}
```
```text
out of memory: wanted 13 bytes, with 12 spare
Disp X
2 repacks moved 6 bytes
```

| Call | What it does |
|-|-|
| `Memory(capacity, area_count = 12)` | Makes the memory. Areas are numbered from 0. |
| `bytes(area)` | Returns the area's contents, to read or edit in place. |
| `push(area, byte)`, `extend(area, bytes)`, `grow_by(area, count, byte)` | Add to the end of an area. |
| `extend_from(area, source, from, to)` | Adds bytes that are already in the memory. Passing them to `extend` would make your program copy them first. |
| `insert(area, at, bytes)`, `remove_range(area, from, to)` | Edit the middle of an area. |
| `pop(area)`, `pop_into(area, edit out)`, `truncate(area, size)` | Remove from the end of an area. |
| `size(area)`, `gap(area)`, `start(area)`, `spare()`, `capacity()`, `area_count()` | Describe the layout. |
| `repack_count`, `bytes_moved` | Total the repacks so far. Subtract two readings to see what one call moved. |

A call that adds bytes fails with `Full` if they don't fit. An area or a position that doesn't exist is the caller's mistake, and panics.

demo/main.stet draws a calculator's memory as it fills. Build it with `stet build demo/main.stet -o tmp/demo`, and run tmp/demo.

## Speed
A push and its pop take about 3 ns together, much as a separate List for each area would (bench/main.stet). Repacks come faster as the memory nears full: filling 32 KiB a byte at a time took 1 repack to reach 90%, and 35 to reach the last byte, which moved 18 times the memory's size in all.

## What's proved
These hold for any capacity and any number of areas, in every call that returns or fails.
- Growth is refused exactly when the whole memory has too few spare bytes, and a refusal changes nothing.
- Each call changes its area's contents just as the table says, and leaves every other area's as they were, whether or not it repacks. Areas never overlap.
- A call repacks at most once, and a repack moves each area at most once.
- After a repack, an area that grew at least as much as another has a gap that's at most one byte smaller.
- `bytes_moved` rises by exactly the bytes held by the areas that a repack put somewhere else.
- None of the calls that add or remove bytes allocates, even when it repacks.

## What's only tested or checked
The tests run the package beside a plain list for each area. Only they check that the split is nine tenths and one tenth, that the first gaps are equal, and edits made through `bytes`.

It isn't proved that a valid call never panics or always ends. Some checks on indexes and overflow stay in the built code, where only a bug here or a total of 2^63 moved bytes could fail one.
