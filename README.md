# stacks

Keeps a dozen growing areas of bytes, or any other number, in one region of fixed size. Each area is always in one piece, and any of them can use any spare byte.

The areas lie end to end with gaps between them. When one hits its neighbor, the memory is repacked in place by Garwick's method: nine tenths of the spare bytes go to the areas in proportion to their growth since the last repack, and the rest is shared evenly.

## Using it
Add this folder to your project with `stet add DIR local/stacks`, and then:

```stet
import local/stacks { Memory }

const history = 0
const program = 1

fn main() {
  var memory = Memory(24)  // 24 bytes, in 12 areas.
  memory.extend(program, "Disp X")
  memory.extend(history, "6*7=42")
  memory.grow_by(history, 13, ' ') catch full { Console.print("{full}") }

  Console.print(memory.bytes(program).utf8_lossy())
  Console.print("{memory.repack_count} repacks moved {memory.bytes_moved} bytes")
}
```
```text
out of memory: wanted 13 bytes, with 12 spare
Disp X
2 repacks moved 6 bytes
```

| Call | What it does |
|-|-|
| `Memory(capacity, area_count = 12)` | Makes the memory. Areas are numbered from 0. |
| `bytes(area)` | Returns the area's contents, to read or edit in place. |
| `push(area, byte)`, `extend(area, bytes)`, `grow_by(area, count, byte)` | Add to the end of an area. |
| `extend_from(area, source, from, to)` | Adds bytes that are already in the memory. Passing them to `extend` would make your program copy them first. |
| `insert(area, at, bytes)`, `remove_range(area, from, to)` | Edit the middle of an area. |
| `pop(area)`, `pop_into(area, edit out)`, `truncate(area, size)` | Remove from the end of an area. |
| `size(area)`, `gap(area)`, `start(area)`, `spare()`, `capacity()`, `area_count()` | Describe the layout. |
| `repack_count`, `bytes_moved` | Total the repacks so far. Subtract two readings to see what one call moved. |

A call that adds bytes fails with `Full` if they don't fit. An area or a position that doesn't exist is the caller's mistake, and panics.

demo/main.stet draws a calculator's memory as it fills. Build it with `stet build demo/main.stet -o tmp/demo`, and run tmp/demo.

## Speed
A push and its pop take about 3 ns together, much as a separate List for each area would (bench/main.stet). Repacks come faster as the memory nears full: filling 32 KiB a byte at a time took 1 repack to reach 90%, and 35 to reach the last byte, which moved 18 times the memory's size in all. With 1,000 areas in place of 12, the same fill took 3,558 repacks.

An area that hasn't grown since the last repack keeps a gap of only about 1/120 of the spare bytes, if there are 12 areas. So two areas that take turns to hold something larger than that can cause a repack at every turn, even with half the memory spare. Keep such short-lived values in one area.

## What's proved
These hold for any capacity and any number of areas from 1 up. They're claimed in stacks.stet and proved.stet.
- A request that fits is met. Growth is refused exactly when the whole memory has too few spare bytes. A refusal changes nothing, and its `Full` has the number of bytes that were wanted and the number that are spare.
- No call in the table panics or runs forever, if its areas and positions exist.
- Each call changes its area's contents just as the table says, and leaves every other area's as they were, whether or not it repacks. Areas never overlap.
- Writing to an area through `bytes` changes just the bytes that were written, and they survive later repacks like any others.
- `start`, `size` and `gap` account for the whole region, with each area beginning where the last one's gap ends. The first gaps are equal, apart from odd bytes, which go to the first areas.
- A call repacks exactly when its area outgrows its gap and the request fits, and then only once.
- A call that repacks asks for each area to be moved at most once, and `bytes_moved` rises by exactly the bytes held by the areas that it put somewhere else.
- A repack shares nine tenths of the spare bytes in proportion to growth, rounding down, and the rest evenly. So an area that grew at least as much as another has a gap that's at most one byte smaller.
- Once the memory is made, no call in the table allocates, even when it repacks.

### Where the proofs stop
- The proof that a call doesn't panic supposes that the totals have room: `repack_count` is below 2^63 - 1, and `bytes_moved` is at least the capacity below that. A total that overflows panics.
- Making a memory that's too large for the machine stops the program as out of memory. It doesn't fail with `Full`.
- The proofs count calls of the function that moves an area, and can't see the copies themselves. That it copies the area only once, and that nothing else copies more than it should, is only tested.
- Edits through `bytes` are proved for writing one byte and for overwriting the whole area.

## What's only tested or checked
That an area or a position exists is checked on every call. Some checks on indexes and overflow also stay in the built code, and Stet lists them as unproved guards when you add the package. Apart from those on the two totals, the proofs show that a valid call can't fail them. A program that adds the package can say `must only panic explicitly`, which test/importer.sh tries with the example above, but not `must not panic`.

test/copies.sh measures the work of each call that adds or removes bytes, including repacks that move areas up, down and both ways, and checks that it matches `bytes_moved` plus the bytes that the call adds, pops or slides. It uses areas of 3 MiB and of 6 KiB. It can't see a copy of less than 2 KiB, so nothing would catch an extra one that's only made for areas that small.

The wording of `Full`'s message, other ways to edit through `bytes` (such as `reverse` and `fill`) and the demo are only tested. The tests also run every call beside a plain list for each area, and take one memory through 100,000 repacks.
