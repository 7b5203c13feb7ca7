# stacks

This Stet package is for a program that has one small, fixed amount of memory, and several things that grow in it. A graphing calculator is one such program, since its operand stacks, history, lists and program text all compete for the same bytes.

The package keeps each of those things in one piece, as an *area* of a single region, so you needn't decide in advance how large each may get. There are 12 areas unless you ask for another number. Once the memory is made, it never allocates.

## A first program
Add this folder to your project with `stet add DIR local/stacks`. This program fills two areas, and then asks for more bytes than are left.

```stet
import local/stacks { Memory }

const history = 0
const program = 1

fn main() {
  var memory = Memory(24)  // 24 bytes, in 12 areas.
  memory.extend(program, "Disp X")
  memory.extend(history, "6*7=42")
  memory.grow_by(history, 13, ' ') catch full { Console.print("{full}") }

  Console.print(memory.bytes(program).utf8_lossy())
  Console.print("{memory.repack_count} repacks moved {memory.bytes_moved} bytes")
}
```
```text
out of memory: wanted 13 bytes, with 12 spare
Disp X
2 repacks moved 6 bytes
```

For a longer example, demo/main.stet draws a calculator's memory as it fills. Build it with `stet build demo/main.stet -o tmp/demo`, and run tmp/demo.

## How it works
The areas lie end to end, in the order of their numbers, with room between them.

- An area's *size* is the number of bytes that it holds.
- Its *reserve* is a size that it can always grow to. That's 0 at first, and stays until you set it again, however the area grows or shrinks. It may be below the area's size. Unused reserve isn't contents, so it can't be read or popped, and is never copied.
- An area *occupies* its size or its reserve, whichever is larger.
- Its *gap* lies between what it occupies and the next area, or the end of the region.
- The *spare* bytes are all the gaps together. Any area can use any of them.

When an area needs more than its gap, the memory is *repacked*: the areas are moved in place, so that they get new gaps. This uses Garwick's method. Nine tenths of the spare bytes go to the areas in proportion to their growth, and the rest are shared evenly. If no area has grown, they're all shared evenly.

An area's *growth* is how far its size, with any bytes that the call is adding, is above both its size at the last repack and its reserve. It's 0 for an area that isn't above both. If the call that repacks changes that reserve, the lower of the old and the new one counts. So neither raising a reserve nor filling one is growth, but bytes that filled a reserve become growth once it's lowered.

## The calls
| Call | What it does |
|-|-|
| `Memory(capacity, area_count = 12)` | Makes a memory of `capacity` bytes. Areas are numbered from 0. |
| `bytes(area)` | Returns the area's contents, to read or edit in place. |
| `push(area, byte)`, `extend(area, bytes)`, `grow_by(area, count, byte)` | Add to the end of an area. |
| `extend_from(area, source, from, to)` | Adds a range of the area `source` to the end of an area, which may be the same one. |
| `insert(area, at, bytes)`, `remove_range(area, from, to)` | Edit the middle of an area. |
| `replace_range(area, from, to, bytes)` | Replaces a range with any number of new bytes. Only the new bytes less the old need room. |
| `pop(area)`, `pop_into(area, edit out)`, `truncate(area, size)` | Remove from the end of an area. |
| `set_reserve(area, size)`, `set_reserves([Reserve { area, size }, …])` | Set the reserve of one area, or of several at once. |
| `reserve(area)`, `available(area)` | Give an area's reserve, and how many more bytes it could take now. |
| `size(area)`, `gap(area)`, `start(area)`, `spare()`, `capacity()`, `area_count()` | Describe the layout. |
| `repack_count`, `bytes_moved` | Total the repacks so far, and the bytes that they moved. Bytes that a call adds, or slides within their own area, aren't counted. Subtract two readings to see what one call moved. |

A call that adds bytes or sets reserves is *refused* if it wants more spare bytes than there are. It then changes nothing, and fails with `Full`, whose fields `wanted` and `spare` give those two numbers.
- Adding bytes uses the area's unused reserve first, and wants spare bytes only for the rest.
- Setting reserves wants as many as it would raise the total that the areas occupy. So what one area gives up in a call can pay for another.

Naming an area or a position that doesn't exist is the caller's mistake, and panics. So does naming an area twice in `set_reserves`, or making a memory of no areas.

## Recipes for reserves

### Keep room for the input line
Once lists fill a calculator's memory, its input line can't take the command that deletes one. With a reserve it can, every time.

```stet
import local/stacks { Memory }

const list = 0
const input = 1

fn main() {
  var memory = Memory(100)
  memory.set_reserve(input, 20)
  memory.grow_by(list, memory.available(list), 0)

  memory.extend(input, "DelVar L1")
  Console.print("{memory.bytes(input).utf8_lossy()}, with {memory.spare()} spare")
  memory.truncate(input, 0)
  Console.print("the list can take {memory.available(list)}, and the input {memory.available(input)}")
}
```
```text
DelVar L1, with 0 spare
the list can take 0, and the input 20
```

### Stop stacks from taking each other's gaps
Reserve the depth that each stack usually reaches. It then rises and falls with no repack.

```stet
import local/stacks { Memory, Reserve }

const operands = 0
const list = 5
const operators = 11

fn main() {
  for size in [0, 200] {
    var memory = Memory(24_000)
    memory.grow_by(list, 12_000, 0)
    memory.set_reserves([Reserve { area: operands, size }, Reserve { area: operators, size }])

    for turn in 0..1000 {
      stack = if turn % 2 == 0 { operands } else { operators }
      memory.grow_by(stack, 200, 0)
      memory.truncate(stack, 0)
    }

    Console.print("{memory.repack_count} repacks moved {memory.bytes_moved} bytes")
  }
}
```
```text
1001 repacks moved 12000000 bytes
2 repacks moved 12000 bytes
```
With the reserves, both repacks come before the first turn.

### Grow several areas, or none
Reserve all that a step needs in one call, and put the reserves back afterward. Only that first call can be refused, and then there's nothing to undo.

The step's reserves belong in that one call. If you set them one at a time and a later call repacks, the areas whose reserves you've already raised get no gap for their growth.

```stet
import local/stacks { Memory, Reserve }

const history = 0
const list = 1

// A reserve that covers `more` bytes. It's never lower than the present one, since putting that
// back could then be refused.
fn room_for(memory: Memory, area: Size, more: Size) -> Reserve {
  require area < memory.area_count()

  needed = Size.of(memory.size(area) + more) else panic("no memory is that large")
  Reserve { area, size: max(needed, memory.reserve(area)) }
}

fn record(edit memory: Memory, line: Str, value: [u8]) {
  require list < memory.area_count()

  (for_history, for_list) = (memory.reserve(history), memory.reserve(list))
  memory.set_reserves([room_for(memory, history, line.size), room_for(memory, list, value.size)])
  memory.extend(history, line)
  memory.extend(list, value)
  memory.set_reserve(history, for_history)
  memory.set_reserve(list, for_list)
}

fn main() {
  var memory = Memory(16)
  record(edit memory, "6*7=42", u32(42).le_bytes())
  record(edit memory, "2+3=5", u32(5).le_bytes()) catch full { Console.print("{full}") }
  Console.print("{memory.bytes(history).utf8_lossy()}, and {memory.size(list)} bytes of list")
}
```
```text
out of memory: wanted 9 bytes, with 6 spare
6*7=42, and 4 bytes of list
```

## Speed
A push and its pop take about 3 ns together, much as they would with a separate List for each area. A refusal has to total what the areas occupy, and takes about 12 ns with a dozen. bench/main.stet measures all of these.

To change part of an area, use `replace_range`. Removing and then inserting slides the rest of the area twice. Apart from any repack, `replace_range` slides it once, or not at all if the lengths are equal.

## Limits
- **Repacks come faster as the memory nears full.** Filling 32 KiB a byte at a time took 1 repack to reach 90%, and 35 to reach the last byte, which moved 18 times the memory's size in all. That isn't the worst case. When the 12 areas took turns to add one byte more than their gaps, the fill took 657 repacks.
- **Many areas need many repacks.** With 1,000 areas in place of 12, filling 32 KiB a byte at a time took 3,558.
- **Two areas can take each other's gaps.** With 12 areas, one that hasn't grown keeps a gap of only about 1/120 of the spare bytes. So two that take turns to hold something larger than that can cause a repack at every turn, even with half the memory spare. Give those areas reserves, as the second recipe does.
- **A standing reserve hides growth.** A reserve that an earlier call raised covers all the bytes below it, even those that were added before it was raised, so they don't count as growth.
- **Naming very many areas in one call is slow.** `set_reserves` compares each pair of the areas that it names, to see that none is named twice. That's nothing for a dozen, but naming 100,000 took 3 seconds. Stet leaves the check out where it can prove it, and otherwise gives the caller a `slow-guard` warning.
- **You can't pass a memory its own bytes.** The compiler refuses the call. To add them to the end of an area, use `extend_from`. To insert or replace with them, copy them out first, as in `memory.insert(list, 0, copy memory.bytes(operands))`.
- **A memory can't be saved or compared as a whole.** You can save each area's bytes and reserve, and add them to a new memory, but that won't have the same gaps, growth or totals.
- **No count can pass 2^63 - 1.** A repack that would take `repack_count` or `bytes_moved` past that panics. If the reserves in one call want more bytes than that, the refusal's `wanted` is 2^63 - 1.
- **A memory has to fit the machine.** Making one that's too large stops the program as out of memory. It doesn't fail with `Full`.
- **A program that adds the package can't say `must not panic`.** It can say `must only panic explicitly`. Some checks on indexes and overflow stay in the built code, and Stet lists them as unproved guards when you add the package. Apart from those on the two totals, the proofs show that a valid call can't fail them.

## What's proved
These hold for any capacity and any number of areas from 1 up. They're claimed in stacks.stet and proved.stet.

**Contents**
- Each call changes its area's contents just as the table says, and leaves every other area's as they were, whether or not it repacks. If an area has too few bytes for `pop` or `pop_into`, nothing is removed.
- Once a range is replaced, the area holds the bytes that were before it, then the new bytes, then those that were after it.
- Writing one byte through `bytes`, or overwriting the whole area, changes nothing else, and the edit survives later repacks.
- Areas never overlap. `start`, `size`, `reserve` and `gap` account for the whole region, with each area beginning where the previous one's gap ends.

**Room**
- Adding bytes is refused exactly when there are more than `available` gives, which is the area's unused reserve plus the spare bytes. For a replacement, only the new bytes less the old have to fit.
- Setting reserves is refused exactly when it would raise the total occupied by more than the spare bytes.
- A refusal changes nothing. Its `Full` says how many spare bytes the call wanted, up to 2^63 - 1, and how many there are.

**Reserves**
- Adding bytes that leave an area within its reserve is never refused, never repacks and moves no area, whatever the other areas have done.
- A reserve is 0 at first, and changes only when you set it. Unless it's refused, a call sets every reserve that it names. It never changes any area's bytes.

**Repacking**
- A new memory's gaps are equal, except that the first areas get one each of any bytes left over.
- A call that isn't refused repacks exactly when an area, counting its reserve, would otherwise run into the next or past the end. It repacks only once.
- A repack moves each area at most once. `bytes_moved` rises by exactly the bytes that the moved areas held before the call.
- A repack shares nine tenths of the spare bytes in proportion to growth, rounding down, and the rest evenly. So just after it, an area that grew at least as much as another has a gap that's at most one byte smaller.
- If an area had no reserve before the call that repacks, and has gained at least as many bytes as another since the previous repack, its gap is at most one byte smaller, whatever reserves that call sets.
- A replacement that fits leaves the same contents, reserves, starts, gaps, spare bytes and number of repacks as removing the range and then inserting there. `bytes_moved` is the same too, unless a repack moves the edited area, which then counts at the size it had before the call.

**Every call in the table**
- No call panics or runs forever, if its areas and positions exist and no area is named twice. This supposes that `repack_count` is below 2^63 - 1, and that `bytes_moved` is at least the capacity below that.
- Once the memory is made, no call allocates, even when it repacks.

## What's only tested or checked
That an area or a position exists, and that no area is named twice, is checked on every call.

How many bytes are really copied is only tested. The proofs count the calls of the function that moves an area, and can't see the copying itself, or how much an insertion, a removal or a replacement slides.
- test/copies.sh measures the work of each call that adds, removes or replaces bytes or sets reserves, including repacks that move areas up, down and both ways. It checks that this matches `bytes_moved` plus the bytes that the call adds, pops or slides, in areas of 3 MiB and of 6 KiB.
- test/slides.sh measures what slides when the first 10 bytes of an area of 20,000 are replaced.
- Neither can see a copy of less than 2 KiB, so nothing would catch an extra one that's only made for areas that small.

The wording of `Full`'s message, other ways to edit through `bytes` (such as `reverse` and `fill`) and the demo are only tested. The tests also run every call beside a plain list for each area, and take one memory through 100,000 repacks. test/importer.sh runs each example on this page in a program that adds the package, under `must only panic explicitly`.
