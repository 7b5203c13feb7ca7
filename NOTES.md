# Notes

## Open questions
- SPEC.md doesn't say how the spare bytes are split. We use Knuth's figures for Garwick's method: nine tenths by growth, and the rest evenly.
- SPEC.md doesn't define recent growth. We take it to be how much larger an area is than at the last repack, counting the request that caused this one. So an area that shrank, or that grew and shrank back, has grown by 0.
- Is it acceptable that two areas can undo each other's gaps for ever? With the two choices above, they do if they take turns to push and pop more than 1/120 of the spare bytes. In a half-empty memory of 24,000 bytes, 1,000 such turns of 200 bytes took 1,000 repacks and moved 12 MB. The alternative is to remember each area's recent peak over several repacks, which would no longer be Garwick's method as Knuth gives it.
- Does the package have to work in a program that says `must not panic`? Today it doesn't. The totals would have to stop counting or wrap at their limit, and the other guards would have to be proved one function at a time.

## Rules that must always hold
1. A request that fits is met. I'm refused room only when the whole memory has too few spare bytes, and a refusal changes nothing and tells me how many I wanted and how many are spare.
2. My bytes stay as I left them, in one piece, whatever the other areas do and however often the memory is repacked.
3. A repack moves each area at most once.
4. An area that grew more never gets a smaller gap, apart from one byte of rounding.
5. The number of moved bytes that I'm told is the number that repacking really moved.
6. Nothing uses a second buffer. Once the memory is made, no call allocates.

## Other rules
- The unit of rounding is one byte.
- A gap is measured after the request that caused the repack has been met.
- Bytes that don't divide evenly go to the first areas, one each.
- The memory is repacked only when an area needs more than its gap. Shrinking never repacks.
- `bytes_moved` counts repacking alone. It leaves out the bytes being added, and those that `insert` and `remove_range` slide within their own area.
- The table of areas is kept beside the region, at 32 bytes an area, and doesn't come out of the capacity.
- `repack_count` and `bytes_moved` never wrap or stop counting. A repack that would take either past 2^63 - 1 panics.
