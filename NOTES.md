# Notes

## Open questions
- What should a refusal say when the reserves in one call want more than 2^63 - 1 bytes? That takes at least 128 areas, with reserves near the largest Size. The call is refused like any other, but `wanted` is an Int, so it reads 2^63 - 1. The alternative is to make it an i128, which would break programs that calculate with it.

## Rules that must always hold
1. A request that fits is met. I'm refused room only when the whole memory has too few spare bytes for what my unused reserve doesn't cover, and a refusal changes nothing and tells me how many I wanted and how many are spare.
2. My bytes stay as I left them, in one piece, whatever the other areas do and however often the memory is repacked.
3. A repack moves each area at most once.
4. An area that grew more never gets a smaller gap, apart from one byte of rounding.
5. The number of moved bytes that I'm told is the number that repacking really moved.
6. Nothing uses a second buffer. Once the memory is made, no call allocates.
7. Adding bytes that leave an area within its reserve is never refused, never repacks and moves no other area, whatever the other areas have done.
8. Setting reserves happens whole or not at all, and never changes any area's bytes.

## Other rules
- Growth is net, and counts the request that caused this repack and any reserves that it sets. So an area that shrank, or that grew and shrank back, has grown by 0, and bytes that filled a reserve become growth if it's lowered before the next repack.
- The unit of rounding is one byte.
- A gap is measured after the request that caused the repack has been met.
- Bytes that don't divide evenly go to the first areas, one each.
- Shrinking an area or lowering a reserve never repacks, and a `set_reserves` that names no areas does nothing.
- `bytes_moved` counts repacking alone. It leaves out the bytes being added, and those that `insert` and `remove_range` slide within their own area.
- The table of areas is kept beside the region, at 40 bytes an area, and doesn't come out of the capacity.
- `repack_count` and `bytes_moved` never wrap or stop counting. A repack that would take either past 2^63 - 1 panics.
