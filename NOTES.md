# Notes

## Open questions
- What should a refusal say when the reserves in one call want more than 2^63 - 1 bytes? That takes at least 128 areas, with reserves near the largest Size. The call is refused like any other, but `wanted` is an Int, so it reads 2^63 - 1. The alternative is to make it an i128, which would break programs that calculate with it.

## Rules that must always hold
1. A request that fits is met. I'm refused room only when the whole memory has too few spare bytes for what my unused reserve doesn't cover, and a refusal changes nothing and tells me how many I wanted and how many are spare.
2. My bytes stay as I left them, in one piece, whatever the other areas do and however often the memory is repacked.
3. A repack moves each area at most once.
4. An area that grew more never gets a smaller gap, apart from one byte of rounding.
5. The number of moved bytes that I'm told is the number that repacking really moved.
6. Nothing uses a second buffer. Once the memory is made, no call allocates.
7. Adding bytes that leave an area within its reserve is never refused, never repacks and moves no other area, whatever the other areas have done.
8. Setting reserves happens whole or not at all, and never changes any area's bytes.

## Other rules
- An area's reserve is 0 at first, and stays as it was last set, however the area grows or shrinks. It may be below the area's size.
- An area occupies its size or its reserve, whichever is larger. Its gap lies between that and the next area, and the spare bytes are those that no area occupies.
- Unused reserve isn't contents. It can't be read or popped, and a repack doesn't copy it or count it as moved.
- An area can take its unused reserve plus the spare bytes. It uses the reserve first, and a refusal gives the rest as the number wanted.
- Setting reserves is refused exactly when it would raise the total occupied by more than the spare bytes, and that rise is the number wanted. Naming no areas does nothing, and naming one twice, or one that doesn't exist, panics.
- Nine tenths of the spare bytes are shared by growth, and the rest evenly. If no area has grown, they're all shared evenly.
- An area's growth is how far its size is above both its size at the last repack and its present reserve. The request that caused this repack counts, and so do the reserves that it sets. So an area that shrank, or that grew and shrank back, has grown by 0, and bytes that filled a reserve become growth if it's lowered before the next repack.
- The unit of rounding is one byte.
- A gap is measured after the request that caused the repack has been met.
- Bytes that don't divide evenly go to the first areas, one each.
- A call repacks, once, exactly when it's met and an area would otherwise run into the next or past the end, counting its reserve. Shrinking an area or lowering a reserve never repacks.
- `bytes_moved` counts repacking alone. It leaves out the bytes being added, and those that `insert` and `remove_range` slide within their own area.
- The table of areas is kept beside the region, at 40 bytes an area, and doesn't come out of the capacity.
- `repack_count` and `bytes_moved` never wrap or stop counting. A repack that would take either past 2^63 - 1 panics.
