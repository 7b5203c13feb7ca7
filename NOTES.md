# Notes

## Open questions
None.

## Rules that must always hold
1. A request that fits is met. I'm refused room only when the whole memory has too few spare bytes for what my unused reserve doesn't cover, and a refusal changes nothing and tells me how many I wanted and how many are spare.
2. A call changes only the bytes and the reserves that I ask it to. The rest stay as I left them, with each area's bytes in order and in one piece, whatever the other areas do and however often the memory is repacked.
3. A repack moves each area at most once.
4. An area that grew more never gets a smaller gap, apart from one byte of rounding, even when the call that repacks raises its reserve.
5. The number of moved bytes that I'm told is the number that repacking really moved.
6. Nothing uses a second buffer. Once the memory is made, no call allocates.
7. Adding bytes that leave an area within its reserve is never refused, never repacks and moves no other area, whatever the other areas have done.
8. Setting reserves happens whole or not at all.

## Other rules
- A repack's gaps are measured after the request that caused it has been met.
- In a repack, bytes that don't divide evenly go to the first areas, one each.
- A `set_reserves` that names no areas does nothing.
- A refused replacement wants the new bytes less the old and less any unused reserve. Its `spare` doesn't include the old bytes.
- Apart from any repack, a replacement never slides the bytes before its range.
- A refusal's message has commas between the thousands of both its numbers.
- The table of areas is kept beside the region, at 40 bytes an area, and doesn't come out of the capacity.
