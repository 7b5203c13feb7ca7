#!/bin/sh
# Checks that changing the first 10 bytes of a 20,000-byte program slides nothing if the length is
# the same, and otherwise slides the other 19,990 once. Like test/copies.sh, it goes by the work
# that `stet eval --cost` counts.
set -eu

setup='var m = Memory(240_000, 4); m.grow_by(1, 20_000, 0); var data = List.filled(20_000, u8(1))'

# Prints the work of making the program and then one call, which has to succeed.
work() {
  report=$(stet eval stacks.stet --cost "$setup; $1; true")
  printf '%s\n' "$report" | grep -A 1 '=> true$' | awk '$1 == "cost:" { print $2 }' | grep . ||
    { printf 'stet eval printed something unexpected:\n%s\n' "$report" >&2; exit 1; }
}

long_copy=$(work 'data.copy_items(0, 1, 19_990)')
empty_copy=$(work 'data.copy_items(0, 1, 0)')
one_slide=$((long_copy - empty_copy))
[ "$one_slide" -gt 0 ] || { echo "a slide took no work"; exit 1; }

# Prints the work that goes on sliding, when the first 10 bytes are replaced with this many.
# Replacing the last 10 does all the same work, but has nothing to slide.
sliding_work() {
  at_start=$(work "m.replace_range(1, 0, 10, data[..$1])") || exit 1
  at_end=$(work "m.replace_range(1, 19_990, 20_000, data[..$1])") || exit 1
  echo $((at_start - at_end))
}

same_length=$(sliding_work 10)
longer=$(sliding_work 12)
echo "one slide takes $one_slide, a replacement as long $same_length, and a longer one $longer"
[ "$same_length" -eq 0 ]
[ "$longer" -eq "$one_slide" ]
