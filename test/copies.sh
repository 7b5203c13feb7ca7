#!/bin/sh
# Checks that each call copies just the bytes that it reports as moved, and those that it was asked
# to add, pop or slide.
#
# An area that's copied three times ends up just as it would after one copy, so no result shows the
# difference, and a claim can't name `copy_items`. But `stet eval --cost` counts the work that a line
# does, and the count is the same on every run. These areas are so large that nearly all of it is
# copying.
set -eu

# Each indented line starts from the same memory, whose areas have 3 MiB each and gaps of 1 MiB, and
# returns the number of bytes that it should have copied. The first two set the scale.
report=$(stet eval stacks.stet --cost <<'END'
const mib = 1 << 20
fn crowded() -> Memory { var m = Memory(48 * mib); for area in 0..12 { m.grow_by(area, 3 * mib, u8(area)) }; m }
var m = crowded(); var data = List.filled(9 * mib, u8(1)); m.bytes_moved
  m.bytes_moved
  data.copy_items(0, mib, 8 * mib); 8 * mib
  m.grow_by(5, mib, 0); m.bytes_moved + mib
  m.grow_by(0, 2 * mib, 0); m.bytes_moved + 2 * mib
  m.grow_by(11, 2 * mib, 0); m.bytes_moved + 2 * mib
  m.grow_by(5, 12 * mib, 0); m.bytes_moved + 12 * mib
  m.grow_by(0, 2 * mib, 0); m.grow_by(11, 9 * mib, 0); m.bytes_moved + 11 * mib
  m.truncate(0, 0); m.truncate(11, 0); m.grow_by(5, 2 * mib, 0); m.bytes_moved + 2 * mib
  m.push(5, 1); m.bytes_moved + 1
  m.grow_by(5, mib, 0); m.push(5, 1); m.bytes_moved + mib + 1
  m.extend(5, data); m.bytes_moved + 9 * mib
  m.extend_from(5, 7, mib, 3 * mib); m.bytes_moved + 2 * mib
  m.insert(5, 2 * mib, data); m.bytes_moved + 10 * mib
  m.grow_by(5, 13 * mib, 0) catch _ {}; m.bytes_moved
  m.pop_into(5, edit data[..2 * mib]); 2 * mib
  m.remove_range(5, mib, 2 * mib); mib
  m.pop(5); m.truncate(6, mib); 0
END
)

# The slack is for the loops over the areas. It's a quarter of the smallest area or range above.
printf '%s\n' "$report" | awk -v cases=17 -v slack=262144 '
  /^  [^ ]/ { count++; line[count] = $0; expected[count] = $NF }
  count && $1 == "cost:" { work[count] = $2 }
  END {
    if (count != cases || work[2] <= work[1]) { print "stet eval printed something unexpected"; exit 1 }
    bytes_per_unit = expected[2] / (work[2] - work[1])
    for (i = 1; i <= count; i++) {
      copied = (work[i] - work[1]) * bytes_per_unit
      if (expected[i] !~ /^[0-9]+$/ || copied > expected[i] + slack || copied < expected[i] - slack) {
        printf "copied about %d bytes in:%s\n", copied, line[i]
        status = 1
      }
    }
    exit status
  }' || { printf '\n%s\n' "$report"; exit 1; }
