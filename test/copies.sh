#!/bin/sh
# Checks that each call copies just the bytes that it reports as moved, and those that it was asked
# to add, pop or slide.
#
# An area that's copied three times ends up just as it would after one copy, so no result shows the
# difference, and a claim can't name `copy_items`. But `stet eval --cost` counts the work that a line
# does, and the count is the same on every run. It leaves out a copy of less than 2 KiB, so those
# can't be checked here.
set -eu

# Each indented line starts from the same memory, whose areas have 3 units each and gaps of 1, and
# returns the number of bytes that it should have copied. The first two set the scale.
measure() {
  stet eval stacks.stet --cost <<END
const unit = $1
fn crowded() -> Memory { var m = Memory(48 * unit); for area in 0..12 { m.grow_by(area, 3 * unit, u8(area)) }; m }
fn both_ends(size: Size) -> [Reserve; 2] { [Reserve { area: 0, size }, Reserve { area: 11, size }] }
var m = crowded(); var data = List.filled(9 * unit, u8(1)); m.bytes_moved
  m.bytes_moved
  data.copy_items(0, unit, 8 * unit); 8 * unit
  m.grow_by(5, unit, 0); m.bytes_moved + unit
  m.grow_by(0, 2 * unit, 0); m.bytes_moved + 2 * unit
  m.grow_by(11, 2 * unit, 0); m.bytes_moved + 2 * unit
  m.grow_by(5, 12 * unit, 0); m.bytes_moved + 12 * unit
  m.grow_by(0, 2 * unit, 0); m.grow_by(11, 9 * unit, 0); m.bytes_moved + 11 * unit
  m.truncate(0, 0); m.truncate(11, 0); m.grow_by(5, 2 * unit, 0); m.bytes_moved + 2 * unit
  m.push(5, 1); m.bytes_moved + 1
  m.grow_by(5, unit, 0); m.push(5, 1); m.bytes_moved + unit + 1
  m.extend(5, data); m.bytes_moved + 9 * unit
  m.extend_from(5, 7, unit, 3 * unit); m.bytes_moved + 2 * unit
  m.insert(5, 2 * unit, data); m.bytes_moved + 10 * unit
  m.grow_by(5, 13 * unit, 0) catch _ {}; m.bytes_moved
  m.pop_into(5, edit data[..2 * unit]); 2 * unit
  m.remove_range(5, unit, 2 * unit); unit
  m.replace_range(5, unit, 2 * unit, data[..unit]); unit
  m.replace_range(5, unit, 2 * unit, data[..2 * unit]); 2 * unit + unit
  m.replace_range(5, 0, 2 * unit, data[..unit]); unit + unit
  m.replace_range(5, unit, 2 * unit, data[..0]); unit
  m.replace_range(5, unit, 2 * unit, data); m.bytes_moved + 9 * unit + unit
  m.truncate(0, 0); m.grow_by(5, unit, 0); m.replace_range(6, 0, 2 * unit, data); m.bytes_moved + 11 * unit
  m.grow_by(5, 12 * unit, 0); m.replace_range(5, 0, unit, data) catch _ {}; m.bytes_moved + 12 * unit
  m.pop(5); m.truncate(6, unit); 0
  m.set_reserve(5, 4 * unit); m.grow_by(5, unit, 0); unit
  m.set_reserve(5, 9 * unit); m.bytes_moved
  m.set_reserves(both_ends(6 * unit)); m.bytes_moved
  m.truncate(6, 0); m.set_reserve(6, 4 * unit); m.grow_by(0, 2 * unit, 0); m.bytes_moved + 2 * unit
  m.set_reserves(both_ends(10 * unit)) catch _ {}; 0
END
}

report=$(measure '1 << 20'; measure '1 << 11')

# With units of 1 MiB, nearly all the work is copying. The slack is for the loops over the areas,
# and is a quarter of a unit. With units of 2 KiB, those loops should take just what they did
# before, so the only slack is for the count's rounding.
printf '%s\n' "$report" | awk -v cases=29 -v slack=262144 -v rounding=16 '
  function check(i, copied, allowed) {
    if (expected[i] !~ /^[0-9]+$/ || copied > expected[i] + allowed || copied < expected[i] - allowed) {
      printf "copied about %d bytes in:%s\n", copied, line[i]
      status = 1
    }
  }
  /^[^ ]/ { in_case = 0 }
  /^  [^ ]/ { in_case = 1; count++; line[count] = $0; expected[count] = $NF }
  in_case && $1 == "cost:" { work[count] = $2 }
  END {
    if (count != 2 * cases || work[2] <= work[1]) { print "stet eval printed something unexpected"; exit 1 }
    bytes_per_step = (expected[2] - expected[cases + 2]) / (work[2] - work[1] - work[cases + 2] + work[cases + 1])
    for (large = 1; large <= cases; large++) {
      copied = (work[large] - work[1]) * bytes_per_step
      check(large, copied, slack)

      small = cases + large
      overhead = copied - expected[large]
      check(small, (work[small] - work[cases + 1]) * bytes_per_step - overhead, rounding)
    }
    exit status
  }' || { printf '\n%s\n' "$report"; exit 1; }

# Changing the first 10 bytes of a 20,000-byte program slides nothing if the length is the same, and
# otherwise slides the other 19,990 once. Each pair of lines differs only in how much could slide.
report=$(stet eval stacks.stet --cost <<END
var m = Memory(240_000, 4); m.grow_by(1, 20_000, 0); var data = List.filled(20_000, u8(1)); 0
  data.copy_items(0, 1, 0)
  data.copy_items(0, 1, 19_990)
  m.replace_range(1, 19_990, 20_000, data[..10])
  m.replace_range(1, 0, 10, data[..10])
  m.replace_range(1, 19_990, 20_000, data[..12])
  m.replace_range(1, 0, 10, data[..12])
END
)

printf '%s\n' "$report" | awk '
  $1 == "cost:" { work[count++] = $2 }
  END {
    one_slide = work[2] - work[1]
    exit !(count == 7 && one_slide > 0 && work[4] == work[3] && work[6] - work[5] == one_slide)
  }' || { printf 'a replacement slid the wrong number of bytes:\n%s\n' "$report"; exit 1; }
