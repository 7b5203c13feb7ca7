#!/bin/sh
# Checks that each call copies just the bytes that it reports as moved, and those that it was asked
# to add, pop or slide.
#
# An area that's copied three times ends up just as it would after one copy, so no result shows the
# difference, and a claim can't name `copy_items`. But `stet eval --cost` counts the work that a line
# does, and the count is the same on every run. It leaves out a copy of less than 2 KiB, so those
# can't be checked here.
set -eu

# Each line starts from the same memory, whose areas have 3 units each and gaps of 1, and returns
# the number of bytes that it should have copied. To add a case, add a line to `calls`.
no_copy='m.bytes_moved'
plain_copy='data.copy_items(0, unit, 8 * unit); 8 * unit'
calls="$no_copy
$plain_copy
m.grow_by(5, unit, 0); m.bytes_moved + unit
m.grow_by(0, 2 * unit, 0); m.bytes_moved + 2 * unit
m.grow_by(11, 2 * unit, 0); m.bytes_moved + 2 * unit
m.grow_by(5, 12 * unit, 0); m.bytes_moved + 12 * unit
m.grow_by(0, 2 * unit, 0); m.grow_by(11, 9 * unit, 0); m.bytes_moved + 11 * unit
m.truncate(0, 0); m.truncate(11, 0); m.grow_by(5, 2 * unit, 0); m.bytes_moved + 2 * unit
m.push(5, 1); m.bytes_moved + 1
m.grow_by(5, unit, 0); m.push(5, 1); m.bytes_moved + unit + 1
m.extend(5, data); m.bytes_moved + 9 * unit
m.extend_from(5, 7, unit, 3 * unit); m.bytes_moved + 2 * unit
m.insert(5, 2 * unit, data); m.bytes_moved + 10 * unit
m.grow_by(5, 13 * unit, 0) catch _ {}; m.bytes_moved
m.pop_into(5, edit data[..2 * unit]); 2 * unit
m.remove_range(5, unit, 2 * unit); unit
m.replace_range(5, unit, 2 * unit, data[..unit]); unit
m.replace_range(5, unit, 2 * unit, data[..2 * unit]); 2 * unit + unit
m.replace_range(5, 0, 2 * unit, data[..unit]); unit + unit
m.replace_range(5, unit, 2 * unit, data[..0]); unit
m.replace_range(5, unit, 2 * unit, data); m.bytes_moved + 9 * unit + unit
m.truncate(0, 0); m.grow_by(5, unit, 0); m.replace_range(6, 0, 2 * unit, data); m.bytes_moved + 11 * unit
m.grow_by(5, 12 * unit, 0); m.replace_range(5, 0, unit, data) catch _ {}; m.bytes_moved + 12 * unit
m.pop(5); m.truncate(6, unit); 0
m.set_reserve(5, 4 * unit); m.grow_by(5, unit, 0); unit
m.set_reserve(5, 9 * unit); m.bytes_moved
m.set_reserves(both_ends(6 * unit)); m.bytes_moved
m.truncate(6, 0); m.set_reserve(6, 4 * unit); m.grow_by(0, 2 * unit, 0); m.bytes_moved + 2 * unit
m.set_reserves(both_ends(10 * unit)) catch _ {}; 0"

scratch=$(mktemp -d)
trap 'rm -rf "$scratch"' EXIT
printf '%s\n' "$calls" > "$scratch/calls"

show_report() {
  { echo "stet eval printed something unexpected:"; cat "$scratch/report"; } >&2
  exit 1
}

# Given a unit, prints a row for each call: the bytes that it should have copied, and its work.
measure() {
  stet eval stacks.stet --cost > "$scratch/report" <<END || show_report
const unit = $1
fn crowded() -> Memory { var m = Memory(48 * unit); for area in 0..12 { m.grow_by(area, 3 * unit, u8(area)) }; m }
fn both_ends(size: Size) -> [Reserve; 2] { [Reserve { area: 0, size }, Reserve { area: 11, size }] }
var m = crowded(); var data = List.filled(9 * unit, u8(1)); m.bytes_moved
$(sed 's/^/  /' "$scratch/calls")
END
  awk -v call_count="$(wc -l < "$scratch/calls")" '
    /^  [^ ]/ { bytes = $NF }
    $1 == "cost:" && bytes ~ /^[0-9]+$/ { print bytes "\t" $2; rows++ }
    END { exit rows != call_count + 0 }' "$scratch/report" || show_report
}

measure '1 << 20' > "$scratch/large"
measure '1 << 11' > "$scratch/small"

paste "$scratch/calls" "$scratch/large" "$scratch/small" |
  awk -F '\t' -v no_copy="$no_copy" -v plain_copy="$plain_copy" '
    function check(call, unit, copied, expected, slack) {
      if (copied > expected + slack || copied < expected - slack) {
        printf "with units of %s, copied about %d bytes and not %d: %s\n", unit, copied, expected, call
        status = 1
      }
    }

    { large_bytes[$1] = $2; large_work[$1] = $3; small_bytes[$1] = $4; small_work[$1] = $5 }

    END {
      # Making the memory is the same work for every call, so take that off.
      large_setup = large_work[no_copy]
      small_setup = small_work[no_copy]
      for (call in large_work) { large_work[call] -= large_setup; small_work[call] -= small_setup }

      # The two sizes of plain copy differ only in their bytes, which gives the scale.
      extra_work = large_work[plain_copy] - small_work[plain_copy]
      if (extra_work <= 0) { print "a larger copy took no more work"; exit 1 }
      bytes_per_step = (large_bytes[plain_copy] - small_bytes[plain_copy]) / extra_work

      for (call in large_work) {
        # With units of 1 MiB, nearly all the work is copying. The slack is for the loops over the
        # areas, and is a quarter of a unit.
        copied = large_work[call] * bytes_per_step
        check(call, "1 MiB", copied, large_bytes[call], 262144)

        # With units of 2 KiB, those loops should take just what they did before, so the only slack
        # is for rounding in the count.
        loops = copied - large_bytes[call]
        check(call, "2 KiB", small_work[call] * bytes_per_step - loops, small_bytes[call], 16)
      }

      exit status
    }'
