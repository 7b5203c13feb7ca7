#!/bin/sh
# Adds the package to a new program, as README.md says to. Such a program can rely on less than
# the code in this folder can, so demo/ doesn't show what a user gets.
set -eu

package=$PWD
scratch=$(mktemp -d)
trap 'rm -rf "$scratch"' EXIT
cd "$scratch"
stet new . tool empty > /dev/null
stet add "$package" local/stacks > /dev/null

# Prints README.md's nth block of code in the given language.
readme_block() {
  awk -v fence="\`\`\`$1" -v n="$2" \
    '/^```/ { inside = ($0 == fence && ++seen == n); next } inside' "$package/README.md"
}

# Reads a program, and checks that it could be released with none of its own guards left.
prove_strictly() {
  { echo 'must only panic explicitly'; cat; } > src/main.stet
  stet prove
}

examples=$(grep -c '^```stet$' "$package/README.md")
for n in $(seq "$examples"); do
  readme_block stet "$n" | prove_strictly
  stet build
  tmp/main > printed
  readme_block text "$n" | diff - printed
done

# What's wanted by a refusal to add bytes can still be used as a Size.
prove_strictly <<'END'
import local/stacks { Memory }

fn main() {
  var memory = Memory(64), text = Env.args().size.text()
  memory.push(1, 'a') catch full { memory.truncate(0, full.wanted) }
  memory.extend(1, text) catch full { memory.truncate(0, full.wanted) }
  memory.extend_from(1, 2, 0, memory.size(2)) catch full { memory.truncate(0, full.wanted) }
  memory.grow_by(1, text.size, 0) catch full { memory.truncate(0, full.wanted) }
  memory.insert(1, 0, text) catch full { memory.truncate(0, full.wanted) }
  memory.replace_range(1, 0, memory.size(1), text) catch full { memory.truncate(0, full.wanted) }
}
END

# After a refused extend, the bytes that an area held are still known to be there. This
# needs no `must` line, without which only the package's quick claims can remove a guard.
cat > src/main.stet <<'END'
import local/stacks { Memory }

fn add_or_clear(edit memory: Memory, area: Size, bytes: [u8]) {
  require area < memory.area_count()

  size = memory.size(area)
  memory.extend(area, bytes) catch _ { memory.remove_range(area, 0, size) }
}

fn main() {
  var memory = Memory(64)
  add_or_clear(edit memory, 1, Env.args().size.text())
}
END
stet check -v > checked 2>&1 || { cat checked; exit 1; }
if grep '^src/main.stet:.*: warning: unproved' checked; then exit 1; fi

# However many areas a memory is made with, a caller still knows that they exist after any call,
# even one that's refused. Each call names a later area, so that it can't learn this from the
# `require` of the one before.
prove_strictly <<'END'
import local/stacks { Memory, Reserve }

fn main() {
  count = 21 + Env.args().size % 100
  var memory = Memory(64, count), out = [u8(0); 2]
  memory.push(1, 'a') catch _ {}
  memory.extend(2, "bc") catch _ {}
  memory.extend_from(3, 4, 0, memory.size(4)) catch _ {}
  memory.grow_by(5, 99, 0) catch _ {}
  memory.insert(6, 0, "d") catch _ {}
  _ = memory.pop(7)
  _ = memory.pop_into(8, edit out)
  memory.remove_range(9, 0, memory.size(9))
  memory.truncate(10, 0)
  memory.bytes(11).fill(0)
  memory.set_reserve(12, 8) catch _ {}
  reserves = [Reserve { area: 14, size: 99 }, Reserve { area: 13, size: 2 }]
  memory.set_reserves(reserves) catch full { Console.print("{full.wanted - full.spare}") }
  memory.replace_range(15, 0, memory.size(15), "ef") catch _ {}
  Console.print("{memory.reserve(16)} {memory.available(17)}")
  Console.print("{memory.size(18)} {memory.gap(19)} {memory.start(count - 1)}")
}
END

# A caller can state its own claims in the package's terms, and prove them from the package's.
prove_strictly <<'END'
import local/stacks { Memory, Reserve }

fn add(edit memory: Memory, area: Size, bytes: [u8]) {
  require area < memory.area_count()
  claim fails == (bytes.size > old memory.available(area))
  claim if fails full { full.describes(old memory, area, bytes.size) }
  claim memory.keeps_other_areas(old memory, area) and memory.has_same_reserves(old memory)
  claim memory.has_same_layout(old memory) or memory.is_repack_of(old memory)
  claim if old memory.size(area) + bytes.size <= old memory.occupied(area) + old memory.gap(area) {
    succeeds and memory.start(area) == old memory.start(area)
  }

  claim if memory.repack_count != old memory.repack_count and old memory.reserve(area) == 0 {
    every other in 0..memory.area_count() {
      if memory.gain_since(old memory, area) >= memory.gain_since(old memory, other) {
        memory.gap(area) + 1 >= memory.gap(other)
      }
    }
  }

  memory.extend(area, bytes)
}

fn reserve_all(edit memory: Memory, reserves: [Reserve; 2]) {
  require reserves[0].area < reserves[1].area < memory.area_count()
  claim fails == ((old memory).rise_for(reserves) > old memory.spare())
  claim if succeeds { memory.has_reserves(old memory, reserves) }
  claim if succeeds {
    memory.available(reserves[1].area) + memory.size(reserves[1].area) >= reserves[1].size
  }

  claim memory.has_same_contents(old memory)

  memory.set_reserves(reserves)
}

fn reserve_then_add(edit memory: Memory, area: Size, bytes: [u8]) -> Bool {
  require area < memory.area_count(), memory.size(area) == 0
  claim succeeds and result == (bytes.size <= old memory.available(area))
  claim if succeeds and result { memory.bytes(area) == bytes }

  memory.set_reserve(area, bytes.size) catch _ { return false }
  memory.extend(area, bytes)
  true
}

fn main() {
  var memory = Memory(64), text = Env.args().size.text()
  _ = reserve_then_add(edit memory, 3, text)
  add(edit memory, 0, text)
  reserve_all(edit memory, [Reserve { area: 1, size: 5 }, Reserve { area: 2, size: text.size }])
}
END
