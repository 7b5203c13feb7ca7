// Lemmas for the proofs about shifts.

part of shift

// The displaced bytes of the first `count` areas all lay below the end of the last of those.
proof fn displaced_fits(before: [Area], after: [Area], capacity: Int, count: Int) {
  require are_apart(before, capacity), after.size == before.size, 0 <= count <= before.size
  claim 0
    <= range_list(0, count)
      .sum(i => if before[i].start == after[i].start { 0 } else { before[i].size() })
    <= if count == 0 { 0 } else { before[count - 1].end }

  if count > 0 { displaced_fits(before, after, capacity, count - 1) }
}

proof fn one_more_displaced(first: [Area], before: [Area], after: [Area], index: Int) {
  require before.size == first.size and after.size == first.size and 0 <= index < first.size
  require before[index].start == first[index].start and after[index].start != first[index].start
  require every i in 0..first.size { i == index or after[i].start == before[i].start }
  claim displaced(first, after) == displaced(first, before) + first[index].size()

  sum_differs_at(
    range_list(0, first.size),
    index,
    i => if first[i].start == after[i].start { 0 } else { first[i].size() },
    i => if first[i].start == before[i].start { 0 } else { first[i].size() },
  )
}

// Two shifts between the same places displace the same bytes, apart from one area's difference in
// size.
pub proof fn displaced_differs_at(
  a: [Area],
  a_after: [Area],
  b: [Area],
  b_after: [Area],
  index: Int,
) {
  require a_after.size == a.size, b.size == a.size, b_after.size == a.size, 0 <= index < a.size
  require every i in 0..a.size {
    a[i].start == b[i].start and a_after[i].start == b_after[i].start
  }

  require every i in 0..a.size { i == index or a[i].size() == b[i].size() }
  claim displaced(a, a_after) - displaced(b, b_after)
    == if a[index].start == a_after[index].start { 0 } else { a[index].size() - b[index].size() }

  sum_differs_at(
    range_list(0, a.size),
    index,
    i => if a[i].start == a_after[i].start { 0 } else { a[i].size() },
    i => if b[i].start == b_after[i].start { 0 } else { b[i].size() },
  )
}
