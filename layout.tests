// Areas that lie end to end, each given as its size at the last repack, its size now and its gap.
fn laid_out(shapes: [(Int, Int, Int)]) -> List<Area> {
  var areas = List<Area>(), start = 0
  for (baseline, size, gap) in shapes {
    areas.push(Area { start, end: start + size, limit: start + size + gap, baseline })
    start += size + gap
  }

  areas
}

fn gaps_after_adding(shapes: [(Int, Int, Int)], growing: Size, count: Size) -> List<Int> {
  var areas = laid_out(shapes), gaps = List<Int>(), start = 0
  spare = shapes.sum(shape => shape.2) - count
  plan(edit areas, Request { area: growing, count: count }, spare)
  for index, area in areas {
    gaps.push(area.limit - start - shapes[index].1 - if index == growing { count } else { 0 })
    start = area.limit
  }

  gaps
}

test "new areas share the region evenly" {
  expect spread_evenly(14, 4).map(area => (area.start, area.limit))
    == [(0, 4), (4, 8), (8, 11), (11, 14)]
  expect spread_evenly(1, 3).map(area => area.limit) == [1, 1, 1]
}

test "nine tenths of the spare bytes go by growth, and the rest evenly" {
  // The areas have grown by 30, 10 and 0, and 1,200 bytes are left over.
  expect gaps_after_adding([(0, 25, 0), (40, 50, 5), (70, 70, 1200)], 0, 5)
    == [810 + 40, 270 + 40, 40]
}

test "an area that shrank gets only the even share" {
  expect gaps_after_adding([(90, 10, 101), (5, 5, 0)], 1, 1) == [5, 95]
}

test "a reserve is set aside before the spare bytes are shared, and only growth above it counts" {
  // The first area is within its reserve, and the others have grown by 10 and 30.
  var areas = laid_out([(0, 60, 40), (5, 30, 0), (40, 70, 1200)])
  areas[0].reserve = 100
  areas[1].reserve = 20
  areas[2].reserve = 10
  plan(edit areas, Request {}, spare: 1200)
  expect areas.map(area => area.limit) == [100 + 40, 140 + 30 + 270 + 40, 1400]
  expect areas.map(area => area.baseline) == [60, 30, 70]
}

test "if no area has grown, all the spare bytes are shared evenly" {
  var areas = laid_out([(0, 0, 10), (4, 4, 6), (9, 2, 8)])
  areas[0].reserve = 13
  plan(edit areas, Request {}, spare: 11)
  expect areas.map(area => area.limit) == [13 + 4, 17 + 4 + 4, 25 + 2 + 3]
}

test "a request may take every spare byte" {
  expect gaps_after_adding([(0, 3, 4), (0, 3, 0), (0, 3, 2)], 1, 6) == [0, 0, 0]
}

test "the shares of a huge region don't overflow" {
  unit = 1 << 42
  gaps = gaps_after_adding([(0, 2 * unit - 1, 0), (0, unit, 20 * unit + 1)], 0, 1)
  expect gaps == [13 * unit, 7 * unit]
}

test "every spare byte is shared out, and more growth never gets less" (
  first: (u8, u8, u8),
  others: List<(u8, u8, u8)>,
  pick: u8,
  amount: u16,
) {
  shapes = ([first] + others).map(((a, b, c)) => (Int(a), Int(b), Int(c)))
  free = shapes.sum(shape => shape.2)
  growing = Int(pick) % shapes.size
  count = Int(amount) % (free + 1)
  grown = List.filled_by(shapes.size, i => {
    shapes[i].1 - shapes[i].0 + if i == growing { count } else { 0 }
  })

  gaps = gaps_after_adding(shapes, growing, count)
  expect gaps.all(gap => gap >= 0) and gaps.sum() == free - count
  for a in 0..gaps.size {
    for b in 0..gaps.size {
      if grown[a] >= grown[b] { expect gaps[a] + 1 >= gaps[b] }
    }
  }
}
