// In a picture, each run of one letter is an area, and a dot is a spare byte. This shifts the areas
// to the given limits, and returns the new picture and the number of bytes that were moved.
fn shifted(picture: Str, limits: [Int]) -> (Text, Int) {
  require can_shift(picture, limits)

  var region = copy picture.bytes, areas = List<Area>()
  for index, limit in limits {
    letter = u8('a' + index)
    start = region.find(letter) else panic("the picture lacks an area")
    areas.push(Area {
      start,
      end: start + region.count(byte => byte == letter),
      limit,
      baseline: 0,
    })
  }

  moved = shift(edit region, edit areas)
  var after = List.filled(region.size, u8('.'))
  for area in areas {
    after[area.start..area.end].copy_from(region[area.start..area.end])
  }

  (after.utf8_lossy(), moved)
}

// What shift asks of its callers: the areas are in order and apart, and each fits below its limit.
fn can_shift(picture: Str, limits: [Int]) -> Bool {
  var end = 0, previous_limit = 0
  for index, limit in limits {
    letter = u8('a' + index)
    start = picture.bytes.find(letter) else return false
    size = picture.bytes.count(byte => byte == letter)
    if start < end or previous_limit + size > limit { return false }
    (end, previous_limit) = (start + size, limit)
  }

  picture.starts_with("a") and previous_limit == picture.size and end <= picture.size
}

test "areas that are in place aren't moved" {
  expect shifted("aa.bbb..c.", [3, 8, 10]) == ("aa.bbb..c.", 0)
}

test "a run of areas moves up without overwriting the next" {
  expect shifted("abbcccdd....", [5, 7, 10, 12]) == ("a....bbcccdd", 7)
}

test "a run of areas moves down without overwriting the one before" {
  expect shifted("a....bbcccdd", [1, 3, 6, 12]) == ("abbcccdd....", 7)
}

test "areas move toward each other and apart in one repack" {
  expect shifted("abb....ccddee...", [3, 5, 9, 14, 16]) == ("a..bbcc..dd...ee", 6)
}

test "an unused reserve isn't copied or counted" {
  var region = copy "a..bb.....".bytes
  var areas = [
    Area { start: 0, end: 1, limit: 5, baseline: 0, reserve: 5 },
    Area { start: 3, end: 5, limit: 10, baseline: 0, reserve: 4 },
  ]

  region[5..7].fill('?')
  expect shift(edit region, edit areas) == 2
  expect region[5..] == "bb...".bytes and areas[1].reserve == 4
}

// Every way to place four areas of 0 to 2 bytes in a region of 8, before and after.
test "every small shift keeps the bytes, and counts each moved area once" {
  for code in 0..81 {
    sizes = [code % 3, code / 3 % 3, code / 9 % 3, code / 27]
    placings = all_starts(sizes, 8)
    for from in placings {
      for to in placings {
        var region = List.filled_by(8, at => u8(at))
        var areas = List.filled_by(4, i => {
          limit = if i < 3 { to[i + 1] } else { 8 }
          Area { start: from[i], end: from[i] + sizes[i], limit, baseline: 0 }
        })

        moved = shift(edit region, edit areas)
        var expected = 0
        for i, area in areas {
          expect area.start == to[i] and area.end == to[i] + sizes[i]
          for k in 0..sizes[i] { expect Int(region[to[i] + k]) == from[i] + k }
          if from[i] != to[i] { expected += sizes[i] }
        }

        expect moved == expected
      }
    }
  }
}

fn all_starts(sizes: [Int; 4], capacity: Int) -> List<[Int; 4]> {
  var all = List<[Int; 4]>()
  for b in sizes[0]..=capacity {
    for c in b + sizes[1]..=capacity {
      for d in c + sizes[2]..=capacity - sizes[3] { all.push([0, b, c, d]) }
    }
  }

  all
}
