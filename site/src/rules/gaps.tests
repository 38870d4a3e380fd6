const bed = Rect.at(0, 0, 1900, 1200)

test "a slot is a gap only once it's wider than the limit" {
  halves = [Rect.at(0, 0, 1900, 590), Rect.at(0, 600, 1900, 600)]
  expect find(bed, halves, 10).is_empty()
  expect find(bed, halves, 9) == [Rect.at(0, 590, 1900, 10)]
}

test "a bed with nothing on it is one gap" { expect find(bed, [], 10) == [bed] }

test "an L-shaped hole is its two arms" {
  expect find(bed, [Rect.at(0, 0, 1800, 1100)], 10)
    == [Rect.at(0, 1100, 1900, 100), Rect.at(1800, 0, 100, 1200)]
}

test "a hole that four cushions wind around is found" {
  pinwheel = [
    Rect.at(0, 0, 1000, 500),
    Rect.at(1000, 0, 900, 600),
    Rect.at(900, 600, 1000, 600),
    Rect.at(0, 500, 900, 700),
  ]
  expect find(bed, pinwheel, 10) == [Rect.at(900, 500, 100, 100)]
}

type Small = Int where 0 <= it <= 8
type Limit = Int where 0 <= it <= 2

test "the gaps are bare, and hold every square that drops through" (
  cushions: List<(Small, Small, Small, Small)>,
  limit: Limit,
) {
  area = Rect.at(1, 1, 7, 7)
  over = cushions.map(((x, y, length, width)) => Rect.at(x, y, length, width))
  found = find(area, over, limit)
  for gap in found {
    expect area.contains(gap) and gap.length() > limit and gap.width() > limit
    expect not over.any(cover => cover.overlaps(gap))
  }

  for x in 0..9 {
    for y in 0..9 {
      square = Rect.at(x, y, limit + 1, limit + 1)
      drops = area.contains(square) and not over.any(cover => cover.overlaps(square))
      expect drops == found.any(gap => gap.contains(square))
    }
  }
}
