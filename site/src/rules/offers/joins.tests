fn sizes(line: Line, sizings: [Sizing]) -> List<Int>? {
  (try line.divide(sizings)).map(it => it.to - it.from)
}

const back = Sizing { least: 280, most: 480 }

test "parts are even, unless one has a wish or that would put a join under the hips" {
  line = Line { start: 1300, end: 2100, hips: [] }
  expect sizes(line, [back, back]) == some([400, 400])
  expect sizes(line, [Sizing { ..back, wish: 480 }, back]) == some([480, 320])
  expect sizes(Line { ..line, hips: [Span { from: 1646, to: 2013 }] }, [back, back])
    == some([346, 454])
  expect sizes(Line { ..line, hips: [Span { from: 1619, to: 2013 }] }, [back, back]) is none
}

type Small = Int where 1 <= it <= 6
type Place = Int where 0 <= it <= 12

fn allows(line: Line, sizing: Sizing, from: Int, to: Int) -> Bool {
  sizing.least <= to - from <= sizing.most
    and line.hips.all(it => not it.from < to < it.to)
    and sizing.avoid.all(it => to <= it.from or it.to <= from)
}

fn can_be_divided(line: Line, sizings: [Sizing], from: Int) -> Bool {
  sizing = sizings.first() else return from == line.end
  for to in from..=line.end {
    if allows(line, sizing, from, to) and can_be_divided(line, sizings[1..], to) { return true }
  }

  false
}

test "a way is found just when trying every join finds one, and it keeps each rule" (
  hips: [(Place, Small); 2],
  parts: [(Small, Small, Bool); 4],
  end: Place,
) {
  spans = hips.map(((from, size)) => Span { from, to: from + size })
  line = Line { start: 0, end: 6 + end, hips: spans }
  sizings = parts.map(((a, b, avoids)) => Sizing {
    least: min(a, b),
    most: max(a, b),
    avoid: if avoids { [spans[0]] } else { [] },
  })

  found = line.divide(sizings)
  expect (found is not none) == can_be_divided(line, sizings, 0)
  if found is some(all) {
    expect all.map(it => it.from) + [line.end] == [0].list() + all.map(it => it.to)
    for at, part in all { expect allows(line, sizings[at], part.from, part.to) }
  }
}
