import ./effort { Rigour }

fn fillings(
  hole: Rect,
  supplies: [Supply],
  extras: Int,
  hips: [Rect] = [],
  is_tall: Bool = false,
) -> List<List<(Int?, Rect)>> {
  var all = List<List<(Int?, Rect)>>(), effort = Rigour.exhaustive.effort()
  stock = Stock { supplies: supplies.list(), extras, allows_infills: true }
  search(
    [hole],
    hips,
    stock,
    edit effort,
    (filling, _) => all.push(filling.placements(is_tall).map(it => (it.supply, it.rect))),
  )
  all
}

const back = Supply.row(1900, 280, 480)

test "two backs that are alike fill an aisle in one way" {
  expect fillings(Rect.at(0, 0, 1900, 600), [back, back], 0)
    == [[(0, Rect.at(0, 0, 1900, 300)), (1, Rect.at(0, 300, 1900, 300))]]
}

test "what a back can't fill takes an infill, on either side of it" {
  hole = Rect.at(0, 0, 1900, 800)
  expect fillings(hole, [back], 0).is_empty()
  expect fillings(hole, [back], 1, is_tall: true).filter(it => it.size > 1) == [
    [(0, Rect.at(0, 0, 1900, 480)), (none, Rect.at(0, 480, 1900, 320))],
    [(none, Rect.at(0, 0, 1900, 320)), (0, Rect.at(0, 320, 1900, 480))],
  ]
}

test "a long back is cut into strips" {
  expect fillings(Rect.at(0, 0, 950, 600), [back], 1)[0]
    == [(0, Rect.at(0, 0, 950, 300)), (0, Rect.at(0, 300, 950, 300))]
}

test "a short back is made up with an infill, at the end that keeps their join from the hips" {
  hips = [Rect.at(1200, 20, 300, 360)]
  expect fillings(Rect.at(0, 0, 1900, 400), [:row(1300, 280, 480)], 1, hips: hips)[0]
    == [(none, Rect.at(0, 0, 600, 400)), (0, Rect.at(600, 0, 1300, 400))]
}
