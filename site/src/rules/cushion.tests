import ../testing/readings { footprint }

const backrest = Cushion {
  letter: 2,
  name: "Backrest",
  size: Dimensions { length: 1900, width: 300, thickness: 100 },
  day: :in_use(Spot { x: 700, y: 0, lie: Lie { pose: :on_edge } }),
  night: :in_use(Spot { x: 600, y: 50, lie: Lie { is_turned: true } }),
}

test "a backrest takes a strip of floor by day and its whole face at night" {
  expect footprint(backrest, :day) == Rect.at(700, 0, 1900, 100)
  expect footprint(backrest, :night) == Rect.at(600, 50, 300, 1900)
  expect backrest.title() == "Backrest (C)"
  expect Cushion { ..backrest, name: " " }.title() == "Cushion C"
}

test "a cut follows the cushion's own length, however it lies in each view" {
  (first, second) = backrest.divided(:length, 500, 7) else panic("it wasn't divided")
  expect first.size.text() == "50 × 30 × 10 cm" and second.size.text() == "140 × 30 × 10 cm"
  expect footprint(second, :day) == Rect.at(1200, 0, 1400, 100)
  expect footprint(second, :night) == Rect.at(600, 550, 300, 1400)
}

test "the top half of a standing cushion is put next to the bottom half" {
  (_, second) = backrest.divided(:width, 100, 7) else panic("it wasn't divided")
  expect footprint(second, :day) == Rect.at(700, 100, 1900, 100)
  expect footprint(second, :night) == Rect.at(700, 50, 200, 1900)
}

test "a cut can't leave a piece that's under 1 cm" {
  expect backrest.divided(:length, each(-10, 0, 9, 1891, 1900), 7) is none
  expect backrest.divided(:length, each(10, 1890), 7) is not none
}
