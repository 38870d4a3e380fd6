import ./geometry { Rect }

test "a cushion is painted after its bench, and the near bench after the far one" {
  solids = [
    Solid.over(Rect.at(0, 0, 1900, 600), 380, 120),
    Solid.over(Rect.at(0, 0, 1900, 600), 0, 380),
    Solid.over(Rect.at(0, 1200, 1900, 600), 0, 900),
  ]
  expect Camera { bearing: 0.4 }.painting_order(solids) == [1, 0, 2]
  expect Camera { bearing: 0.4 + 2.0 * quarter_turn }.painting_order(solids) == [2, 1, 0]
}

test "the top of a block is lit, and is drawn above its middle" {
  block = Block.of(Solid.over(Rect.at(-50, -50, 100, 100), -50, 100))
  top = Camera { bearing: 0.4 }.faces(block)[2]
  expect top.shade < 0.001 and top.middle.y < -30.0 and top.middle.x.abs() < 0.001
}
