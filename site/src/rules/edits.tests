import ../testing/builders { cushion_of, move, turned }
import ../testing/readings { footprint }
import ./examples { Example }

test "a backrest that's made longer by day is longer at night" {
  plan = Example.old_cushions.plan()
  longer = reshaped(plan, cushion_of(plan, 3), :day, Rect.at(1180, 1700, 1420, 100))
  expect longer.size.text() == "142 × 30 × 10 cm"
  expect footprint(longer, :night) == Rect.at(1180, 900, 1420, 300)
}

test "widening a standing cushion's footprint makes it thicker" {
  plan = Example.dinette.plan()
  thicker = reshaped(plan, cushion_of(plan, 2), :day, Rect.at(700, 0, 150, 1250))
  expect thicker.size.text() == "125 × 30 × 15 cm"
}

test "a cushion that gets thinner stays against its wall" {
  plan = Example.old_cushions.plan()
  back = cushion_of(plan, 3)
  expect footprint(resized(plan, back, back.size.resized(:thickness, 80)), :day)
    == Rect.at(1300, 1720, 1300, 80)
}

test "a cushion grows into a gap and not into its neighbour" {
  var plan = Example.dinette.plan()
  plan.remove_cushion(4)
  seat = cushion_of(plan, 1)
  expect footprint(resized(plan, seat, seat.size.resized(:width, 800)), :night)
    == Rect.at(1300, 0, 800, 1250)
}

test "a seat that stays put is reshaped alike in both views" {
  plan = Example.old_cushions.plan()
  shorter = reshaped(plan, cushion_of(plan, 0), :night, Rect.at(700, 0, 1500, 600))
  expect footprint(shorter, :day) == Rect.at(700, 0, 1500, 600)
}

test "a cushion can't be nudged or turned through a wall" {
  var plan = Example.old_cushions.plan()
  expect nudged(plan, cushion_of(plan, 0), :day, 10, -10) == cushion_of(plan, 0)

  move(edit plan, :night, 4, 700, 1450)
  expect footprint(relaid(plan, cushion_of(plan, 4), :night, turned), :night)
    == Rect.at(700, 1320, 300, 480)
}
