import ./examples { Example }
import ./helpers { move, resize, stow }

fn said(plan: Plan, time: Time) -> List<Text> { Review(plan, time).findings().map(it => it.text) }

test "the old cushions make good seats and a poor bed" {
  plan = Example.old_cushions.plan()
  expect said(plan, :day).is_empty()
  expect said(plan, :night) == [
    "There's a gap of 12 × 30 cm in the bed.",
    "The top is uneven by 2 cm: Left back (D) is 2 cm low.",
    "Alan's hips are on a join, across Left seat (B) and Left back (D).",
  ]
}

test "the dinette passes every check" {
  expect Review(Example.dinette.plan(), each(Time.day, Time.night)).checks
    .all(it => it.verdict is :good)
}

test "each limit for comfort is held to" {
  var plan = Example.old_cushions.plan()
  resize(edit plan, 0, :thickness, 70)
  resize(edit plan, 2, :thickness, 190)
  resize(edit plan, 2, :width, 270)
  resize(edit plan, 1, :thickness, 160)
  resize(edit plan, 3, :length, 1200)
  expect said(plan, :day) == [
    "Right bench has only 7 cm of foam, and you want at least 8.",
    "Right bench is 41 cm deep, and you want 42 to 58.",
    "Left bench is 54 cm high, and you want 40 to 53.",
    "Right backrest rises only 27 cm above the seat, and you want 28.",
    "There's a gap of 10 cm along Left backrest.",
  ]
}

test "a seat of two thicknesses is uneven" {
  var plan = Example.old_cushions.plan()
  resize(edit plan, 1, :length, 1420)
  resize(edit plan, 4, :width, 600)
  resize(edit plan, 4, :thickness, 100)
  move(edit plan, :day, 4, 2120, 1200)
  expect said(plan, :day) == ["Left bench is uneven by 2 cm."]
}

test "a cushion that's too long for its locker is named" {
  var plan = Example.old_cushions.plan()
  stow(edit plan, :day, 3)
  expect said(plan, :day) == [
    "Left backrest has no cushion.",
    "Left back (D) is too big for Over the cab, which is 110 × 50 × 25 cm.",
  ]
}

test "a sleeper who is taller than the bed is told so" {
  var plan = Example.dinette.plan()
  plan.sleepers[1].height = 1951
  expect said(plan, :night) == ["Alan hangs over the edge of the bed."]
}

test "any plan that can be saved is reviewed, and a check that fails says why" (
  plan: Plan,
  time: Time,
) {
  for check in Review(plan, time).checks {
    expect (check.verdict is :bad) == not check.findings.is_empty()
  }
}
