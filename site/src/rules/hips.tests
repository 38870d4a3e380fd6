import ./examples { Example }

const sleeper = Sleeper { name: "Sam", height: 1750, across: 400 }

test "the hips are measured from whichever end the head is at" {
  var plan = Example.old_cushions.plan()
  expect zone(plan, sleeper) == Rect.at(1560, 220, 300, 360)
  plan.head_end = :front
  expect zone(plan, sleeper) == Rect.at(1440, 220, 300, 360)
  plan.head_end = :right
  expect zone(plan, sleeper) == Rect.at(920, 740, 360, 300)
  plan.head_end = :left
  expect zone(plan, sleeper) == Rect.at(920, 760, 360, 300)
  expect body(plan, sleeper) == Rect.at(870, 0, 460, 1750)
}

test "a join that only reaches the edge of the hips is clear of them" {
  plan = Example.old_cushions.plan()
  expect joins(plan, Sleeper { ..sleeper, across: 420 }).is_empty()
  expect joins(plan, Sleeper { ..sleeper, across: 421 }).has(Rect.at(1560, 600, 300, 0))
}

test "a join across the body is found, and the bed's own edge is not" {
  var plan = Example.dinette.plan()
  expect joins(plan, Sleeper { ..sleeper, across: 100 }).is_empty()
  plan.head_end = :front
  expect joins(plan, sleeper).has(Rect.at(1500, 220, 0, 360))
}
