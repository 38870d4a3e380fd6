import ./examples { Example }
import ./helpers { move, resize, standing }

test "the examples' cushions are all where they could be" {
  plan = each(Example.old_cushions, Example.dinette, Example.empty).plan()
  expect misfits(plan, each(Time.day, Time.night)).is_empty()
}

test "two cushions can't share a place on the bed" {
  var plan = Example.old_cushions.plan()
  move(edit plan, :night, 2, 700, 550)
  expect misfits(plan, :night)
    == [Misfit { letter: 2, fault: :overlaps(0), area: Rect.at(700, 550, 1900, 50) }]
}

test "a seat cushion may overhang by the gap limit and no more" {
  var plan = Example.old_cushions.plan()
  move(edit plan, :day, 0, 700, 10)
  expect misfits(plan, :day).is_empty()

  move(edit plan, :day, 0, 700, 11)
  expect misfits(plan, :day)
    == [Misfit { letter: 0, fault: :unsupported, area: Rect.at(700, 600, 1900, 11) }]
}

test "the platform holds a cushion up only at night" {
  var plan = Example.old_cushions.plan()
  move(edit plan, :day, 4, 700, 900)
  expect misfits(plan, :day).map(it => it.fault) == [:unsupported]
}

test "a cushion can't go through a wall or a cupboard, or stand by itself" {
  var plan = Example.old_cushions.plan()
  move(edit plan, :day, 0, 701, 0)
  move(edit plan, :day, 2, 699, 0, lie: standing)
  move(edit plan, :day, 3, 1300, 1600, lie: standing)
  expect misfits(plan, :day).map(it => it.fault) == [:through_wall, :in_cupboard, :no_backrest]
}

test "a backrest can't be left standing on the bed" {
  var plan = Example.old_cushions.plan()
  move(edit plan, :night, 2, 700, 0, lie: standing)
  expect misfits(plan, :night).map(it => it.fault) == [:stands_on_bed]
}

test "a back cushion needs its middle over the seat cushion, or else over the bench" {
  var plan = Example.old_cushions.plan()
  resize(edit plan, 0, :width, 540)
  move(edit plan, :day, 0, 700, 60)
  expect misfits(plan, :day).is_empty()
  move(edit plan, :day, 0, 700, 61)
  expect misfits(plan, :day).map(it => it.fault) == [:would_topple]

  plan.remove_cushion(0)
  for (from_wall, faults) in [(60, 0), (61, 1), (119, 1), (120, 0)] {
    plan.van.fixtures[0].outline.y = from_wall
    expect misfits(plan, :day).count(it => it.fault is :would_topple) == faults
  }
}

test "a back cushion is steady across the slot between two seat cushions" {
  var plan = Example.old_cushions.plan()
  resize(edit plan, 0, :length, 945)
  resize(edit plan, 1, :length, 945)
  move(edit plan, :day, 1, 1655, 0)
  expect misfits(plan, :day).is_empty()
}
