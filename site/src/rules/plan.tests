import ./examples { Example }

fn letters_in_use(plan: Plan, time: Time) -> List<Int> {
  plan.in_use(time).map(piece => Int(piece.cushion.letter))
}

test "the infill is stowed by day and in use at night" {
  plan = Example.old_cushions.plan()
  expect letters_in_use(plan, :day) == [0, 1, 2, 3]
  expect plan.stowed(:day, 0).map(it => it.title()) == ["Infill (E)"]
  expect letters_in_use(plan, :night) == [0, 1, 2, 3, 4]
  expect plan.stowed(:night, 0).is_empty()
}

test "a removed cushion's letter is used again, until all 26 are taken" {
  var plan = Example.old_cushions.plan()
  plan.remove_cushion(1)
  expect plan.free_letter() == 1
  while plan.free_letter() is some(letter) { plan.put(Cushion { ..plan.cushions[0], letter }) }

  expect plan.cushions.size == 26
}

test "a locker can go only when it's empty, and the others keep what they hold" {
  var plan = Example.old_cushions.plan()
  plan.add_locker(Locker { name: "Boot", length: 500, width: 500, height: 500 })
  plan.remove_locker(0)
  expect plan.lockers.size == 2

  plan.put(plan.cushions[4].placed(:day, :stowed(1)))
  plan.remove_locker(0)
  expect plan.lockers.map(it => it.title()) == ["Boot"]
  expect plan.stowed(:day, 0).map(it => it.title()) == ["Infill (E)"]
}

test "every example reads back as it was saved" {
  plan = each(Example.old_cushions, Example.dinette, Example.empty).plan()
  expect json.try_decode<Plan>(json.encode(plan)) == plan
}

test "a file is refused if it has a cushion twice, or stows one nowhere" {
  saved = json.encode(Example.old_cushions.plan())
  expect json.try_decode<Plan>(saved.replace(`"letter":1`, `"letter":0`)) is none
  expect json.try_decode<Plan>(saved.replace(`"stowed":0`, `"stowed":1`)) is none
}
