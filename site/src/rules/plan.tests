import ../testing/builders { set_free, stow }
import ../testing/plans { cab_seats }
import ./examples { Example }

fn letters_in_use(plan: Plan, time: Time) -> List<Int> {
  plan.in_use(time).map(piece => Int(piece.cushion.letter))
}

test "the infill is stowed by day and in use at night" {
  plan = Example.old_cushions.plan()
  expect letters_in_use(plan, :day) == [0, 1, 2, 3]
  expect plan.stowed(:day, 0).map(it => it.title()) == ["Infill (E)"]
  expect letters_in_use(plan, :night) == [0, 1, 2, 3, 4]
  expect plan.stowed(:night, 0).is_empty()
}

test "a removed cushion's letter is used again, until all 26 are taken" {
  var plan = Example.old_cushions.plan()
  plan.remove_cushion(1)
  expect plan.free_letter() == 1
  while plan.free_letter() is some(letter) { plan.put(Cushion { ..plan.cushions[0], letter }) }

  expect plan.cushions.size == 26
}

test "a locker can go only when it's empty, and the others keep what they hold" {
  var plan = Example.old_cushions.plan()
  plan.add_locker(Locker { name: "Boot", length: 500, width: 500, height: 500 })
  plan.remove_locker(0)
  expect plan.lockers.size == 2

  plan.put(plan.cushions[4].placed(:day, :stowed(1)))
  plan.remove_locker(0)
  expect plan.lockers.map(it => it.title()) == ["Boot"]
  expect plan.stowed(:day, 0).map(it => it.title()) == ["Infill (E)"]
}

test "every example reads back as it was saved" {
  plan = each(Example.old_cushions, Example.dinette, Example.empty).plan()
  expect json.try_decode<Plan>(json.encode(plan)) == plan
}

test "a file is refused if it has a cushion twice, or stows one nowhere" {
  saved = json.encode(Example.old_cushions.plan())
  expect json.try_decode<Plan>(saved.replace(`"letter":1`, `"letter":0`)) is none
  expect json.try_decode<Plan>(saved.replace(`"stowed":0`, `"stowed":1`)) is none
}

test "a cushion goes in a locker only when that's free" {
  var plan = Example.dinette.plan()
  set_free(edit plan, 0, :day_only)
  plan.add_locker(cab_seats)
  (time, at, is_free) =
    each((Time.day, 0, true), (Time.day, 1, false), (Time.night, 0, false), (Time.night, 1, true))
  before = copy plan
  plan.put(plan.cushions[2].placed(time, :stowed(at)))
  expect if is_free { plan.cushions[2].place(time) == :stowed(at) } else { plan == before }
}

test "a locker stays free at any time when it holds a cushion" {
  var plan = Example.dinette.plan()
  plan.set_locker(0, Locker { ..plan.lockers[0], free: :night_only })
  expect plan == Example.dinette.plan()

  stow(edit plan, :night, 2)
  plan.set_locker(0, Locker { ..plan.lockers[0], free: :day_only })
  expect plan.lockers[0].free is :day_and_night
  expect Availability.all.map(free => plan.shut_out_by(0, free).map(it => it.name))
    == [[], ["Front back"], ["Infill"]]
}

test "a file keeps when each locker is free, and is refused if it stows a cushion at another time" {
  var plan = Example.dinette.plan()
  set_free(edit plan, 0, :day_only)
  plan.add_locker(cab_seats)
  saved = json.encode(plan)
  expect json.try_decode<Plan>(saved) == plan
  expect json.try_decode<Plan>(saved.replace(`"stowed":0`, `"stowed":1`)) is none
}
