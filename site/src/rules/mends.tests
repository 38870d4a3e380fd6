import ../testing/builders { move, resize, set_free }
import ../testing/plans { across_the_aisle, bench_with_back, cab_seats, dinette_at }
import ./examples { Example }
import ./measures { Outline }
import ./van { Locker }

fn labels(plan: Plan, time: Time) -> List<Text> {
  Review(plan, time).findings().map(it => suggest(plan, time, it.subject)?.label else "none")
}

test "a cushion isn't lengthened if it would no longer fit its locker" {
  var plan = Example.old_cushions.plan()
  expect labels(plan, :night)[0] == "Make Infill (E) 60 cm long"
  plan.set_locker(0, Locker { ..plan.lockers[0], length: 590 })
  expect labels(plan, :night)[0] == "Make Left back (D) 142 cm long"
}

test "a back cushion isn't lengthened to fill the bed if it would then stick out" {
  var plan = bench_with_back(1250, back_length: 1250)
  plan.van.platform.outline = Outline { x: 0, y: 1200, length: 1800, width: 300 }
  move(edit plan, :night, 1, 0, 1200)
  expect labels(plan, :night) == ["Add a cushion of 55 × 30 × 12 cm"]
}

test "a gap that no neighbour can close gets a cushion of its own" {
  var plan = Example.dinette.plan()
  plan.remove_cushion(4)
  expect labels(plan, :night) == ["Add a cushion of 125 × 20 × 12 cm"]
}

test "an infill is suggested only if there's a locker for it by day" {
  var plan = Example.dinette.plan()
  plan.remove_cushion(4)
  set_free(edit plan, 0, :night_only)
  expect labels(plan, :night) == ["none"]

  plan.add_locker(Locker { ..cab_seats, free: :day_only })
  mend = suggest(plan, :night, Review(plan, :night).findings()[0].subject) else panic("no mend")
  mend.apply(edit plan)
  expect plan.stowed(:day, 1).size == 1 and review.warning(plan) is none
}

test "the bed isn't levelled at the cost of a seat" {
  var plan = Example.old_cushions.plan()
  expect labels(plan, :night)[1] == "Make Left back (D) 12 cm thick"
  plan.limits.least_depth = 490
  resize(edit plan, 2, :thickness, 110)
  expect labels(plan, :night)[1] == "none"
}

test "the bed isn't levelled at the cost of the storage, even if that mends a seat too" {
  var plan = dinette_at(platform: 370)
  resize(edit plan, 1, :thickness, 40)
  expect labels(plan, :night)
    == ["Make Rear seat (B) 13 cm thick and Infill (E) 13 cm thick", "none"]
  plan.set_locker(0, Locker { ..plan.lockers[0], height: 120 })
  expect labels(plan, :night) == ["none", "none"]
}

test "foam is recut for a table or a bench that's too high or too low" {
  expect labels(dinette_at(platform: 360), :night)
    == ["Make Rear seat (B) 14 cm thick and Infill (E) 14 cm thick"]
  expect labels(dinette_at(front: 350, rear: 350), :night)
    == ["Make Rear seat (B) 9 cm thick and Infill (E) 9 cm thick"]
  expect labels(dinette_at(front: 360), :night) == ["Make Front seat (A) 14 cm thick"]
  expect labels(dinette_at(front: 400), :night) == ["Make Front seat (A) 10 cm thick"]
}

test "the bed isn't levelled by cutting foam to less than the least" {
  expect labels(across_the_aisle(platform: 420, infill: 120), :night)
    == ["Make Infill (C) 8 cm thick"]
  expect labels(across_the_aisle(platform: 421, infill: 120), :night) == ["none"]
  expect labels(across_the_aisle(platform: 450, infill: 70), :night) == ["none", "none"]
}

test "a sleeper isn't moved on top of another" {
  var plan = Example.old_cushions.plan()
  expect labels(plan, :night)[2] == "Move Alan 8 cm over"
  plan.sleepers[0].across = 1570
  expect labels(plan, :night)[2] == "none"
}
