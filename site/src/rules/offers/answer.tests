import ../../testing/builders { add, add_locker, move, resize, set_free }
import ../../testing/plans {
  dinette_with_a_join, narrow_van_with_cushions, two_benches_with_backs, u_with_cushions,
  with_many_loose_beds, with_six_tight_backs,
}
import ../../testing/vans { one_bench, two_benches }
import ../examples { Example }
import ../review

fn obstacles(command: Command, plan: Plan) -> List<Obstacle> {
  answer = Answer(command, plan)
  expect answer.offers.is_empty()
  answer.snags.map(it => it.obstacle)
}

test "where there are offers, no obstacle is named" {
  answer = Answer(:rearrange, dinette_with_a_join())
  expect answer.offers.size == 3 and answer.snags.is_empty()
}

test "cushions that just don't add up have no obstacle to blame" {
  var plan = two_benches_with_backs(280)
  plan.limits.gap = 0
  expect obstacles(:rearrange, plan).is_empty()
}

test "sleepers who overlap or hang over the bed are named, but not those who only touch" {
  var plan = Example.dinette.plan()
  plan.sleepers[1].across = 780
  expect not Answer(:rearrange, plan).offers.is_empty()
  plan.sleepers[1].across = 779
  expect obstacles(:rearrange, plan) == [:overlap]
  plan.sleepers[1].height = 1951
  expect Answer(:rearrange, plan).snags.map(it => it.details) == [
    ["Alan overlaps Jean, as each takes 46 cm across the bed."],
    ["Alan hangs over the edge of the bed."],
  ]
}

test "a day view that fails is named, whether for a seat or for its storage" {
  var plan = Example.dinette.plan()
  if each(true, false) {
    plan.limits.most_height = 490
  } else {
    plan.set_locker(0, Locker { ..plan.lockers[0], length: 1000 })
  }

  expect obstacles(:rearrange, plan) == [:day_view]
}

test "thin foam is named where the bed needs it, whether or not it would be level" {
  var plan = two_benches_with_backs(300)
  plan.van.platform.height = each(380, 440)
  resize(edit plan, 2, :thickness, 60)
  resize(edit plan, 3, :thickness, 60)
  expect obstacles(:rearrange, plan) == [:thin_foam]
}

test "a locker that's too small is named, along with any other obstacle" {
  var plan = u_with_cushions()
  plan.set_locker(0, Locker { ..plan.lockers[0], length: 1700 })
  expect obstacles(:rearrange, plan) == [:no_storage]
  expect Answer(:rearrange, plan).snags[0].details[0]
    == "With more storage, one plan would stow foam of 180 × 30 × 12 cm, 48 × 30 × 12 cm and 48 × 30 × 12 cm by night."
  plan.sleepers[1].across = 400
  plan.limits.most_height = 490
  expect obstacles(:rearrange, plan) == [:overlap, :day_view, :no_storage]
}

test "there's nowhere to stow a back, or a spare cushion, if no locker is free at night" {
  var plan = narrow_van_with_cushions()
  set_free(edit plan, 1, :day_only)
  expect obstacles(:rearrange, plan) == [:no_storage]

  plan = two_benches_with_backs(300)
  add_locker(edit plan, 500, 500, 200, free: :day_only)
  add(edit plan, "Spare", (410, 410, 120), night: plan.cushions[0].night)
  expect obstacles(:rearrange, plan) == [:no_storage]
}

test "a design names sleepers who overlap, and ignores the cushions that there are" {
  var plan = Example.dinette.plan()
  resize(edit plan, 0, :thickness, 20)
  expect Answer(:design(120), plan).offers.map(it => it.plan)
    == Answer(:design(120), plan.without_cushions()).offers.map(it => it.plan)
  plan.sleepers[1].across = 779
  expect obstacles(:design(120), plan) == [:overlap]
}

test "a design names foam that would be too thin, whether it's chosen or levels the bed" {
  expect obstacles(:design(120), two_benches(platform: each(440, 495, 600))) == [:thin_foam]
  expect obstacles(:design(79), two_benches()) == [:thin_foam]
}

test "a design names a missing locker only if one would help" {
  var plan = one_bench()
  expect obstacles(:design(120), plan) == [:no_storage]
  plan.van.platform.height = 440
  expect obstacles(:design(120), plan) == [:thin_foam, :no_storage]

  // Hips on the step between the bench and the platform need a cushion with a step in it.
  plan.van.platform.height = 400
  plan.sleepers[0].across = 600
  expect obstacles(:design(120), plan).is_empty()
}

test "a design says why the seats wouldn't do" {
  expect Answer(:design(160), one_bench()).snags
    == [Snag { obstacle: :seats, details: ["Bench is 54 cm high, and you want 40 to 53."] }]
}

test "a ready plan whose infill overhangs the bed is offered as it is" {
  var plan = Example.dinette.plan()
  resize(edit plan, 4, :length, 1255)
  expect review.warning(plan) is none
  expect Answer(:rearrange, plan).offers.map(it => it.plan) == [plan]
}

test "six backs that are tightly stowed are left there, while the long one is put back" {
  ready = with_six_tight_backs()
  expect review.warning(ready) is none
  var plan = copy ready
  move(edit plan, :night, 2, 740, 600)
  answer = Answer(:rearrange, plan)
  expect answer.snags.map(it => it.obstacle) == [] and answer.offers[0].plan == ready
}

test "a bed that leaves the lockers alone is found, among very many that they have no room for" {
  answer = Answer(:rearrange, with_many_loose_beds())
  expect answer.snags == []
    and answer.offers[0].plan.cushions[2..5].map(it => it.night)
      == with_many_loose_beds().cushions[2..5].map(it => it.night)
}

test "of two backs that are alike, the one that's stowed is left there" {
  var plan = narrow_van_with_cushions()
  plan.put(plan.cushions[2].placed(:night, :stowed(1)))
  expect Answer(:rearrange, plan).offers[0].plan.stowed(:night, 1) == [plan.cushions[2]]
}

test "storage is still blamed if what's stowed now doesn't fit" {
  var plan = with_six_tight_backs()
  plan.set_locker(0, Locker { ..plan.lockers[0], height: 200 })
  expect obstacles(:rearrange, plan) == [:no_storage]
}
