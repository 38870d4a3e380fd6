// The plans that take the searches longest. test/long_offers_as_javascript.sh runs these too.
import ../../testing/builders {
  add, add_locker, fixture, leave, on_edge, resize, set_free, van_with,
}
import ../../testing/plans { with_six_tight_backs }
import ../../testing/vans { u_shape }
import ../cushion { Cushion, Spot }
import ../measures { Length }
import ../plan { Plan }
import ./answer { Answer }

fn stowed_by_day(sizes: [(Length, Length)]) -> Plan {
  var plan = van_with([])
  plan.sleepers = []
  add_locker(edit plan, 8000, 8000, 8000)
  for (length, width) in sizes { add(edit plan, "", (length, width, 120)) }

  plan
}

fn offer_count(plan: Plan) -> Int { Answer(:rearrange, plan).offers.size }
fn design_count(plan: Plan) -> Int { Answer(:design(120), plan).offers.size }

test "two large cushions that can't both be laid, and six small ones that can lie in any order" {
  set_time_limit(2m)
  plan = stowed_by_day([
    (1230, 1240), (1410, 1500), (30, 180), (230, 30), (30, 130), (30, 50), (70, 60), (30, 190),
  ])
  expect offer_count(plan) == 0
}

test "eight large cushions that never quite add up" {
  set_time_limit(2m)
  plan = stowed_by_day(List.filled_by(8, at => (700 + 31 * at, 690 - 17 * at)))
  expect offer_count(plan) == 0
}

test "seven strips that make the bed in any order, and a back that can't be stowed" {
  set_time_limit(2m)
  var plan = van_with([fixture(:backrest, "", 700, 0, 1500, 120)])
  plan.sleepers = []
  add_locker(edit plan, 1900, 1900, 900)
  for at in 0..7 {
    add(edit plan, "", (1900, if at < 6 { 230 + 10 * at } else { 270 }, 120))
  }

  leave(edit plan, "", (1500, 3000, 120), 700, 0, lie: on_edge)
  expect offer_count(plan) == 0
}

test "one mattress, and seven backs that nearly go into the lockers" {
  set_time_limit(2m)
  var plan = van_with(List.filled_by(7, at => fixture(:backrest, "", 700, 200 * at, 500 + at, 300)))
  plan.sleepers = []
  add_locker(edit plan, 1900, 1800, 120)
  add(edit plan, "Mattress", (1900, 1800, 120))
  for at in 0..7 {
    leave(edit plan, "", (500 + at, 400 + at, 130 + at), 700, 200 * at, lie: on_edge)
  }

  add_locker(edit plan, 990, 790, 390)
  expect offer_count(plan) == 0
}

test "one mattress, and seven spares that have to leave their locker and nearly go into others" {
  set_time_limit(2m)
  var plan = stowed_by_day(List.filled_by(7, at => (500 + at, 400 + at)))
  add(edit plan, "Mattress", (1900, 1800, 120))
  for it in copy plan.cushions { plan.put(it.placed(:night, :in_use(Spot { x: 0, y: 0 }))) }
  set_free(edit plan, 0, :day_only)
  for at in 0..2 {
    add_locker(edit plan, 990 + at, 790, 359 - 120 * at, free: :night_only)
  }

  expect offer_count(plan) == 0
}

test "26 cushions that never quite add up" {
  set_time_limit(2m)
  var plan = stowed_by_day(List.filled_by(26, at => (400 + 13 * at, 390 - 7 * at)))
  plan.limits.gap = 1
  plan.limits.least_foam = 100
  plan.put(Cushion { ..plan.cushions[0], size: plan.cushions[0].size.resized(:thickness, 50) })
  expect offer_count(plan) == 0
}

test "26 seats" {
  set_time_limit(2m)
  var plan = van_with([])
  plan.sleepers = []
  plan.limits.least_depth = 100
  for at in 0..26 {
    (x, y) = (700 + at % 5 * 370, at / 5 * 290)
    plan.van.fixtures.push(fixture(:seat, "", x, y, 360 - at, 280 - at))
    leave(edit plan, "", (360 - at, 280 - at, 120), x, y)
  }

  for at in 0..50 { add_locker(edit plan, 500 + at, 500, 390) }
  expect offer_count(plan) == 0 and design_count(plan) == 0
}

test "a U with many small lockers" {
  set_time_limit(2m)
  var plan = u_shape()
  plan.remove_locker(0)
  for at in 0..40 { add_locker(edit plan, 290 + at, 290, 130) }
  expect design_count(plan) > 0
}

test "a U with many small lockers, each free at only one time" {
  set_time_limit(2m)
  var plan = u_shape()
  plan.remove_locker(0)
  for at in 0..80 {
    add_locker(
      edit plan,
      290 + at / 2,
      290,
      130,
      free: if at % 2 == 0 { :day_only } else { :night_only },
    )
  }

  expect design_count(plan) > 0
}

test "a U with one tight locker" {
  set_time_limit(2m)
  var plan = u_shape()
  plan.remove_locker(0)
  add_locker(edit plan, 690, 550, 350)
  expect design_count(plan) > 0
}

test "many benches with backs" {
  set_time_limit(2m)
  var plan = van_with([])
  plan.van.length = 8000
  plan.van.width = 8000
  plan.van.platform.outline.length = 5000
  plan.van.platform.outline.width = 4000
  plan.van.platform.height = 400
  for at in 0..10 {
    (x, y) = (700 + at % 3 * 1500, at / 3 * 900)
    plan.van.fixtures += [
      fixture(:seat, "", x, y, 600 + 30 * at, 600),
      fixture(:backrest, "", x, y, 600 + 30 * at, 130),
    ]
  }

  for at in 0..200 {
    plan.van.fixtures.push(fixture(:cupboard, "", 30 * at, 7000, 20, 20))
  }

  add_locker(edit plan, 2000, 1000, 1000)
  expect design_count(plan) == 0
}

test "a full locker, and 16 infills that make very many beds with gaps" {
  set_time_limit(2m)
  var plan = with_six_tight_backs()
  add_locker(edit plan, 1960, 370, 120, free: :night_only)
  add_locker(edit plan, 2000, 1000, 1000, free: :day_only)
  resize(edit plan, 2, :width, 370)
  plan.put(plan.cushions[2].placed(:night, :stowed(2)))
  for at in 0..16 {
    add(
      edit plan,
      "",
      (240 + at % 8, 193 - at % 3, 120),
      day: :stowed(3),
      night: plan.cushions[0].night,
    )
  }

  expect offer_count(plan) > 0
}
