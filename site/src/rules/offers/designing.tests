import ../../testing/builders { add_locker }
import ../../testing/vans {
  l_with_a_long_backrest, l_with_a_short_back, narrow_van, one_bench, two_benches, u_shape,
}
import ../cushion { Time }
import ../examples { Example }
import ../order
import ./shortlist { moved_count }

fn sizes(plan: Plan) -> List<Text> { plan.cushions.map(it => "{it.name}: {it.size.text()}") }
fn thicknesses(plan: Plan) -> List<Int> { plan.cushions.map(it => Int(it.size.thickness)) }

fn stowed_count(plan: Plan, time: Time) -> Int {
  plan.cushions.count(it => it.place(time) is :stowed(_))
}

test "the dinette needs only four cushions, with their join clear of the hips" {
  first = search(Example.dinette.plan(), 120).plans[0]
  expect sizes(first) == [
    "Front bench: 125 × 60 × 12 cm",
    "Rear bench: 125 × 60 × 12 cm",
    "Front backrest: 125 × 34.6 × 12 cm",
    "Rear backrest: 125 × 45.4 × 12 cm",
  ]
  expect order.litres(first.cushions) == "300 litres" and moved_count(first) == 2
  expect Time.all.all(time => stowed_count(first, time) == 0)
}

test "two benches' backs fill the aisle" {
  first = search(two_benches(), 120).plans[0]
  expect thicknesses(first) == [120, 120, 120, 120] and moved_count(first) == 2
  expect order.litres(first.cushions) == "411 litres"
}

test "the backs are thinner over a higher platform, and thicker over a lower one" {
  expect thicknesses(search(two_benches(platform: 400), 120).plans[0]) == [120, 120, 100, 100]
  expect thicknesses(search(two_benches(platform: 360), 120).plans[0]) == [120, 120, 140, 140]
  expect search(two_benches(platform: 440), 120).plans.is_empty()
  expect thicknesses(search(two_benches(platform: 440), 140).plans[0]) == [140, 140, 80, 80]
}

test "one bench needs infills, and a locker for them" {
  var plan = one_bench()
  expect search(plan, 120).plans.is_empty()
  add_locker(edit plan, 1000, 450, 250)
  first = search(plan, 120).plans[0]
  expect first.cushions.size == 4 and stowed_count(first, :day) == 2
}

test "a U takes no more than eight, and its backs are used on the bed since that saves foam" {
  first = search(u_shape(), 120).plans[0]
  expect first.cushions.size <= 8 and first.cushions.all(it => it.name != "Infill")
}

test "a seat is moved if its edge would be under someone's hips" {
  var plan = two_benches()
  (plan.sleepers[0].across, plan.sleepers[1].across) = (600, 1200)
  expect search(plan, 120).plans.map(it => (it.cushions.size, moved_count(it)))[0] == (4, 4)
}

test "infills go where it's free by day, and a spare back where it's free at night" {
  (van, time, locker) = each((one_bench(), Time.day, 1), (narrow_van(), Time.night, 0))
  var plan = van
  add_locker(edit plan, 1950, 500, 250, free: :night_only)
  add_locker(edit plan, 1950, 500, 250, free: :day_only)
  expect search(plan, 120).plans[0].stowed(time, locker).size == 1
}

fn slivers(plans: [Plan]) -> List<Text> {
  plans
    .flat_map(it => it.cushions)
    .filter(it => it.size.length < 100 or it.size.width < 100)
    .map(it => it.size.text())
}

fn bare_places(plan: Plan) -> List<Rect> {
  gaps.find(plan.van.bed(), plan.in_use(:night).map(it => it.rect()), 0)
}

test "no back is cut so as to leave a sliver, and no strip is made up with one" {
  found = search(l_with_a_long_backrest(), 120).plans
  expect slivers(found) == [] and found[0].cushions.size <= 6
  others = search(l_with_a_short_back(), 120).plans
  expect slivers(others) == [] and not others.is_empty()
}

test "a slot within the gap limit is left bare, sooner than filled with a sliver" {
  var plan = Example.dinette.plan()
  expect search(plan, 120).plans.flat_map(bare_places) == []
  plan.van.fixtures[1].outline.width = 1240
  found = search(plan, 120).plans
  expect slivers(found) == [] and found[0].cushions.size == 4
  expect bare_places(found[0]) == [Rect.at(2100, 1240, 600, 10)]
}

test "a slot that's over the gap limit is never left, and one of exactly 10 cm gets a cushion" {
  var plan = Example.dinette.plan()
  (width, gap) = each((1239, 10), (1240, 9), (1150, 100))
  (plan.van.fixtures[1].outline.width, plan.limits.gap) = (width, gap)
  found = search(plan, 120).plans
  expect slivers(found) == [] and found.flat_map(bare_places) == []
  expect width != 1150 or sizes(found[0]).has("Infill: 60 × 10 × 12 cm")
}

test "a back is 10 cm tall, even if its backrest asks for less" {
  var plan = narrow_van()
  add_locker(edit plan, 1950, 500, 250)
  for at in [2, 3] { plan.van.fixtures[at].height = 50 }
  found = search(plan, 120).plans
  expect slivers(found) == [] and not found.is_empty()
}
