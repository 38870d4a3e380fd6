import ../../testing/builders { add, add_locker, fixture, leave, on_edge, resize }
import ../../testing/plans {
  dinette_with_a_join, narrow_van_with_cushions, two_benches_with_backs, u_with_cushions,
}
import ./shortlist { moved_count }

fn moved(plan: Plan) -> List<Text> { plan.cushions.filter(it => it.is_moved()).map(it => it.name) }

test "the dinette's join is taken from under the hips by moving four cushions" {
  expect search(dinette_with_a_join()).plans.map(moved_count) == [4, 4, 4]
}

test "in a U, the five backs are moved, and three of them are stowed" {
  first = search(u_with_cushions()).plans[0]
  expect moved(first) == ["Rear back", "Long back", "Short back", "Long back", "Short back"]
  expect first.stowed(:night, 0).map(it => it.name) == ["Rear back", "Short back", "Short back"]
}

test "a spare cushion goes to another locker, if that makes room for one that has to be stowed" {
  var plan = two_benches_with_backs(280)
  add_locker(edit plan, 1900, 300, 120)
  add_locker(edit plan, 500, 300, 120)
  add_locker(edit plan, 1900, 100, 300)
  add(edit plan, "Spare", (500, 300, 120))
  add(edit plan, "Infill", (1900, 300, 100), day: :stowed(2))
  (plan.limits.gap, plan.limits.step) = (0, 20)
  first = search(plan).plans[0]
  expect moved(first) == ["Right back", "Left back", "Spare", "Infill"]
  expect first.cushions[3].night == :stowed(0) and first.cushions[4].night == :stowed(1)
}

test "a spare cushion isn't left overnight in a locker that's free by day only" {
  var plan = narrow_van_with_cushions()
  add(edit plan, "Spare", (400, 200, 120), night: :stowed(1))
  first = search(plan).plans[0]
  expect moved(first) == ["Right back", "Left back", "Spare"]
  expect first.stowed(:night, 1).size == 2
}

test "cushions that are off the bed are left there, and a seat may reach beyond it" {
  var plan = two_benches_with_backs(300)
  plan.van.fixtures += [
    fixture(:seat, "Cab", 100, 0, 600, 600), fixture(:backrest, "", 100, 0, 600, 120),
  ]
  plan.remove_cushion(0)
  leave(edit plan, "Long seat", (2500, 600, 120), 100, 0)
  leave(edit plan, "Cab back", (600, 300, 120), 100, 0, lie: on_edge)
  expect moved(search(plan).plans[0]) == ["Right back", "Left back"]
}

fn night_rects(plan: Plan) -> List<Rect> { bed.mattress(plan).map(it => it.rect()) }

test "a gap within the limit is left, and the offers don't differ only in where it is" {
  found = search(two_benches_with_backs(295)).plans
  expect moved(found[0]) == ["Right back", "Left back"]
  expect found.map(it => night_rects(it)[2..].map(rect => rect.top))[..2]
    == [[600, 900], [895, 600]]
}

test "a shortfall that's over the limit is shared among the joins, if they can take it" {
  expect moved(search(two_benches_with_backs(each(285, 280))).plans[0])
    == ["Right back", "Left back"]
  var plan = two_benches_with_backs(280)
  plan.limits.gap = 6
  expect moved(search(plan).plans[0]).size > 2
  plan.limits.gap = each(0, 3)
  expect search(plan).plans.is_empty()
}

test "a cupboard may take as much of the bed as the gap limit, but no more" {
  var plan = two_benches_with_backs(300)
  resize(edit plan, 2, :length, 1890)
  resize(edit plan, 3, :length, 1890)
  plan.van.fixtures.push(fixture(:cupboard, "", 100, 600, 610, 600))
  expect moved(search(plan).plans[0]) == ["Right back", "Left back"]
  plan.van.fixtures[4].outline.length = 611
  expect search(plan).plans.is_empty()
}

test "26 cushions are rearranged, whether or not they quite meet" {
  var plan = two_benches_with_backs(300)
  plan.remove_cushion(3)
  plan.van.fixtures.pop()
  add_locker(edit plan, 2000, 1000, 500)
  shortfall = each(0, 4)
  for _ in 0..20 { add(edit plan, "Infill", (190 - shortfall, 150, 120)) }
  for _ in 0..3 { add(edit plan, "Spare", (410, 410, 120)) }

  expect moved_count(search(plan).plans[0]) == 21
}
