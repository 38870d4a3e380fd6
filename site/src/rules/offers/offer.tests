import ../../testing/builders { cushion_of, move, resize, turned, turned_on_edge }
import ../examples { Example }

fn is_offered(plan: Plan) -> Bool {
  Offer.of(:rearrange, Example.dinette.plan(), plan) is not none
}

test "a ready plan that only moves cushions at night can be offered" {
  var plan = Example.dinette.plan()
  move(edit plan, :night, 4, 700, 0, lie: turned)
  expect not is_offered(plan)
  move(edit plan, :night, 0, 900, 0, lie: turned)
  expect is_offered(plan)
}

test "a ready plan isn't offered if anything else has changed" {
  var plan = Example.dinette.plan()
  match each(0..8) {
    0 => plan.limits.gap = 20
    1 => plan.fabric.seam = 20
    2 => _ = plan.sleepers.pop()
    3 => plan.van.length = 2800
    4 => plan.add_locker(copy plan.lockers[0])
    5 => resize(edit plan, 4, :width, 195)
    6 => plan.put(Cushion { ..cushion_of(plan, 4), name: "Other" })
    else => move(edit plan, :day, 2, 705, 0, lie: turned_on_edge)
  }

  expect review.faults(plan).is_empty() and not is_offered(plan)
}
