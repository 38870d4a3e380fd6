// Tries both searches on vans and cushions whose measures are a little out of line.
import random
import ../../testing/builders { add_locker, move, resize }
import ../../testing/generated { Shape, usual_van }
import ../gaps
import ../measures { nearest_offset }
import ../plan { Plan }
import ../review
import ../van { Availability }
import ./answer { Answer }

// Nothing, a few millimetres, or anything up to 12 cm.
fn oddment(edit rng: random.Rng) -> Int { rng.below([1, 1, 1, 13, 121][rng.below(5)]) }

// A usual van as a tape measure would find it, with nothing quite in line, and with any lockers.
fn measured_van(seed: u32) -> Plan {
  var rng = random.new(seed)
  var plan = usual_van(Shape.all[rng.below(5)], edit rng)
  rise = 250 + 10 * rng.below(13)
  for edit it in plan.van.fixtures {
    if it.kind is :backrest { it.height = rise }
    if it.outline.length > it.outline.width {
      it.outline.length -= oddment(edit rng)
    } else {
      it.outline.width -= oddment(edit rng)
    }
  }

  plan.van.platform.height = [360, 380, 380, 400][rng.below(4)]
  plan.limits.gap = [0, 10, 10, 10, 30, 100][rng.below(6)]
  for _ in 0..1 + rng.below(2) {
    add_locker(
      edit plan,
      600 + 50 * rng.below(26),
      400 + 10 * rng.below(26),
      250 + 50 * rng.below(4),
      free: Availability.all[rng.below(5) % 3],
    )
  }

  plan
}

test "however a van measures, no design has a sliver, or a bare place that a cushion would fill" (
  seed: u32,
) {
  set_time_limit(2m)
  plan = measured_van(seed)
  var with_slots = List<Int>(), without = List<Int>()
  for offer in Answer(:design(120), plan).offers {
    expect offer.plan.cushions.all(it => min(it.size.length, it.size.width) >= 100)
    bare = gaps.find(plan.van.bed(), offer.plan.in_use(:night).map(it => it.rect()), 0)
    expect bare.all(it => min(it.length(), it.width()) <= min(plan.limits.gap, 99))
    count = offer.plan.cushions.size
    if bare.is_empty() { without.push(count) } else { with_slots.push(count) }
  }

  // A slot is only left to save a cushion.
  expect with_slots.all(fewer => without.all(more => fewer < more))
}

// Moves one cushion a little at night, or makes it a little larger.
fn jog(edit plan: Plan, edit rng: random.Rng) {
  it = copy plan.cushions[rng.below(plan.cushions.size)]
  spot = it.spot(:night) else return
  (x, y) = (nearest_offset(spot.x + rng.below(11) - 5), nearest_offset(spot.y + rng.below(11) - 5))
  match rng.below(4) {
    0 => move(edit plan, :night, it.letter, x, spot.y, lie: spot.lie)
    1 => move(edit plan, :night, it.letter, spot.x, y, lie: spot.lie)
    2 => resize(edit plan, it.letter, :length, it.size.length + rng.below(10))
    else => resize(edit plan, it.letter, :width, it.size.width + rng.below(10))
  }
}

test "a plan that's ready gets an offer, however it came to be" (seed: u32) {
  set_time_limit(2m)
  var rng = random.new(seed)
  var plan = copy (Answer(:design(120), measured_van(seed)).offers.last() else return).plan
  for _ in 0..30 {
    var next = copy plan
    jog(edit next, edit rng)
    if review.warning(next) is none { plan = next }
  }

  expect not Answer(:rearrange, plan).offers.is_empty()
}
