// Designs cushions for the usual kinds of van, in many sizes.
import random
import ../choices { Sleeper }
import ../gaps
import ../helpers { AnyPlan, move, resize }
import ../measures { Outline, nearest_offset }
import ../plan { Plan }
import ../review
import ../van { Availability, Fixture, Kind, Platform, Van }
import ./answer { Answer }
import ./offer { Command }
import ./shortlist { rank_of }
import ./vans { add_locker, fixture }

type Shape = one_bench | along | across | l_shape | u_shape

// Its bed is level, and any backrests that meet either overlap or butt. It has no locker.
fn usual_van(shape: Shape, edit rng: random.Rng) -> Plan {
  (length, depth) = (1850 + 10 * rng.below(20), 560 + 10 * rng.below(10))
  width = if shape is :along | :u_shape {
    1600 + 10 * rng.below(31)
  } else {
    1200 + 10 * rng.below(40)
  }

  (rear, left) = (length - depth, width - depth)
  (side_seat, side_back) = (length - depth * rng.below(2), length - 120 * rng.below(2))
  rear_bench = [
    fixture(:seat, "Rear", rear, 0, depth, width),
    fixture(:backrest, "Rear back", length - 120, 0, 120, width),
  ].list()
  fixtures = match shape {
    :one_bench => bench(length - 300 * rng.below(3), length, 0, 0, depth)
    :along => bench(length, length, 0, 0, depth) + bench(length, length, left, width - 120, depth)
    :across => [
      fixture(:seat, "Front", 0, 0, depth, width),
      fixture(:backrest, "Front back", 0, 0, 120, width),
    ].list() + rear_bench
    :l_shape => bench(side_seat, side_back, 0, 0, depth, has_corner: true) + rear_bench
    :u_shape => bench(side_seat, side_back, 0, 0, depth, has_corner: true)
      + rear_bench
      + bench(side_seat, side_back, left, width - 120, depth, has_corner: true)
  }

  platform = Platform { outline: Outline { x: 0, y: 0, length, width }, height: 380 }
  var plan = Plan(Van { length: 2600, width: 1900, platform, fixtures })
  plan.sleepers = [
    Sleeper { name: "Jean", height: 1550 + 10 * rng.below(20), across: 250 + 10 * rng.below(12) },
    Sleeper {
      name: "Alan",
      height: 1650 + 10 * rng.below(15),
      across: width - 250 - 10 * rng.below(12),
    },
  ]
  plan.head_end = if rng.below(2) == 0 { :front } else { :rear }
  plan
}

fn bench(
  length: Int,
  back: Int,
  y: Int,
  back_y: Int,
  depth: Int,
  has_corner: Bool = false,
) -> List<Fixture> {
  [
    fixture(:seat, "Side", 0, y, length, depth),
    fixture(
      :backrest,
      "Side back",
      0,
      back_y,
      if has_corner { back } else { min(back, length) },
      120,
    ),
  ]
}

test "each usual van gets a design if it has a good locker, and every design keeps to the brief" (
  shape: Shape,
  seed: u32,
  has_one_for_each_time: Bool,
) {
  set_time_limit(2m)
  var rng = random.new(seed)
  var plan = usual_van(shape, edit rng)
  if has_one_for_each_time {
    add_locker(edit plan, 1800, 550, 380, free: :night_only)
    add_locker(edit plan, 1800, 550, 380, free: :day_only)
  } else {
    add_locker(edit plan, 1800, 550, 380)
  }

  // Only a dinette's sleepers may have their hips over the edge of a bench.
  if shape is not :across { plan.van.platform.height = 360 + 20 * rng.below(3) }
  offers = Answer(:design(120), plan).offers.map(it => it.plan)
  expect 1 <= offers.size <= 3 and offers.map(rank_of).is_sorted()
  for at, offer in offers {
    expect review.warning(offer) is none and offer.without_cushions() == plan
    expect not offers[..at].any(it => shapes_at_night(it) == shapes_at_night(offer))

    // It's ready, so none overlap.
    laid = offer.in_use(:night).map(it => it.rect())
    expect laid.all(it => plan.van.bed().contains(it))
      and laid.sum(it => it.area()) == plan.van.bed().area()
    for it in offer.cushions {
      expect it.size.thickness == 120
        or (it.spot(:night) is not none and it.size.thickness == 500 - plan.van.platform.height)
      spot = it.spot(:day) else {
        expect it.name == "Infill"
        continue
      }

      kind = if spot.lie.pose is :flat { Kind.seat } else { :backrest }
      expect plan.van.fixtures.any(
        own => own.kind == kind
          and own.name == it.name
          and own.rect().overlaps(spot.footprint(it.size))
      )
      expect if kind is :seat { it.size.thickness == 120 } else { 280 <= it.size.width <= 480 }
    }
  }
}

// Nothing, a few millimetres, or anything up to 12 cm.
fn oddment(edit rng: random.Rng) -> Int { rng.below([1, 1, 1, 13, 121][rng.below(5)]) }

// A usual van as a tape measure would find it, with nothing quite in line, and with any lockers.
pub fn measured_van(seed: u32) -> Plan {
  var rng = random.new(seed)
  var plan = usual_van(Shape.all[rng.below(5)], edit rng)
  rise = 250 + 10 * rng.below(13)
  for edit it in plan.van.fixtures {
    if it.kind is :backrest { it.height = rise }
    if it.outline.length > it.outline.width {
      it.outline.length -= oddment(edit rng)
    } else {
      it.outline.width -= oddment(edit rng)
    }
  }

  plan.van.platform.height = [360, 380, 380, 400][rng.below(4)]
  plan.limits.gap = [0, 10, 10, 10, 30, 100][rng.below(6)]
  for _ in 0..1 + rng.below(2) {
    add_locker(
      edit plan,
      600 + 50 * rng.below(26),
      400 + 10 * rng.below(26),
      250 + 50 * rng.below(4),
      free: Availability.all[rng.below(5) % 3],
    )
  }

  plan
}

test "however a van measures, no design has a sliver, or a bare place that a cushion would fill" (
  seed: u32,
) {
  set_time_limit(2m)
  plan = measured_van(seed)
  var with_slots = List<Int>(), without = List<Int>()
  for offer in Answer(:design(120), plan).offers {
    expect offer.plan.cushions.all(it => min(it.size.length, it.size.width) >= 100)
    bare = gaps.find(plan.van.bed(), offer.plan.in_use(:night).map(it => it.rect()), 0)
    expect bare.all(it => min(it.length(), it.width()) <= min(plan.limits.gap, 99))
    count = offer.plan.cushions.size
    if bare.is_empty() { without.push(count) } else { with_slots.push(count) }
  }

  // A slot is only left to save a cushion.
  expect with_slots.all(fewer => without.all(more => fewer < more))
}

fn shapes_at_night(plan: Plan) -> List<(Int, Int, Int, Int)> {
  plan.in_use(:night)
    .map(it => (it.rect().left, it.rect().top, it.rect().right, it.rect().bottom))
    .sorted()
}

test "any plan at all gets an answer, and the same one each time" (
  given: AnyPlan,
  command: Command,
  has_sleepers: Bool,
) {
  set_time_limit(4m)
  var plan = given.plan()
  if not has_sleepers { plan.sleepers = [] }
  answer = Answer(command, plan)
  expect answer == Answer(command, plan) and (answer.offers.is_empty() or answer.snags.is_empty())
}

// Moves one cushion a little at night, or makes it a little larger.
fn jog(edit plan: Plan, edit rng: random.Rng) {
  it = copy plan.cushions[rng.below(plan.cushions.size)]
  spot = it.spot(:night) else return
  (x, y) = (nearest_offset(spot.x + rng.below(11) - 5), nearest_offset(spot.y + rng.below(11) - 5))
  match rng.below(4) {
    0 => move(edit plan, :night, it.letter, x, spot.y, lie: spot.lie)
    1 => move(edit plan, :night, it.letter, spot.x, y, lie: spot.lie)
    2 => resize(edit plan, it.letter, :length, it.size.length + rng.below(10))
    else => resize(edit plan, it.letter, :width, it.size.width + rng.below(10))
  }
}

test "a plan that's ready gets an offer, however it came to be" (seed: u32) {
  set_time_limit(2m)
  var rng = random.new(seed)
  var plan = copy (Answer(:design(120), measured_van(seed)).offers.last() else return).plan
  for _ in 0..30 {
    var next = copy plan
    jog(edit next, edit rng)
    if review.warning(next) is none { plan = next }
  }

  expect not Answer(:rearrange, plan).offers.is_empty()
}
