// Designs cushions for the usual kinds of van, in many sizes.
import random
import ../../testing/builders { AnyPlan }
import ../../testing/vans { add_locker, fixture }
import ../choices { Sleeper }
import ../measures { Outline }
import ../plan { Plan }
import ../review
import ../van { Fixture, Kind, Platform, Van }
import ./answer { Answer }
import ./offer { Command }
import ./shortlist { rank_of }

pub type Shape = one_bench | along | across | l_shape | u_shape

// Its bed is level, and any backrests that meet either overlap or butt. It has no locker.
pub fn usual_van(shape: Shape, edit rng: random.Rng) -> Plan {
  (length, depth) = (1850 + 10 * rng.below(20), 560 + 10 * rng.below(10))
  width = if shape is :along | :u_shape {
    1600 + 10 * rng.below(31)
  } else {
    1200 + 10 * rng.below(40)
  }

  (rear, left) = (length - depth, width - depth)
  (side_seat, side_back) = (length - depth * rng.below(2), length - 120 * rng.below(2))
  rear_bench = [
    fixture(:seat, "Rear", rear, 0, depth, width),
    fixture(:backrest, "Rear back", length - 120, 0, 120, width),
  ].list()
  fixtures = match shape {
    :one_bench => bench(length - 300 * rng.below(3), length, 0, 0, depth)
    :along => bench(length, length, 0, 0, depth) + bench(length, length, left, width - 120, depth)
    :across => [
      fixture(:seat, "Front", 0, 0, depth, width),
      fixture(:backrest, "Front back", 0, 0, 120, width),
    ].list() + rear_bench
    :l_shape => bench(side_seat, side_back, 0, 0, depth, has_corner: true) + rear_bench
    :u_shape => bench(side_seat, side_back, 0, 0, depth, has_corner: true)
      + rear_bench
      + bench(side_seat, side_back, left, width - 120, depth, has_corner: true)
  }

  platform = Platform { outline: Outline { x: 0, y: 0, length, width }, height: 380 }
  var plan = Plan(Van { length: 2600, width: 1900, platform, fixtures })
  plan.sleepers = [
    Sleeper { name: "Jean", height: 1550 + 10 * rng.below(20), across: 250 + 10 * rng.below(12) },
    Sleeper {
      name: "Alan",
      height: 1650 + 10 * rng.below(15),
      across: width - 250 - 10 * rng.below(12),
    },
  ]
  plan.head_end = if rng.below(2) == 0 { :front } else { :rear }
  plan
}

fn bench(
  length: Int,
  back: Int,
  y: Int,
  back_y: Int,
  depth: Int,
  has_corner: Bool = false,
) -> List<Fixture> {
  [
    fixture(:seat, "Side", 0, y, length, depth),
    fixture(
      :backrest,
      "Side back",
      0,
      back_y,
      if has_corner { back } else { min(back, length) },
      120,
    ),
  ]
}

test "each usual van gets a design if it has a good locker, and every design keeps to the brief" (
  shape: Shape,
  seed: u32,
  has_one_for_each_time: Bool,
) {
  set_time_limit(2m)
  var rng = random.new(seed)
  var plan = usual_van(shape, edit rng)
  if has_one_for_each_time {
    add_locker(edit plan, 1800, 550, 380, free: :night_only)
    add_locker(edit plan, 1800, 550, 380, free: :day_only)
  } else {
    add_locker(edit plan, 1800, 550, 380)
  }

  // Only a dinette's sleepers may have their hips over the edge of a bench.
  if shape is not :across { plan.van.platform.height = 360 + 20 * rng.below(3) }
  offers = Answer(:design(120), plan).offers.map(it => it.plan)
  expect 1 <= offers.size <= 3 and offers.map(rank_of).is_sorted()
  for at, offer in offers {
    expect review.warning(offer) is none and offer.without_cushions() == plan
    expect not offers[..at].any(it => shapes_at_night(it) == shapes_at_night(offer))

    // It's ready, so none overlap.
    laid = offer.in_use(:night).map(it => it.rect())
    expect laid.all(it => plan.van.bed().contains(it))
      and laid.sum(it => it.area()) == plan.van.bed().area()
    for it in offer.cushions {
      expect it.size.thickness == 120
        or (it.spot(:night) is not none and it.size.thickness == 500 - plan.van.platform.height)
      spot = it.spot(:day) else {
        expect it.name == "Infill"
        continue
      }

      kind = if spot.lie.pose is :flat { Kind.seat } else { :backrest }
      expect plan.van.fixtures.any(
        own => own.kind == kind
          and own.name == it.name
          and own.rect().overlaps(spot.footprint(it.size))
      )
      expect if kind is :seat { it.size.thickness == 120 } else { 280 <= it.size.width <= 480 }
    }
  }
}

fn shapes_at_night(plan: Plan) -> List<(Int, Int, Int, Int)> {
  plan.in_use(:night)
    .map(it => (it.rect().left, it.rect().top, it.rect().right, it.rect().bottom))
    .sorted()
}

test "any plan at all gets an answer, and the same one each time" (
  given: AnyPlan,
  command: Command,
  has_sleepers: Bool,
) {
  set_time_limit(4m)
  var plan = given.plan()
  if not has_sleepers { plan.sleepers = [] }
  answer = Answer(command, plan)
  expect answer == Answer(command, plan) and (answer.offers.is_empty() or answer.snags.is_empty())
}
