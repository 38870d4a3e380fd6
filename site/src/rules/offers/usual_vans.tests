// Designs cushions for the usual kinds of van, in many sizes.
import random
import ../../testing/builders { add_locker }
import ../../testing/generated { AnyPlan, Shape, usual_van }
import ../plan { Plan }
import ../review
import ../van { Kind }
import ./answer { Answer }
import ./offer { Command }
import ./shortlist { rank_of }

test "each usual van gets a design if it has a good locker, and every design keeps to the brief" (
  shape: Shape,
  seed: u32,
  has_one_for_each_time: Bool,
) {
  set_time_limit(2m)
  var rng = random.new(seed)
  var plan = usual_van(shape, edit rng)
  if has_one_for_each_time {
    add_locker(edit plan, 1800, 550, 380, free: :night_only)
    add_locker(edit plan, 1800, 550, 380, free: :day_only)
  } else {
    add_locker(edit plan, 1800, 550, 380)
  }

  // Only a dinette's sleepers may have their hips over the edge of a bench.
  if shape is not :across { plan.van.platform.height = 360 + 20 * rng.below(3) }
  offers = Answer(:design(120), plan).offers.map(it => it.plan)
  expect 1 <= offers.size <= 3 and offers.map(rank_of).is_sorted()
  for at, offer in offers {
    expect review.warning(offer) is none and offer.without_cushions() == plan
    expect not offers[..at].any(it => shapes_at_night(it) == shapes_at_night(offer))

    // It's ready, so none overlap.
    laid = offer.in_use(:night).map(it => it.rect())
    expect laid.all(it => plan.van.bed().contains(it))
      and laid.sum(it => it.area()) == plan.van.bed().area()
    for it in offer.cushions {
      expect it.size.thickness == 120
        or (it.spot(:night) is not none and it.size.thickness == 500 - plan.van.platform.height)
      spot = it.spot(:day) else {
        expect it.name == "Infill"
        continue
      }

      kind = if spot.lie.pose is :flat { Kind.seat } else { :backrest }
      expect plan.van.fixtures.any(
        own => own.kind == kind
          and own.name == it.name
          and own.rect().overlaps(spot.footprint(it.size))
      )
      expect if kind is :seat { it.size.thickness == 120 } else { 280 <= it.size.width <= 480 }
    }
  }
}

fn shapes_at_night(plan: Plan) -> List<(Int, Int, Int, Int)> {
  plan.in_use(:night)
    .map(it => (it.rect().left, it.rect().top, it.rect().right, it.rect().bottom))
    .sorted()
}

test "any plan at all gets an answer, and the same one each time" (
  given: AnyPlan,
  command: Command,
  has_sleepers: Bool,
) {
  set_time_limit(4m)
  var plan = given.plan()
  if not has_sleepers { plan.sleepers = [] }
  answer = Answer(command, plan)
  expect answer == Answer(command, plan) and (answer.offers.is_empty() or answer.snags.is_empty())
}
