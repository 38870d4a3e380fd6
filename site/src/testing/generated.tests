// Plans for a test to generate.
import random
import ../rules/choices { Fabric, HeadEnd, Limits, Sleeper }
import ../rules/cushion { Cushion, Place, Time }
import ../rules/measures { Outline }
import ../rules/plan { Plan }
import ../rules/van { Fixture, Locker, Platform, Van, free_lockers }
import ./builders { fixture }

// Any plan at all, for a test to generate. `stet test --js` can't generate a Plan itself, because
// of that type's claims.
pub data AnyPlan {
  van: Van,
  cushions: List<Cushion>,
  lockers: List<Locker>,
  sleepers: List<Sleeper>,
  head_end: HeadEnd,
  limits: Limits,
  fabric: Fabric,
}

pub fn AnyPlan.plan(self) -> Plan {
  var plan = Plan(@van)
  (plan.sleepers, plan.head_end, plan.limits, plan.fabric) =
    (@sleepers, @head_end, @limits, @fabric)
  for locker in @lockers { plan.add_locker(locker) }
  for it in @cushions {
    plan.put(Cushion { ..it, day: @real(it.day, :day), night: @real(it.night, :night) })
  }

  plan
}

// `Plan.put` would drop a cushion whose locker isn't there, or isn't free.
fn AnyPlan.real(self, place: Place, time: Time) -> Place {
  :stowed(locker) = place else return place
  free = free_lockers(@lockers, time)
  if free.is_empty() { place } else { :stowed(free[locker.floor_mod(free.size)]) }
}

pub type Shape = one_bench | along | across | l_shape | u_shape

// Its bed is level, and any backrests that meet either overlap or butt. It has no locker.
pub fn usual_van(shape: Shape, edit rng: random.Rng) -> Plan {
  (length, depth) = (1850 + 10 * rng.below(20), 560 + 10 * rng.below(10))
  width = if shape is :along | :u_shape {
    1600 + 10 * rng.below(31)
  } else {
    1200 + 10 * rng.below(40)
  }

  (rear, left) = (length - depth, width - depth)
  (side_seat, side_back) = (length - depth * rng.below(2), length - 120 * rng.below(2))
  rear_bench = [
    fixture(:seat, "Rear", rear, 0, depth, width),
    fixture(:backrest, "Rear back", length - 120, 0, 120, width),
  ].list()
  fixtures = match shape {
    :one_bench => bench(length - 300 * rng.below(3), length, 0, 0, depth)
    :along => bench(length, length, 0, 0, depth) + bench(length, length, left, width - 120, depth)
    :across => [
      fixture(:seat, "Front", 0, 0, depth, width),
      fixture(:backrest, "Front back", 0, 0, 120, width),
    ].list() + rear_bench
    :l_shape => bench(side_seat, side_back, 0, 0, depth, has_corner: true) + rear_bench
    :u_shape => bench(side_seat, side_back, 0, 0, depth, has_corner: true)
      + rear_bench
      + bench(side_seat, side_back, left, width - 120, depth, has_corner: true)
  }

  platform = Platform { outline: Outline { x: 0, y: 0, length, width }, height: 380 }
  var plan = Plan(Van { length: 2600, width: 1900, platform, fixtures })
  plan.sleepers = [
    Sleeper { name: "Jean", height: 1550 + 10 * rng.below(20), across: 250 + 10 * rng.below(12) },
    Sleeper {
      name: "Alan",
      height: 1650 + 10 * rng.below(15),
      across: width - 250 - 10 * rng.below(12),
    },
  ]
  plan.head_end = if rng.below(2) == 0 { :front } else { :rear }
  plan
}

fn bench(
  length: Int,
  back: Int,
  y: Int,
  back_y: Int,
  depth: Int,
  has_corner: Bool = false,
) -> List<Fixture> {
  [
    fixture(:seat, "Side", 0, y, length, depth),
    fixture(
      :backrest,
      "Side back",
      0,
      back_y,
      if has_corner { back } else { min(back, length) },
      120,
    ),
  ]
}
