// A plan that may be offered in place of another. The searches only propose, and this decides.
import ../bed
import ../choices { Sleeper }
import ../comfort
import ../cushion { Cushion }
import ../gaps
import ../geometry { Rect }
import ../hips
import ../measures { Length }
import ../plan { Plan }
import ../review
import ../seating
import ../spread { Spread }
import ../van { Fixture, Van }
import ./dressing { most_extra_rise }
import ./new_cushions { least_side }

pub type Command = rearrange | design(thickness: Length)

// `basis` is the plan that it was worked out from.
pub type Offer { pub readonly command: Command, pub readonly basis: Plan, pub readonly plan: Plan }
  claim review.is_ready(@plan)
  claim has_same_setting(@plan, @basis)
  claim match @command {
    :rearrange => is_rearranged(@plan, @basis)
    :design(thickness) => is_designed(@plan, thickness)
  }
  // Nobody is asked to order foam and a zipped cover that are under 10 cm long or wide.
  claim if @command is :design(_) {
    every it in @plan.cushions { it.size.length >= 100 and it.size.width >= 100 }
  }

// Whether two plans differ in nothing but their cushions.
pub spec fn has_same_setting(a: Plan, b: Plan) -> Bool {
  a.van == b.van
    and a.lockers == b.lockers
    and a.sleepers == b.sleepers
    and a.head_end == b.head_end
    and a.limits == b.limits
    and a.fabric == b.fabric
}

// Whether every cushion is as it was, but for its place at night. Unless nothing has changed, each
// is then stowed, left where it is by day, or laid within the bed.
pub spec fn is_rearranged(plan: Plan, basis: Plan) -> Bool {
  if plan.cushions == basis.cushions { return true }
  plan.cushions.size == basis.cushions.size and every at, now in plan.cushions {
    now == Cushion { ..basis.cushions[at], night: now.night } and match now.night {
      :stowed(_) => true
      :in_use(spot) => now.night == now.day
        or (spot.lie.pose is :flat and plan.van.bed().contains(spot.footprint(now.size)))
    }
  }
}

// Whether no bare place on the bed has room for a cushion of 10 × 10 cm, the highest bench has the
// chosen foam, and no back rises more than 20 cm above its least.
pub spec fn is_designed(plan: Plan, thickness: Int) -> Bool {
  (every x: Int, y: Int {
    not gaps.drops_through(x, y, plan.van.bed(), bed.mattress(plan).map(it => it.rect()), 99)
  })
    and every it in plan.van.fixtures {
      every mm: Int {
        (if is_highest_bench(plan.van, it) and comfort.is_foam(plan, it.rect(), mm) {
          mm == thickness
        })
          and if it.kind is :backrest and comfort.is_rise(plan, it.rect(), mm) {
            mm <= it.height + 200
          }
      }
    }
}

fn is_highest_bench(van: Van, fixture: Fixture) -> Bool {
  claim result
    == (fixture.kind is :seat
      and every it in van.fixtures { it.kind is not :seat or it.height <= fixture.height })

  fixture.kind is :seat
    and not van.fixtures.any(it => it.kind is :seat and it.height > fixture.height)
}

pub fn Offer.of(command: Command, basis: Plan, plan: Plan) -> Offer? {
  claim if result is some(offer) {
    offer.command == command and offer.basis == basis and offer.plan == plan
  }

  // Nobody whose plan is ready is refused that very plan.
  claim if command is :rearrange and plan == basis { (result is not none) == review.is_ready(plan) }

  if plan.without_cushions() != basis.without_cushions() { return none }
  obeys = match command {
    :rearrange => only_moves(plan, basis)
    :design(thickness) => follows_brief(plan, thickness)
  }

  if not obeys or not review.faults(plan).is_empty() { return none }
  Offer { command, basis, plan }
}

// Nobody takes an offer and is then warned off it, or finds a join under their hips after all.
pub proof fn lets_them_sleep(offer: Offer, sleeper: Sleeper) {
  require offer.basis.sleepers.has(sleeper)
  claim review.warning(offer.plan) is none and hips.joins(offer.plan, sleeper).is_empty()
}

// Nor does anyone rearrange their cushions, and then have to buy foam or move a seat by day.
pub proof fn needs_nothing_new(offer: Offer, was: Cushion) {
  require offer.command is :rearrange and offer.basis.cushions.has(was)
  claim offer.plan.has_only_moved(was, :night)
  claim offer.plan.cushions.size == offer.basis.cushions.size
}

fn only_moves(plan: Plan, basis: Plan) -> Bool {
  claim result == is_rearranged(plan, basis)

  if plan.cushions == basis.cushions { return true }
  if plan.cushions.size != basis.cushions.size { return false }
  for at, now in plan.cushions {
    if now != basis.cushions[at].placed(:night, now.night) { return false }
    if now.is_moved() and not is_laid_or_stowed(now, plan.van.bed()) { return false }
  }

  true
}

fn is_laid_or_stowed(cushion: Cushion, bed: Rect) -> Bool {
  spot = cushion.spot(:night) else return true
  spot.lie.pose is :flat and bed.contains(spot.footprint(cushion.size))
}

fn follows_brief(plan: Plan, thickness: Int) -> Bool {
  claim if result { is_designed(plan, thickness) }

  plan.cushions.all(it => min(it.size.length, it.size.width) >= least_side)
    and gaps.find(plan.van.bed(), bed.mattress(plan).map(it => it.rect()), least_side - 1)
      .is_empty()
    and plan.van.fixtures.all(it => is_covered_as_asked(plan, it, thickness))
}

fn is_covered_as_asked(plan: Plan, fixture: Fixture, thickness: Int) -> Bool {
  if fixture.kind is :backrest {
    rise = seating.measure_backrest(plan, fixture).height else return false
    return rise.most <= fixture.height + most_extra_rise
  }

  not is_highest_bench(plan.van, fixture)
    or seating.measure_seat(plan, fixture).thickness == Spread { least: thickness, most: thickness }
}
