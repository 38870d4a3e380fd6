// A plan that may be offered in place of another. The searches only propose, and this decides.
import ../cushion { Cushion }
import ../geometry { Rect }
import ../plan { Plan }
import ../review

pub type Command = rearrange

// `basis` is the plan that it was worked out from.
pub type Offer { pub readonly command: Command, pub readonly basis: Plan, pub readonly plan: Plan }
  claim review.is_ready(@plan)
  claim has_same_setting(@plan, @basis)
  claim if @command is :rearrange { is_rearranged(@plan, @basis) }

// Whether two plans differ in nothing but their cushions.
pub spec fn has_same_setting(a: Plan, b: Plan) -> Bool {
  a.van == b.van
    and a.lockers == b.lockers
    and a.sleepers == b.sleepers
    and a.head_end == b.head_end
    and a.limits == b.limits
    and a.fabric == b.fabric
}

// Whether every cushion is as it was, but for its place at night.
pub spec fn is_rearranged(plan: Plan, basis: Plan) -> Bool {
  plan.cushions.size == basis.cushions.size and every at, now in plan.cushions {
    now == Cushion { ..basis.cushions[at], night: now.night } and match now.night {
      :stowed(_) => true
      :in_use(spot) => now.night == now.day
        or (spot.lie.pose is :flat and plan.van.bed().contains(spot.footprint(now.size)))
    }
  }
}

pub fn Offer.of(command: Command, basis: Plan, plan: Plan) -> Offer? {
  claim if result is some(offer) {
    offer.command == command and offer.basis == basis and offer.plan == plan
  }

  if plan.without_cushions() != basis.without_cushions() { return none }
  if not only_moves(plan, basis) or not review.faults(plan).is_empty() { return none }
  Offer { command, basis, plan }
}

pub fn only_moves(plan: Plan, basis: Plan) -> Bool {
  claim result == is_rearranged(plan, basis)

  if plan.cushions.size != basis.cushions.size { return false }
  for at, now in plan.cushions {
    if now != basis.cushions[at].placed(:night, now.night) { return false }
    if now.is_moved() and not is_laid_or_stowed(now, plan.van.bed()) { return false }
  }

  true
}

fn is_laid_or_stowed(cushion: Cushion, bed: Rect) -> Bool {
  spot = cushion.spot(:night) else return true
  spot.lie.pose is :flat and bed.contains(spot.footprint(cushion.size))
}
