// What a command comes back with: some offers, or else whatever is known to be in the way.
import ../cushion { Time }
import ../measures { Length, cm, longest, shortest }
import ../night_review
import ../plan { Plan }
import ../review { Review }
import ../van { Locker }
import ../wording { listed, too_thin }
import ./designing
import ./dressing
import ./effort { Rigour }
import ./new_cushions { Foam }
import ./offer { Command, Offer }
import ./rearranging
import ./shortlist { Shortlist, may_precede }

pub table Obstacle | title: Str {
  overlap          | "The sleepers overlap"
  overhang         | "A sleeper hangs over the bed"
  day_view         | "The day view fails a check"
  seats            | "The seats wouldn't be comfortable"
  thin_foam        | "Foam would be under your least"
  no_storage       | "There's nowhere to stow a cushion that's needed"
}

pub data Snag { obstacle: Obstacle, details: List<Text> }

pub data Answer { offers: List<Offer> = [], snags: List<Snag> = [] }

pub fn Answer.new(command: Command, plan: Plan) -> Answer {
  claim result.offers.size <= 3 and are_in_order(result.offers)
  claim every it in result.offers { it.command == command and it.basis == plan }

  snags = plain_snags(command, plan)
  if snags.is_empty() {
    offers = offers_from(search(command, plan, :usual), command, plan)
    if not offers.is_empty() { return Answer { offers } }
  }

  Answer { snags: snags + hidden_snags(command, plan, snags) }
}

spec fn are_in_order(offers: [Offer]) -> Bool {
  every later in 0..offers.size {
    every earlier in 0..later { may_precede(offers[earlier].plan, offers[later].plan) }
  }
}

fn offers_from(shortlist: Shortlist, command: Command, basis: Plan) -> List<Offer> {
  claim result.size <= 3 and are_in_order(result)
  claim every it in result { it.command == command and it.basis == basis }

  shortlist.plans.filter_map(it => Offer.of(command, basis, it))
}

fn search(command: Command, plan: Plan, rigour: Rigour) -> Shortlist {
  match command {
    :rearrange => rearranging.search(plan, rigour: rigour)
    :design(thickness) => designing.search(plan, thickness, rigour: rigour)
  }
}

// Those that rule out any offer, and can be seen without a search.
fn plain_snags(command: Command, plan: Plan) -> List<Snag> {
  overhangs = plan.sleepers.filter_map(it => night_review.overhang_finding(plan, it))
  var snags: List<Snag> = [
    Snag { obstacle: :overlap, details: night_review.overlap_findings(plan).map(it => it.text) },
    Snag { obstacle: :overhang, details: overhangs.map(it => it.text) },
  ]

  match command {
    :rearrange => snags.push(Snag {
      obstacle: :day_view,
      details: Review(plan, :day).findings().map(it => it.text),
    })
    :design(thickness) => snags += design_snags(plan, thickness)
  }

  snags.filter(it => not it.details.is_empty())
}

fn design_snags(plan: Plan, thickness: Length) -> List<Snag> {
  (foam, least) = (Foam(plan, thickness), plan.limits.least_foam)
  on_boards = foam.over(plan.van.platform.height)
  var thin = List<Text>()
  if thickness < least {
    thin.push("You chose {cm(thickness)} cm of foam, and you want at least {cm(least)}.")
  } else if on_boards < least and not plan.van.boards().is_empty() {
    room = if on_boards > 0 { "only {cm(on_boards)} cm" } else { "no room" }
    thin.push(
      "A level bed would have {room} for foam over the platform, and you want at least {cm(least)} cm."
    )
  }

  var lenient = copy plan
  lenient.limits.least_foam = shortest
  dressings = dressing.all(lenient, foam).sorted_by(it => it.faults.size)
  faults = dressings.first_items(1).flat_map(it => it.faults.map(fault => fault.text))
  [Snag { obstacle: :seats, details: faults }, Snag { obstacle: :thin_foam, details: thin }]
}

// Takes away the other obstacles, and sees whether a plan is found then, or once there's room to
// stow anything.
fn hidden_snags(command: Command, plan: Plan, known: [Snag]) -> List<Snag> {
  var eased = copy plan, snags = List<Snag>()
  if known.any(it => it.obstacle is :overlap | :overhang) { eased.sleepers = [] }
  has_thin_foam = match command {
    :rearrange => plan.cushions.any(it => it.size.thickness < plan.limits.least_foam)
    :design(_) => known.any(it => it.obstacle is :thin_foam)
  }

  if has_thin_foam { eased.limits.least_foam = shortest }

  is_worth_trying = eased != plan or not known.is_empty()
  var found = if is_worth_trying { best(command, eased) } else { none }
  if found is none {
    eased.add_locker(Locker { name: "", length: longest, width: longest, height: longest })
    found = best(command, eased)
    if found is some(roomy) { snags.push(storage_snag(roomy)) }
  }

  if command is :rearrange and thin_snag(plan, found) is some(snag) { snags.push(snag) }
  snags
}

fn best(command: Command, plan: Plan) -> Plan? { search(command, plan, :hasty).plans.first() }

fn storage_snag(roomy: Plan) -> Snag {
  needs = Time.all.filter_map(time => {
    stowed = roomy.cushions.filter(it => it.place(time) is :stowed(_))
    if stowed.is_empty() { return none }
    sizes = listed(stowed.map(it => it.size.text()))
    "With more storage, one plan would stow foam of {sizes} by {time.name}."
  })

  Snag { obstacle: :no_storage, details: needs + ["Lockers are added and measured under Van."] }
}

// A thin cushion is in the way if it would complete a bed, or if the others can't cover this one.
fn thin_snag(plan: Plan, found: Plan?) -> Snag? {
  (area, least) = (plan.van.bed().area(), plan.limits.least_foam)
  thick = plan.cushions.filter(it => it.size.thickness >= least)
  needed = if found is some(eased) {
    eased.in_use(:night).filter(it => it.rect().overlaps(plan.van.bed())).map(it => it.cushion)
  } else if thick.sum(it => it.size.length * it.size.width) < area {
    plan.cushions
  } else {
    return none
  }

  details = needed.filter(it => it.size.thickness < least).map(it => too_thin(it, least))
  if details.is_empty() { none } else { Snag { obstacle: :thin_foam, details } }
}
