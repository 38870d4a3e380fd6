// Finds places at night for the cushions that a rearranged bed leaves over.
import ../cushion { Place }
import ../fit
import ../packing { Outcome }
import ../plan { Plan }
import ../positions
import ./effort { Effort, choices }
import ./stowing { Item, Stower }

// A cushion's part in one bed. One that's `kept` is slept on where it is by day, and one that's
// `laid` is moved onto the bed. One that's `lifted` has to be stowed, and one that's `spare` may
// still be left where it is.
pub type Use = kept | laid | lifted | spare

// Cushions are known by their positions in the plan.
pub type Leftovers { plan: Plan, stower: Stower, known: Map<List<Use>, List<Place>?> = Map() }

pub fn Leftovers.new(plan: Plan) -> Leftovers {
  Leftovers { plan, stower: Stower(plan.lockers, :night) }
}

// Returns a place for each cushion, where those that are laid still have their places by day.
//
// The stower is asked first, since it moves the fewest. But it may give up on a load that the
// page's own check passes, and nobody should be told that there's no room for what's stowed
// already.
pub fn Leftovers.put_away(edit self, uses: [Use], edit effort: Effort) -> List<Place>? {
  effort.spend(uses.size)
  if @known.get(uses.list()) is some(places) { return places }
  found = @stowed_afresh(uses, edit effort) else @stowed_as_now(uses, edit effort)

  // If the effort ran out, a later try may yet find a way.
  if found is not none or not effort.is_spent() { @known[uses.list()] = found }
  found
}

// A spare cushion is moved only to make room in its locker, or because it's a back that has lost a
// cushion that held it up.
fn Leftovers.stowed_afresh(edit self, uses: [Use], edit effort: Effort) -> List<Place>? {
  lifted = positions.matching(uses, it => it is :lifted)
  if not lifted.all(at => @stower.could_take(@plan.cushions[at].size)) { return none }
  spare = positions.matching(uses, it => it is :spare)
  for count in 0..=spare.size {
    for extra in choices(spare, count) {
      if not effort.spend(uses.size) { return none }
      var fewer = uses.list()
      for at in extra { fewer[at] = :lifted }

      places = @stow_lifted(fewer, edit effort) else continue
      trial = trial_of(@plan, places, positions.matching(fewer, it => it is :kept | :spare))
      effort.spend(misfits_cost(trial))
      if fit.misfits(trial, :night).is_empty() { return places }
    }
  }

  none
}

// Stows the lifted cushions, beside any spare ones that are in a locker already.
fn Leftovers.stow_lifted(edit self, uses: [Use], edit effort: Effort) -> List<Place>? {
  var items = List<Item>(), owners = List<Int>()
  for at, cushion in @plan.cushions {
    match (uses[at], cushion.day) {
      (:lifted, _) => items.push(Item { size: cushion.size })
      (:spare, :stowed(locker)) => items.push(Item { size: cushion.size, locker })
      else => continue
    }

    owners.push(at)
  }

  var places = @plan.cushions.map(it => it.day)
  for turn, locker in try @stower.stow(items, edit effort) {
    places[owners[turn]] = :stowed(locker)
  }

  places
}

// Leaves cushions where they're stowed at night now, and lets the page's own check decide.
fn Leftovers.stowed_as_now(self, uses: [Use], edit effort: Effort) -> List<Place>? {
  var places = @plan.cushions.map(it => it.day)
  for at in positions.matching(uses, it => it is :lifted | :spare) {
    if @plan.cushions[at].night is :stowed(_) {
      places[at] = @plan.cushions[at].night
    } else if uses[at] is :lifted {
      return none
    }
  }

  trial = trial_of(@plan, places, positions.matching(uses, it => it is not :laid))
  packings = packing.pack_all(trial, :night)
  effort.spend(misfits_cost(trial) + packings.sum(packing_cost))
  fits = packings.all(it => it is :fits(_))
  if fits and fit.misfits(trial, :night).is_empty() { places } else { none }
}

// The plan with only the cushions at some positions, each in its new place at night.
pub fn trial_of(plan: Plan, places: [Place], included: [Int]) -> Plan {
  var trial = plan.without_cushions()
  for at in included { trial.put(plan.cushions[at].placed(:night, places[at])) }

  trial
}

// Each cushion is held against the others, and against each fitting.
fn misfits_cost(trial: Plan) -> Int { trial.cushions.size * (10 + trial.van.fixtures.size) }

// About the most that the page's check spends on a locker, to come to this outcome.
fn packing_cost(outcome: Outcome) -> Int {
  match outcome {
    :fits(solids) => 500 * solids.size
    :no_way_found => 5000
    else => 10
  }
}
