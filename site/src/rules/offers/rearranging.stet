// Looks for places at night for the cushions that there are. It chooses which of those on the bed
// stay there, covers the rest of it, and then puts away what's left.
import ../bed
import ../cushion { Cushion, Lie, Place, Spot, letter_count }
import ../fit
import ../gaps
import ../geometry { Rect, uncovered }
import ../measures { nearest_offset }
import ../packing { Outcome }
import ../plan { Plan }
import ../positions
import ../review { Review }
import ./effort { Effort, Rigour, choices }
import ./ground { Ground }
import ./shortlist { Shortlist }
import ./stowing { Item, Stower }
import ./tiling { Fixed, Laid, Leeway, Puzzle, Tile }

// What a cushion can do if it's left where it is by day. One that's `aside` is stowed or off the
// bed. One that's `in_the_way` is on the bed and can't be slept on there, and one that's `shut_out`
// is in a locker that isn't free at night.
type Role = aside | on_bed | in_the_way | shut_out

// A cushion's part in one bed. One that's `spare` may still be left where it is.
type Use = kept | laid | lifted | spare

// With no more cushions than this, every bed that they cover exactly is tried.
const most_for_certain = 8

// Cushions are known by their positions in the plan. A search that `leaves_stowed` lays none that's
// stowed at night now.
type Search {
  plan: Plan,
  ground: Ground,
  blocked: List<Rect>,
  roles: List<Role>,
  stower: Stower,
  leaves_stowed: Bool = false,
  put_away: Map<List<Use>, List<Place>?> = Map(),
  shortlist: Shortlist = Shortlist(),
}

// Returns the best plans that have nothing wrong with them at night. The sleepers have to be on the
// bed, and clear of each other. Unless it's hasty, the search for a few cushions' exact beds
// is finished, whatever the allowance.
pub fn search(plan: Plan, rigour: Rigour = :usual) -> Shortlist {
  (van, ground) = (plan.van, Ground(plan))
  usable = uncovered(van.bed().meet(van.floor()), van.blocked_in(:night, van.bed()))
  if not bed.is_wide_enough(plan) or not gaps.find(van.bed(), usable, plan.limits.gap).is_empty() {
    return Shortlist()
  }

  blocked = uncovered(van.bed(), usable)
  var it = Search {
    plan,
    ground,
    blocked,
    roles: plan.cushions.map(cushion => role_of(cushion, plan, ground)),
    stower: Stower(plan.lockers, :night),
  }

  var left = rigour.effort()
  if rigour is not :hasty and plan.cushions.size <= most_for_certain and blocked.is_empty() {
    var unlimited = Rigour.exhaustive.effort()
    it.try_all(:exact, edit unlimited)
  } else {
    left.lend(2, (edit share) => it.try_all(:exact, edit share))
  }

  // However hard it would be to find, the bed that they've made may do already.
  it.consider(plan)
  it.try_loosely(edit left)

  // With what's stowed left out, there are far fewer beds to try.
  if it.shortlist.plans.is_empty() and plan.cushions.any(is_stowed_now) {
    it.leaves_stowed = true
    left = rigour.second_effort()
    left.lend(2, (edit share) => it.try_all(:exact, edit share))
    it.try_loosely(edit left)
  }

  it.shortlist
}

fn Search.try_loosely(edit self, edit effort: Effort) {
  if @plan.limits.gap == 0 { return }
  for turn, spacers in [0, 2, letter_count] {
    effort.lend(3 - turn, (edit share) => @try_all(:loose(spacers), edit share))
  }
}

fn role_of(cushion: Cushion, plan: Plan, ground: Ground) -> Role {
  if cushion.day is :stowed(at) and not plan.lockers[at].free.includes(:night) { return :shut_out }
  spot = cushion.spot(:day) else return :aside
  rect = spot.footprint(cushion.size)
  if not rect.overlaps(ground.bed) { return :aside }
  is_fit_to_lie_on = spot.lie.pose is :flat and cushion.size.thickness >= plan.limits.least_foam
  if is_fit_to_lie_on and ground.spares_hips(rect) { :on_bed } else { :in_the_way }
}

fn Search.try_all(edit self, leeway: Leeway, edit effort: Effort) {
  on_bed = positions.matching(@roles, it => it is :on_bed)

  // If there's no time to try each choice, lifting them all leaves the most room.
  counts = positions.below(on_bed.size + 1).sorted_by(it => 2 < it < on_bed.size)
  for count in counts {
    for lifted in choices(on_bed, count) {
      if not effort.spend(2 * @roles.size + @ground.levels.size) { return }
      uses = List<Use>.filled_by(@roles.size, at => match @roles[at] {
        :aside => :spare
        :on_bed if not lifted.has(at) => :kept
        else => :lifted
      })

      effort.lend(min(4, on_bed.size + 1), (edit share) => @cover_rest(uses, leeway, edit share))
    }
  }
}

// The most cushions that a plan could move, and still be worth offering.
fn Search.most_moves(self) -> Int {
  if @shortlist.bar() is some((_, moves, _)) { moves - 1 } else { @plan.cushions.size }
}

fn Search.cover_rest(edit self, uses: [Use], leeway: Leeway, edit effort: Effort) {
  lifted = uses.count(it => it is :lifted)
  if lifted > @most_moves() { return }
  (cushions, limits) = (copy @plan.cushions, copy @plan.limits)
  fixed = positions.matching(uses, it => it is :kept).filter_map(at => {
    size = cushions[at].size
    Fixed { rect: (try cushions[at].spot(:day)).footprint(size), thickness: size.thickness }
  })

  // Those that have to move anyway are tried first, and the larger before the smaller. Of two that
  // are alike, the one that's stowed now is left there.
  stock = positions
    .matching(uses, it => it is not :kept)
    .filter(at => cushions[at].size.thickness >= limits.least_foam)
    .filter(at => not (@leaves_stowed and is_stowed_now(cushions[at])))
    .sorted_by(
      at => (
        uses[at] is :spare,
        -cushions[at].size.length * cushions[at].size.width,
        is_stowed_now(cushions[at]),
      )
    )
  tiles = stock.map(at => {
    size = cushions[at].size
    cost = if uses[at] is :spare { 1 } else { 0 }
    Tile { length: size.length, width: size.width, thickness: size.thickness, cost }
  })

  puzzle = Puzzle { ground: @ground, limits, leeway, tiles, fixed, blocked: @blocked }
  tiling.search(puzzle, @most_moves() - lifted, edit effort, (laid, edit left) => {
    @finish(uses, laid.map(it => Laid { ..it, tile: stock[it.tile] }), edit left)
    @most_moves() - lifted
  })
}

fn Search.finish(edit self, before: [Use], laid: [Laid], edit effort: Effort) {
  var uses = before.list()
  for it in laid { uses[it.tile] = :laid }

  effort.spend(uses.size)
  if not @put_away.has(uses) {
    found = @fewest_stowed(uses, edit effort) else @stowed_as_now(uses, edit effort)
    if found is none and effort.is_spent() { return }
    @put_away[uses] = found
  }

  var places = copy (@put_away[uses] else return)
  for it in laid { places[it.tile] = laid_at(@plan.cushions[it.tile], it.rect) }

  moves = positions.below(places.size).count(at => places[at] != @plan.cushions[at].day)
  if moves > @most_moves() { return }
  effort.spend(places.size * (3 * places.size + @plan.van.fixtures.size + @plan.lockers.size))
  @consider(@placed(places))
}

fn Search.consider(edit self, plan: Plan) {
  if @shortlist.would_keep(plan) and Review(plan, :night).passes() { @shortlist.add(plan) }
}

fn laid_at(cushion: Cushion, rect: Rect) -> Place {
  if cushion.spot(:day) is some(spot)
      and spot.lie.pose is :flat
      and spot.footprint(cushion.size) == rect {
    return cushion.day
  }

  lie = Lie { is_turned: rect.length() != cushion.size.length }
  :in_use(Spot { x: nearest_offset(rect.left), y: nearest_offset(rect.top), lie })
}

fn Search.placed(self, places: [Place]) -> Plan {
  var plan = copy @plan
  for at, cushion in @plan.cushions { plan.put(cushion.placed(:night, places[at])) }

  plan
}

// A place for each cushion but those that are laid. A spare one is moved only to make room in its
// locker, or because a back would topple.
fn Search.fewest_stowed(edit self, uses: [Use], edit effort: Effort) -> List<Place>? {
  lifted = positions.matching(uses, it => it is :lifted)
  if not lifted.all(at => @stower.could_take(@plan.cushions[at].size)) { return none }
  spare = positions.matching(uses, it => it is :spare)
  for count in 0..=spare.size {
    for extra in choices(spare, count) {
      if not effort.spend(uses.size) { return none }
      var fewer = uses.list()
      for at in extra { fewer[at] = :lifted }

      if @stowed(fewer, edit effort) is some(places) and @stand_firm(fewer, edit effort) {
        return places
      }
    }
  }

  none
}

// The same, but only by leaving cushions where they're stowed at night now. The page's own check
// may pass a load that the stower gives up on.
fn Search.stowed_as_now(self, uses: [Use], edit effort: Effort) -> List<Place>? {
  var places = @plan.cushions.map(it => it.day)
  for at in positions.matching(uses, it => it is :lifted | :spare) {
    if is_stowed_now(@plan.cushions[at]) {
      places[at] = @plan.cushions[at].night
    } else if uses[at] is :lifted {
      return none
    }
  }

  var left = @plan.without_cushions()
  for at in positions.matching(uses, it => it is not :laid) {
    left.put(@plan.cushions[at].placed(:night, places[at]))
  }

  packings = packing.pack_all(left, :night)
  effort.spend(left.cushions.size * (10 + @plan.van.fixtures.size) + packings.sum(cost_of))
  fits = packings.all(it => it is :fits(_))
  if fits and fit.misfits(left, :night).is_empty() { places } else { none }
}

// About the most that the page's check spends on a locker, to come to this outcome.
fn cost_of(outcome: Outcome) -> Int {
  match outcome {
    :fits(solids) => 500 * solids.size
    :no_way_found => 5000
    else => 10
  }
}

fn is_stowed_now(cushion: Cushion) -> Bool { cushion.night is :stowed(_) }

// Stows the lifted cushions, beside any spare ones that are in a locker already.
fn Search.stowed(edit self, uses: [Use], edit effort: Effort) -> List<Place>? {
  var items = List<Item>(), owners = List<Int>()
  for at, cushion in @plan.cushions {
    match (uses[at], cushion.day) {
      (:lifted, _) => items.push(Item { size: cushion.size })
      (:spare, :stowed(locker)) => items.push(Item { size: cushion.size, locker })
      else => continue
    }

    owners.push(at)
  }

  var places = @plan.cushions.map(it => it.day)
  for turn, locker in try @stower.stow(items, edit effort) {
    places[owners[turn]] = :stowed(locker)
  }

  places
}

// A back that's left standing may have lost a cushion that held it up.
fn Search.stand_firm(self, uses: [Use], edit effort: Effort) -> Bool {
  var left = @plan.without_cushions()
  for at in positions.matching(uses, it => it is :kept | :spare) {
    cushion = @plan.cushions[at]
    left.put(cushion.placed(:night, cushion.day))
  }

  effort.spend(left.cushions.size * (10 + @plan.van.fixtures.size))
  fit.misfits(left, :night).is_empty()
}
