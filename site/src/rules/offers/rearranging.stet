// Looks for places at night for the cushions that there are. It chooses which of those on the bed
// stay there, covers the rest of it, and then puts away what's left.
import ../bed
import ../cushion { Cushion, Lie, Place, Spot, letter_count }
import ../gaps
import ../geometry { Rect, uncovered }
import ../measures { nearest_offset }
import ../plan { Plan }
import ../positions
import ../review { Review }
import ./effort { Effort, Rigour, choices }
import ./ground { Ground }
import ./leftovers { Leftovers, Use, trial_of }
import ./shortlist { Shortlist }
import ./tiling { Fixed, Laid, Leeway, Puzzle, Tile }

// What a cushion can do if it's left where it is by day. One that's `aside` is stowed or off the
// bed. One that's `in_the_way` is on the bed and can't be slept on there, and one that's `shut_out`
// is in a locker that isn't free at night.
type Role = aside | on_bed | in_the_way | shut_out

// With no more cushions than this, every bed that they cover exactly is tried.
const most_for_certain = 8

// Cushions are known by their positions in the plan. A search that `leaves_stowed` lays none that's
// stowed at night now.
type Search {
  plan: Plan,
  ground: Ground,
  blocked: List<Rect>,
  roles: List<Role>,
  leftovers: Leftovers,
  leaves_stowed: Bool = false,
  shortlist: Shortlist = Shortlist(),
}

// Returns the best plans that have nothing wrong with them at night. The sleepers have to be on the
// bed, and clear of each other. Unless it's hasty, the search for a few cushions' exact beds
// is finished, whatever the allowance.
pub fn search(plan: Plan, rigour: Rigour = :usual) -> Shortlist {
  (van, ground) = (plan.van, Ground(plan))
  usable = uncovered(van.bed().meet(van.floor()), van.blocked_in(:night, van.bed()))
  if not bed.is_wide_enough(plan) or not gaps.find(van.bed(), usable, plan.limits.gap).is_empty() {
    return Shortlist()
  }

  blocked = uncovered(van.bed(), usable)
  var it = Search {
    plan,
    ground,
    blocked,
    roles: plan.cushions.map(cushion => role_of(cushion, plan, ground)),
    leftovers: Leftovers(plan),
  }

  var left = rigour.effort()
  if rigour is not :hasty and plan.cushions.size <= most_for_certain and blocked.is_empty() {
    var unlimited = Rigour.exhaustive.effort()
    it.try_all(:exact, edit unlimited)
  } else {
    left.lend(2, (edit share) => it.try_all(:exact, edit share))
  }

  // However hard it would be to find, the bed that they've made may do already.
  it.consider(plan)
  it.try_loosely(edit left)

  // With what's stowed left out, there are far fewer beds to try.
  if it.shortlist.plans.is_empty() and plan.cushions.any(is_stowed_now) {
    it.leaves_stowed = true
    left = rigour.second_effort()
    left.lend(2, (edit share) => it.try_all(:exact, edit share))
    it.try_loosely(edit left)
  }

  it.shortlist
}

fn Search.try_loosely(edit self, edit effort: Effort) {
  if @plan.limits.gap == 0 { return }
  for turn, spacers in [0, 2, letter_count] {
    effort.lend(3 - turn, (edit share) => @try_all(:loose(spacers), edit share))
  }
}

fn role_of(cushion: Cushion, plan: Plan, ground: Ground) -> Role {
  if cushion.day is :stowed(at) and not plan.lockers[at].free.includes(:night) { return :shut_out }
  spot = cushion.spot(:day) else return :aside
  rect = spot.footprint(cushion.size)
  if not rect.overlaps(ground.bed) { return :aside }
  is_fit_to_lie_on = spot.lie.pose is :flat and cushion.size.thickness >= plan.limits.least_foam
  if is_fit_to_lie_on and ground.spares_hips(rect) { :on_bed } else { :in_the_way }
}

fn Search.try_all(edit self, leeway: Leeway, edit effort: Effort) {
  on_bed = positions.matching(@roles, it => it is :on_bed)

  // If there's no time to try each choice, lifting them all leaves the most room.
  counts = positions.below(on_bed.size + 1).sorted_by(it => 2 < it < on_bed.size)
  for count in counts {
    for lifted in choices(on_bed, count) {
      if not effort.spend(2 * @roles.size + @ground.levels.size) { return }
      uses = List<Use>.filled_by(@roles.size, at => match @roles[at] {
        :aside => :spare
        :on_bed if not lifted.has(at) => :kept
        else => :lifted
      })

      effort.lend(min(4, on_bed.size + 1), (edit share) => @cover_rest(uses, leeway, edit share))
    }
  }
}

// The most cushions that a plan could move, and still be worth offering.
fn Search.most_moves(self) -> Int {
  if @shortlist.bar() is some((_, moves, _)) { moves - 1 } else { @plan.cushions.size }
}

fn Search.cover_rest(edit self, uses: [Use], leeway: Leeway, edit effort: Effort) {
  lifted = uses.count(it => it is :lifted)
  if lifted > @most_moves() { return }
  (cushions, limits) = (copy @plan.cushions, copy @plan.limits)
  fixed = positions.matching(uses, it => it is :kept).filter_map(at => {
    size = cushions[at].size
    Fixed { rect: (try cushions[at].spot(:day)).footprint(size), thickness: size.thickness }
  })

  // Those that have to move anyway are tried first, and the larger before the smaller. Of two that
  // are alike, the one that's stowed now is left there.
  stock = positions
    .matching(uses, it => it is not :kept)
    .filter(at => cushions[at].size.thickness >= limits.least_foam)
    .filter(at => not (@leaves_stowed and is_stowed_now(cushions[at])))
    .sorted_by(
      at => (
        uses[at] is :spare,
        -cushions[at].size.length * cushions[at].size.width,
        is_stowed_now(cushions[at]),
      )
    )
  tiles = stock.map(at => {
    size = cushions[at].size
    cost = if uses[at] is :spare { 1 } else { 0 }
    Tile { length: size.length, width: size.width, thickness: size.thickness, cost }
  })

  puzzle = Puzzle { ground: @ground, limits, leeway, tiles, fixed, blocked: @blocked }
  tiling.search(puzzle, @most_moves() - lifted, edit effort, (laid, edit left) => {
    @finish(uses, laid.map(it => Laid { ..it, tile: stock[it.tile] }), edit left)
    @most_moves() - lifted
  })
}

fn Search.finish(edit self, before: [Use], laid: [Laid], edit effort: Effort) {
  var uses = before.list()
  for it in laid { uses[it.tile] = :laid }

  var places = @leftovers.put_away(uses, edit effort) else return
  for it in laid { places[it.tile] = laid_at(@plan.cushions[it.tile], it.rect) }

  all = positions.below(places.size)
  moves = all.count(at => places[at] != @plan.cushions[at].day)
  if moves > @most_moves() { return }
  effort.spend(places.size * (3 * places.size + @plan.van.fixtures.size + @plan.lockers.size))
  @consider(trial_of(@plan, places, all))
}

fn Search.consider(edit self, plan: Plan) {
  if @shortlist.would_keep(plan) and Review(plan, :night).passes() { @shortlist.add(plan) }
}

fn laid_at(cushion: Cushion, rect: Rect) -> Place {
  if cushion.spot(:day) is some(spot)
      and spot.lie.pose is :flat
      and spot.footprint(cushion.size) == rect {
    return cushion.day
  }

  lie = Lie { is_turned: rect.length() != cushion.size.length }
  :in_use(Spot { x: nearest_offset(rect.left), y: nearest_offset(rect.top), lie })
}

fn is_stowed_now(cushion: Cushion) -> Bool { cushion.night is :stowed(_) }
