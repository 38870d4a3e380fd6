// Looks for places at night for the cushions that there are. `search` lists its passes. Each
// chooses which of the cushions on the bed stay there, covers the rest of it, and puts away what's
// left.
import ../bed
import ../cushion { Cushion, Lie, Place, Spot, letter_count }
import ../gaps
import ../geometry { Rect, uncovered }
import ../measures { nearest_offset }
import ../plan { Plan }
import ../positions
import ../review { Review }
import ./effort { Effort, Rigour, choices }
import ./ground { Ground }
import ./leftovers { Leftovers, Use, trial_of }
import ./shortlist { Shortlist }
import ./tiling { Fixed, Laid, Leeway, Puzzle, Tile }

// With no more cushions than this, every bed that they cover exactly is tried.
const few_cushions = 8

// The cushions that may be laid on the bed: any, or only those that aren't stowed at night now.
type Pool = any_cushion | unstowed

// The beds that one pass looks for.
data Pass { pool: Pool, leeway: Leeway }

// What a cushion can do if it's left where it is by day. One that's `aside` is stowed or off the
// bed. One that's `in_the_way` is on the bed and can't be slept on there, and one that's `shut_out`
// is in a locker that isn't free at night.
type Role = aside | on_bed | in_the_way | shut_out

// What the passes share. Cushions are known by their positions in the plan.
type Search {
  plan: Plan,
  ground: Ground,
  blocked: List<Rect>,
  roles: List<Role>,
  leftovers: Leftovers,
  shortlist: Shortlist = Shortlist(),
}

// Returns the best plans that have nothing wrong with them at night. The sleepers have to be on the
// bed, and clear of each other. Of two plans that rank alike, the earlier pass's stays ahead.
pub fn search(plan: Plan, rigour: Rigour = :usual) -> Shortlist {
  var it = Search.of(plan) else return Shortlist()
  var effort = rigour.effort()

  // 1. Exact beds, which are the best to sleep on. With a few cushions none is missed, and that
  // takes nothing from the later passes.
  if rigour is not :hasty and plan.cushions.size <= few_cushions and it.blocked.is_empty() {
    it.try_every_exact_bed()
  } else {
    it.try_exact_beds(:any_cushion, edit effort)
  }

  // 2. The bed that they've made, which may do already, however hard it would be to find.
  it.consider(plan)

  // 3. Beds with gaps within the limit, since cushions that have been measured seldom meet exactly.
  it.try_loose_beds(:any_cushion, edit effort)

  // 4 and 5. If there's still no offer, exact and then loose beds that leave alone what's stowed.
  // There are far fewer of those, so one can be found where the rest used up the effort.
  if it.shortlist.plans.is_empty() and plan.cushions.any(is_stowed_now) {
    var more = rigour.second_effort()
    it.try_exact_beds(:unstowed, edit more)
    it.try_loose_beds(:unstowed, edit more)
  }

  it.shortlist
}

// It's none if the bed couldn't pass with any cushions at all.
fn Search.of(plan: Plan) -> Search? {
  (van, ground) = (plan.van, Ground(plan))
  usable = uncovered(van.bed().meet(van.floor()), van.blocked_in(:night, van.bed()))
  if not bed.is_wide_enough(plan) or not gaps.find(van.bed(), usable, plan.limits.gap).is_empty() {
    return none
  }

  Search {
    plan,
    ground,
    blocked: uncovered(van.bed(), usable),
    roles: plan.cushions.map(cushion => role_of(cushion, plan, ground)),
    leftovers: Leftovers(plan),
  }
}

fn role_of(cushion: Cushion, plan: Plan, ground: Ground) -> Role {
  if cushion.day is :stowed(at) and not plan.lockers[at].free.includes(:night) { return :shut_out }
  spot = cushion.spot(:day) else return :aside
  rect = spot.footprint(cushion.size)
  if not rect.overlaps(ground.bed) { return :aside }
  is_fit_to_lie_on = spot.lie.pose is :flat and cushion.size.thickness >= plan.limits.least_foam
  if is_fit_to_lie_on and ground.spares_hips(rect) { :on_bed } else { :in_the_way }
}

fn Search.try_every_exact_bed(edit self) {
  var effort = Rigour.exhaustive.effort()
  @run(Pass { pool: :any_cushion, leeway: :exact }, edit effort)
}

// At least half of the effort is kept for the loose beds.
fn Search.try_exact_beds(edit self, pool: Pool, edit effort: Effort) {
  effort.lend(2, (edit share) => @run(Pass { pool, leeway: :exact }, edit share))
}

// Each cushion that's held away from its neighbours multiplies the beds to try. So none is at
// first, then two are, and then any number, and each turn has an equal share of the effort that's
// left.
fn Search.try_loose_beds(edit self, pool: Pool, edit effort: Effort) {
  if @plan.limits.gap == 0 { return }
  for turn, spacers in [0, 2, letter_count] {
    effort.lend(3 - turn, (edit share) => @run(Pass { pool, leeway: :loose(spacers) }, edit share))
  }
}

// Tries each choice of cushions to lift off the bed.
fn Search.run(edit self, pass: Pass, edit effort: Effort) {
  on_bed = positions.matching(@roles, it => it is :on_bed)

  // If there's no time to try each choice, lifting them all leaves the most room.
  counts = positions.below(on_bed.size + 1).sorted_by(it => 2 < it < on_bed.size)
  for count in counts {
    for lifted in choices(on_bed, count) {
      if not effort.spend(2 * @roles.size + @ground.levels.size) { return }
      uses = List<Use>.filled_by(@roles.size, at => match @roles[at] {
        :aside => :spare
        :on_bed if not lifted.has(at) => :kept
        else => :lifted
      })

      effort.lend(min(4, on_bed.size + 1), (edit share) => @cover_rest(uses, pass, edit share))
    }
  }
}

// The most cushions that a plan could move, and still be worth offering.
fn Search.most_moves(self) -> Int {
  if @shortlist.bar() is some((_, moves, _)) { moves - 1 } else { @plan.cushions.size }
}

fn Search.cover_rest(edit self, uses: [Use], pass: Pass, edit effort: Effort) {
  lifted = uses.count(it => it is :lifted)
  if lifted > @most_moves() { return }
  (cushions, limits) = (copy @plan.cushions, copy @plan.limits)
  fixed = positions.matching(uses, it => it is :kept).filter_map(at => {
    size = cushions[at].size
    Fixed { rect: (try cushions[at].spot(:day)).footprint(size), thickness: size.thickness }
  })

  // Those that have to move anyway are tried first, and the larger before the smaller. Of two that
  // are alike, the one that's stowed now is left there.
  stock = positions
    .matching(uses, it => it is not :kept)
    .filter(at => cushions[at].size.thickness >= limits.least_foam)
    .filter(at => pass.pool is :any_cushion or not is_stowed_now(cushions[at]))
    .sorted_by(
      at => (
        uses[at] is :spare,
        -cushions[at].size.length * cushions[at].size.width,
        is_stowed_now(cushions[at]),
      )
    )
  tiles = stock.map(at => {
    size = cushions[at].size
    cost = if uses[at] is :spare { 1 } else { 0 }
    Tile { length: size.length, width: size.width, thickness: size.thickness, cost }
  })

  puzzle = Puzzle { ground: @ground, limits, leeway: pass.leeway, tiles, fixed, blocked: @blocked }
  tiling.search(puzzle, @most_moves() - lifted, edit effort, (laid, edit left) => {
    @finish(uses, laid.map(it => Laid { ..it, tile: stock[it.tile] }), edit left)
    @most_moves() - lifted
  })
}

fn Search.finish(edit self, before: [Use], laid: [Laid], edit effort: Effort) {
  var uses = before.list()
  for it in laid { uses[it.tile] = :laid }

  var places = @leftovers.put_away(uses, edit effort) else return
  for it in laid { places[it.tile] = laid_at(@plan.cushions[it.tile], it.rect) }

  all = positions.below(places.size)
  moves = all.count(at => places[at] != @plan.cushions[at].day)
  if moves > @most_moves() { return }
  effort.spend(places.size * (3 * places.size + @plan.van.fixtures.size + @plan.lockers.size))
  @consider(trial_of(@plan, places, all))
}

fn Search.consider(edit self, plan: Plan) {
  if @shortlist.would_keep(plan) and Review(plan, :night).passes() { @shortlist.add(plan) }
}

fn laid_at(cushion: Cushion, rect: Rect) -> Place {
  if cushion.spot(:day) is some(spot)
      and spot.lie.pose is :flat
      and spot.footprint(cushion.size) == rect {
    return cushion.day
  }

  lie = Lie { is_turned: rect.length() != cushion.size.length }
  :in_use(Spot { x: nearest_offset(rect.left), y: nearest_offset(rect.top), lie })
}

fn is_stowed_now(cushion: Cushion) -> Bool { cushion.night is :stowed(_) }
