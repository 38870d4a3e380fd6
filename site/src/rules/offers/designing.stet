// Looks for a whole new set of cushions. `search` lists its passes. Each chooses which seats stay
// where they are, and fills the rest of the bed, with as few cuts and infills as it can.
import ../cushion { Cushion, letter_count }
import ../foam { volume }
import ../gaps
import ../geometry { Rect }
import ../measures { Length }
import ../plan { Plan }
import ../positions
import ./dividing { Dividers }
import ./dressing { Dressing, Row }
import ./effort { Effort, Rigour, choices }
import ./ground { Ground }
import ./making { Pattern, Source }
import ./new_cushions { Foam, furnished, is_sliver }
import ./offer { Offer }
import ./shortlist { Rank, Shortlist }
import ./strips { Filling, Stock, Supply }

// This many seats may be moved, besides any that would have an edge under someone's hips.
const most_lifts = 3

// This many cuts and infills may be made for the bed's sake, and more to suit the lockers.
const most_extras = 6

// One choice of seats to move, and of how to part what they leave bare into rectangles. `moves` is
// how many cushions it's sure to move.
data Start { pattern: Pattern, supplies: List<Supply>, holes: List<Rect>, moves: Int }

// The beds that one pass looks for. A slot is a hole in the bed that's too narrow for a cushion,
// and is within the gap limit.
type Pass = full_beds | beds_with_slots(most_cushions: Int)

// What the passes share.
type Search {
  plan: Plan,
  foam: Foam,
  ground: Ground,
  dividers: Dividers,
  shortlist: Shortlist = Shortlist(),
}

// Returns the best plans, which can all be offered.
pub fn search(plan: Plan, thickness: Length, rigour: Rigour = :usual) -> Shortlist {
  foam = Foam(plan, thickness)
  dressings = dressing.all(plan, foam).filter(it => it.faults.is_empty())
  var it = Search {
    plan: plan.without_cushions(),
    foam,
    ground: Ground(plan),
    dividers: Dividers(plan.lockers),
  }

  // 1. Beds with nothing bare, which are the best to sleep on.
  var effort = rigour.effort()
  it.run(:full_beds, dressings, edit effort)

  // 2. Beds with a slot, as there is beside a bench that's a little short. One is only worth
  // leaving if that takes fewer cushions than any full bed that was found.
  most_cushions = if it.shortlist.plans.first() is some(best) {
    best.cushions.size - 1
  } else {
    letter_count
  }

  var more = rigour.second_effort()
  it.run(:beds_with_slots(most_cushions), dressings, edit more)
  it.shortlist
}

// No bed is looked for in both passes.
table Pass.takes(self, has_slots: Bool) -> Bool {
  :full_beds          | false => true
  :beds_with_slots(_) | true  => true
  _                   | _     => false
}

fn Pass.most_cushions(self) -> Int {
  if self is :beds_with_slots(most) { most } else { letter_count }
}

// Tries the beds that move the fewest seats first, and of those, the ones with the fewest extras.
fn Search.run(edit self, pass: Pass, dressings: [Dressing], edit effort: Effort) {
  for lifts in 0..=most_lifts {
    effort.lend(if lifts < most_lifts { 2 } else { 1 }, (edit share) => {
      starts = dressings.flat_map(dressed => @starts(pass, dressed, lifts, edit share))
      for extras in 0..=most_extras {
        for at, start in starts {
          share.lend(min(3, starts.size - at), (edit part) => @fill(pass, start, extras, edit part))
        }
      }
    })
  }
}

fn footprint_of(cushion: Cushion) -> Rect {
  (cushion.spot(:day) else panic("a seat or a back is stowed by day")).footprint(cushion.size)
}

fn Search.starts(
  self,
  pass: Pass,
  dressed: Dressing,
  lifts: Int,
  edit effort: Effort,
) -> List<Start> {
  rects = dressed.seats.map(footprint_of)
  seats = positions.below(rects.size)
  on_hips = seats.filter(at => not @ground.spares_hips(rects[at]))

  // The backs that have to move anyway are used first.
  rows = positions.sorted_by(dressed.rows, it => not @is_on_bed(it))
  var starts = List<Start>()
  for chosen in choices(seats.filter(at => not on_hips.has(at)), lifts) {
    if not effort.spend(50 + 10 * rects.size * rects.size) { break }
    lifted = (copy on_hips) + chosen
    sources = rows.map(at => Source.row(at)) + lifted.map(at => Source.seat(at))
    pattern = Pattern { dressing: copy dressed, sources, ground: copy @ground, foam: @foam }
    supplies = pattern.sources.map(it => supply_of(it, dressed))
    moves = lifted.size + dressed.rows.count(it => @is_on_bed(it))
    kept = seats.filter(at => not lifted.has(at)).map(at => rects[at])
    starts += @ways_to_part(pass, kept, edit effort)
      .map(holes => Start { pattern, supplies, holes, moves })
  }

  starts
}

fn Search.is_on_bed(self, row: Row) -> Bool {
  row.back(0, row.length, row.lowest, @foam.thickness) is some(it)
    and footprint_of(it).overlaps(@ground.bed)
}

fn supply_of(source: Source, dressed: Dressing) -> Supply {
  match source {
    :seat(at) => :seat(dressed.seats[at].size.length, dressed.seats[at].size.width)
    :row(at) => :row(dressed.rows[at].length, dressed.rows[at].lowest, dressed.rows[at].tallest)
  }
}

// Each way starts with one of the bare places, and then takes the largest that's left each time.
fn Search.ways_to_part(self, pass: Pass, kept: [Rect], edit effort: Effort) -> List<List<Rect>> {
  firsts = @bare_places(kept)
  if firsts.is_empty() {
    return if pass.takes(has_slots: false) { [[]] } else { [] }
  }

  var ways = List<List<Rect>>()
  for first in firsts.first_items(4) {
    var holes: List<Rect> = [first]
    while @bare_places(kept.list() + (copy holes)).first() is some(next) {
      if not effort.spend(20 + 2 * (kept.size + holes.size).pow(2)) { return ways }
      holes.push(next)
    }

    (slots, rest) = (holes.filter(is_sliver), holes.filter(it => not is_sliver(it)))
    if pass.takes(has_slots: not slots.is_empty())
        and slots.all(it => min(it.length(), it.width()) <= @plan.limits.gap)
        and holes.all(it => @ground.spares_hips(it)) {
      ways.push_unique(rest.sorted_by(it => (-it.area(), it.left, it.top)))
    }
  }

  ways
}

// The largest rectangles of the bed that are bare, lengthways and crossways, with the largest
// first.
fn Search.bare_places(self, taken: [Rect]) -> List<Rect> {
  var places = gaps.find(@ground.bed, taken, 0)
  for it in gaps.find(flipped(@ground.bed), taken.map(flipped), 0) {
    places.push_unique(flipped(it))
  }

  places.sorted_by(it => -it.area())
}

fn flipped(rect: Rect) -> Rect { Rect.at(rect.top, rect.left, rect.width(), rect.length()) }

fn Search.wants(self, pass: Pass, rank: Rank) -> Bool {
  rank.0 <= pass.most_cushions() and @shortlist.wants(rank)
}

// Once there's an offer, nothing is looked for that's sure to take more cushions.
fn Search.is_worth(self, pass: Pass, rank: Rank) -> Bool {
  @wants(pass, rank) and @shortlist.plans.first_items(1).all(it => rank.0 <= it.cushions.size)
}

fn Search.fill(edit self, pass: Pass, start: Start, extras: Int, edit effort: Effort) {
  dressed = start.pattern.dressing
  at_best = (dressed.seats.size + dressed.rows.size + extras, start.moves + extras, 0)
  if not @is_worth(pass, at_best) { return }
  allows_infills = @plan.lockers.any(it => it.free.includes(:day))
  stock = Stock { supplies: start.supplies, extras, allows_infills }
  strips.search(
    start.holes,
    start.pattern.ground.hips,
    stock,
    edit effort,
    (filling, edit left) => {
      if @is_worth(pass, at_best) { @finish(pass, start.pattern, filling, edit left) }
    },
  )
}

// Even strips look best, but tall backs leave less to stow.
fn Search.finish(edit self, pass: Pass, pattern: Pattern, filling: Filling, edit effort: Effort) {
  sets = [false, true].filter_map(saves_room => {
    placements = filling.placements(saves_room)
    effort.spend((placements.size + pattern.sources.size) * (4 + @ground.levels.size))
    pattern.cushions(placements, saves_room, edit @dividers, edit effort)
  })

  for cushions in sets.sorted_by(it => it.size) {
    rank = (cushions.size, cushions.count(it => it.is_moved()), volume(cushions))
    if not @wants(pass, rank) { return }
    plan = furnished(@plan, cushions) else return
    effort.spend(5 * cushions.size * cushions.size)
    if not @shortlist.would_keep(plan) { return }
    effort.spend(cushions.size * (100 + 20 * plan.van.fixtures.size))
    if Offer.of(:design(@foam.thickness), @plan, plan) is not none { return @shortlist.add(plan) }
  }
}
