// The best few plans that a search has found so far.
import ../bed
import ../foam
import ../plan { Piece, Plan }

pub const most_offers = 3

// The number of cushions, how many of them are moved, and their volume. A lower rank is better.
pub type Rank = (Int, Int, Int)

pub fn moved_count(plan: Plan) -> Int { plan.cushions.count(it => it.is_moved()) }

pub fn rank_of(plan: Plan) -> Rank {
  (plan.cushions.size, moved_count(plan), foam.volume(plan.cushions))
}

pub type Shortlist { pub readonly plans: List<Plan> = [] }
  claim @plans.size <= 3
  claim every later in 0..@plans.size {
    every earlier in 0..later { may_precede(@plans[earlier], @plans[later]) }
  }

// The first has fewer cushions, or as many and moves no more, and their mattresses differ.
pub spec fn may_precede(first: Plan, second: Plan) -> Bool {
  (these, those) = (first.cushions, second.cushions)
  (these.size < those.size
      or (these.size == those.size
        and these.count(it => it.night != it.day) <= those.count(it => it.night != it.day)))
    and not (has_each_block_of(first, second) and has_each_block_of(second, first))
}

// Whether each cushion that lies in one plan at night has one of its size in its place in another.
spec fn has_each_block_of(plan: Plan, other: Plan) -> Bool {
  every it in bed.mattress(other) {
    any twin in bed.mattress(plan) {
      twin.rect() == it.rect() and twin.cushion.size.thickness == it.cushion.size.thickness
    }
  }
}

pub fn Shortlist.new() -> Shortlist { Shortlist {} }

// The rank that a plan has to beat, or none while there's room for any.
pub fn Shortlist.bar(self) -> Rank? { rank_of(try @plans.get(most_offers - 1)) }

pub fn Shortlist.wants(self, rank: Rank) -> Bool { rank < (@bar() else return true) }

// Whether a plan would be kept. It isn't if one that's as good makes the same bed.
pub fn Shortlist.would_keep(self, plan: Plan) -> Bool {
  rank = rank_of(plan)
  @wants(rank) and not @plans.any(it => rank_of(it) <= rank and make_the_same_bed(it, plan))
}

// Of two that rank alike, the one that was found first stays ahead.
pub fn Shortlist.add(edit self, take plan: Plan) {
  if not @would_keep(plan) { return }
  var plans = @plans.filter(it => not make_the_same_bed(it, plan))
  plans.insert(plans.find_where(it => rank_of(plan) < rank_of(it)) else plans.size, plan)
  plans.truncate(most_offers)
  @plans = plans
}

// It makes no difference which cushion of a size is where, or on which side of it a gap is left.
pub fn make_the_same_bed(a: Plan, b: Plan) -> Bool {
  claim if has_each_block_of(a, b) and has_each_block_of(b, a) { result }

  (these, those) = (bed.mattress(a), bed.mattress(b))
  these.all(this => those.any(that => are_alike(this, that)))
    and those.all(that => these.any(this => are_alike(this, that)))
}

fn are_alike(a: Piece, b: Piece) -> Bool {
  a.extent() == b.extent()
    and 2 * (a.spot.x - b.spot.x).abs() < a.extent().x
    and 2 * (a.spot.y - b.spot.y).abs() < a.extent().y
}
