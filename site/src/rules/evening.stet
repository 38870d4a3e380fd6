// The order in which to turn the seats into the bed, so that no cushion is pulled from under
// another, put down where one still lies, or left where the boards go.
import ./bed
import ./clearance { are_all_clear, is_clear, is_possible, where_after }
import ./cushion { Cushion, Letter, Pose, Time }
import ./fit
import ./geometry { covers }
import ./plan { Piece, Plan }
import ./resting

part proofs/evening

// `move` puts a cushion in its place for the night.
pub type Step = set_aside(Letter) | set_up_platform | move(Letter)

// `waiting` has the cushions that have to move, and are still where they were by day.
type Evening { plan: Plan, waiting: List<Cushion>, steps: List<Step> = [] }

pub fn steps(plan: Plan) -> List<Step> {
  claim if is_possible(plan) { are_all_clear(plan, result) }
  claim every it in plan.cushions {
    where_after(result, it.letter) is :at(time) and it.place(time) == it.night
  }

  claim result.has(:set_up_platform) == not plan.van.boards().is_empty()

  movers = plan.cushions.filter(it => has_to_move(plan, it))
  var evening = Evening { plan, waiting: movers }

  // A locker may be under the bed, so it's emptied and filled before the bed is made.
  evening.set_all_aside(movers.filter(it => it.day is :stowed(_)))
  stowing = movers.filter(it => it.night is :stowed(_))
  for at, cushion in stowing {
    invariant evening.is_sound()
      and identical(evening.plan, plan)
      and not evening.steps.has(:set_up_platform)
    invariant every it in plan.cushions {
      evening.steps.has(:move(it.letter)) == stowing[..at].has(it)
    }

    evening.move(cushion)
  }

  evening.set_all_aside(movers.filter(it => blocks_boards(plan, it)))
  if not plan.van.boards().is_empty() { evening.set_up_platform() }

  // Flat cushions go down before any that stand on them.
  evening.move_all(movers.filter(it => lies_flat(it, :night)))
  evening.move_all(movers.filter(it => it.night is :in_use(_) and not lies_flat(it, :night)))
  evening.steps
}

// Nobody is told that the bed passes, and is then given a step that can't be taken.
pub proof fn can_make_a_bed_that_passes(plan: Plan) {
  require bed.passes(plan)
  claim if steps(plan) returns all { are_all_clear(plan, all) }

  prove every a in plan.in_use(:night) {
    every b in plan.in_use(:night) { a == b or not fit.collide(a, b) }
  }

  prove is_possible(plan)
}

// A cushion that ends up where it began still has to be lifted if one under it changes.
fn has_to_move(plan: Plan, cushion: Cushion) -> Bool {
  claim result == must_move(plan, cushion)

  is_disturbed(plan, cushion) or plan.cushions.any(other => {
    (stands_on(cushion, other, :day) or stands_on(cushion, other, :night))
      and is_disturbed(plan, other)
  })
}

fn is_disturbed(plan: Plan, cushion: Cushion) -> Bool {
  cushion.day != cushion.night or blocks_boards(plan, cushion)
}

// Boards can go in under a cushion that overhangs them, unless they're higher than its underside.
fn blocks_boards(plan: Plan, cushion: Cushion) -> Bool {
  claim result == is_blocking(plan, cushion)

  piece = Piece { cushion, spot: cushion.spot(:day) else return false }
  boards = plan.van.boards_in(piece.rect())
  prove if boards.first() is some(part) { covers(boards, part.left, part.top) }
  not boards.is_empty()
    and resting.solid_of(plan, :day, piece, has_boards: false).z < plan.van.platform.height
}

fn lies_flat(cushion: Cushion, time: Time) -> Bool { cushion.spot(time)?.lie.pose == Pose.flat }

// Whether the first cushion, where it is by day, is over where the second is at this time.
fn is_over(first: Cushion, second: Cushion, time: Time) -> Bool {
  (some(a), some(b)) = (first.spot(:day), second.spot(time)) else return false
  first.letter != second.letter and a.footprint(first.size).overlaps(b.footprint(second.size))
}

fn stands_on(top: Cushion, bottom: Cushion, time: Time) -> Bool {
  not lies_flat(top, :day) and lies_flat(bottom, time) and is_over(top, bottom, time)
}

fn Evening.on_top_of(self, cushion: Cushion) -> List<Cushion> {
  if not @waiting.has(cushion) { return [] }
  @waiting.filter(other => stands_on(other, cushion, :day))
}

fn Evening.in_the_way_of(self, cushion: Cushion) -> List<Cushion> {
  @on_top_of(cushion) + @waiting.filter(other => is_over(other, cushion, :night))
}

fn Evening.set_all_aside(edit self, cushions: [Cushion]) {
  proved require @is_sound()
  claim @has_only_lifted(old self) and every it in cushions { not @waiting.has(it) }

  for cushion in cushions {
    on_top = @on_top_of(cushion)
    spec before = self
    for index, other in on_top {
      invariant @has_only_lifted(before) and every it in on_top[..index] { not @waiting.has(it) }

      @lift(other)
    }

    @lift(cushion)
  }
}

fn Evening.lift(edit self, cushion: Cushion) {
  proved require @is_sound()
  proved require not @waiting.has(cushion)
    or every it in @waiting { not stands_on(it, cushion, :day) }
  claim @has_only_lifted(old self) and not @waiting.has(cushion)

  if not @waiting.has(cushion) { return }
  proof is_free_to_lift(self, cushion)
  proof stays_clear(@plan, @steps, :set_aside(cushion.letter))
  @waiting.retain(it => it.letter != cushion.letter)
  @steps.push(:set_aside(cushion.letter))
}

fn Evening.set_up_platform(edit self) {
  proved require @is_sound()
  proved require every it in @waiting { not is_blocking(@plan, it) }
  proved require every it in @plan.cushions {
    it.night is :stowed(_) or not @steps.has(:move(it.letter))
  }

  claim @is_sound()
    and identical(@plan, old @plan)
    and @steps == old @steps + [Step.set_up_platform]

  @steps.push(:set_up_platform)
}

// The cushion with the least in its way goes next.
fn Evening.move_all(edit self, cushions: [Cushion]) {
  proved require @is_sound() and every it in cushions { @is_due(it) }
  proved require cushions.all(it => lies_flat(it, :night))
    or cushions.all(it => not lies_flat(it, :night))
  claim @is_sound() and identical(@plan, old @plan)
  claim @steps.has(:set_up_platform) == (old @steps).has(:set_up_platform)
  claim every it in @plan.cushions {
    @steps.has(:move(it.letter)) == ((old @steps).has(:move(it.letter)) or cushions.has(it))
  }

  var rest = cushions.list()
  while rest.find_min_by(it => @in_the_way_of(it).size) is some(next) {
    invariant every it in rest { cushions.has(it) }
    invariant every it in @plan.cushions {
      (@steps.has(:move(it.letter)) or rest.has(it))
        == ((old @steps).has(:move(it.letter)) or cushions.has(it))
    }

    @move(rest.remove(next))
  }
}

fn Evening.move(edit self, cushion: Cushion) {
  proved require @is_sound() and @is_due(cushion)
  claim @is_sound() and identical(@plan, old @plan)
  claim @steps.has(:set_up_platform) == (old @steps).has(:set_up_platform)
  claim every letter: Letter {
    @steps.has(:move(letter)) == ((old @steps).has(:move(letter)) or letter == cushion.letter)
  }

  @set_all_aside(@in_the_way_of(cushion))
  proof is_free_to_lift(self, cushion)
  proof is_free_to_put_down(self, cushion)
  proof stays_clear(@plan, @steps, :move(cushion.letter))
  @waiting.retain(it => it.letter != cushion.letter)
  @steps.push(:move(cushion.letter))
}

pub type Whereabouts = at(Time) | aside

// Where a cushion is once some steps have been taken.
pub fn whereabouts(done: [Step], letter: Letter) -> Whereabouts {
  claim result == where_after(done, letter)

  if done.has(:move(letter)) {
    :at(:night)
  } else if done.has(:set_aside(letter)) {
    :aside
  } else {
    :at(:day)
  }
}
