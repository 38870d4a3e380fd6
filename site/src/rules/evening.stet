// The order in which to turn the seats into the bed, so that no cushion is pulled from under
// another, put down where one still lies, or left where the boards go.
import ./cushion { Cushion, Letter, Pose, Time }
import ./plan { Piece, Plan }
import ./seating

// `move` puts a cushion in its place for the night.
pub type Step = set_aside(Letter) | set_up_platform | move(Letter)

// `waiting` has the cushions that have to move, and are still where they were by day.
type Evening { waiting: List<Cushion>, steps: List<Step> = [] }

pub fn steps(plan: Plan) -> List<Step> {
  movers = plan.cushions.filter(it => has_to_move(plan, it))
  var evening = Evening { waiting: movers }

  // A locker may be under the bed, so it's emptied and filled before the bed is made.
  for cushion in movers.filter(it => it.day is :stowed(_)) { evening.set_aside(cushion) }
  for cushion in movers.filter(it => it.night is :stowed(_)) { evening.move(cushion) }
  for cushion in movers.filter(it => blocks_boards(plan, it)) { evening.set_aside(cushion) }
  if not plan.van.boards().is_empty() { evening.steps.push(:set_up_platform) }

  // Flat cushions go down before any that stand on them.
  var rest = movers.filter(it => it.night is :in_use(_))
  while rest.find_min_by(it => (not lies_flat(it, :night), evening.in_the_way_of(it).size))
      is some(next) {
    evening.move(rest.remove(next))
  }

  evening.steps
}

// A cushion that ends up where it began still has to be lifted if one under it changes.
fn has_to_move(plan: Plan, cushion: Cushion) -> Bool {
  is_disturbed(plan, cushion) or plan.cushions.any(other => {
    Time.all.any(time => stands_on(cushion, other, time)) and is_disturbed(plan, other)
  })
}

fn is_disturbed(plan: Plan, cushion: Cushion) -> Bool {
  cushion.day != cushion.night or blocks_boards(plan, cushion)
}

// Boards can go in under a cushion that overhangs them, unless they're higher than its underside.
fn blocks_boards(plan: Plan, cushion: Cushion) -> Bool {
  piece = Piece { cushion, spot: cushion.spot(:day) else return false }
  not plan.van.boards_in(piece.rect()).is_empty()
    and seating.solid_of(plan, :day, piece, has_boards: false).z < plan.van.platform.height
}

fn lies_flat(cushion: Cushion, time: Time) -> Bool { cushion.spot(time)?.lie.pose == Pose.flat }

// Whether the first cushion, where it is by day, is over where the second is at this time.
fn is_over(first: Cushion, second: Cushion, time: Time) -> Bool {
  (some(a), some(b)) = (first.spot(:day), second.spot(time)) else return false
  first.letter != second.letter and a.footprint(first.size).overlaps(b.footprint(second.size))
}

fn stands_on(top: Cushion, bottom: Cushion, time: Time) -> Bool {
  not lies_flat(top, :day) and lies_flat(bottom, time) and is_over(top, bottom, time)
}

fn Evening.on_top_of(self, cushion: Cushion) -> List<Cushion> {
  if not @waiting.has(cushion) { return [] }
  @waiting.filter(other => stands_on(other, cushion, :day))
}

fn Evening.in_the_way_of(self, cushion: Cushion) -> List<Cushion> {
  @on_top_of(cushion) + @waiting.filter(other => is_over(other, cushion, :night))
}

fn Evening.set_aside(edit self, cushion: Cushion) {
  if not @waiting.has(cushion) { return }
  for other in @on_top_of(cushion) { @set_aside(other) }

  @waiting.retain(it => it.letter != cushion.letter)
  @steps.push(:set_aside(cushion.letter))
}

fn Evening.move(edit self, cushion: Cushion) {
  for other in @in_the_way_of(cushion) { @set_aside(other) }

  @waiting.retain(it => it.letter != cushion.letter)
  @steps.push(:move(cushion.letter))
}

pub type Whereabouts = at(Time) | aside

// Where a cushion is once some steps have been taken.
pub fn whereabouts(done: [Step], letter: Letter) -> Whereabouts {
  if done.has(:move(letter)) {
    :at(:night)
  } else if done.has(:set_aside(letter)) {
    :aside
  } else {
    :at(:day)
  }
}
