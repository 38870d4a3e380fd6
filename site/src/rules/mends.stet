// Suggests a change that would put a finding right. A guess is only offered once a review of both
// views has shown that it helps.
import ./bed
import ./choices { Sleeper }
import ./comfort
import ./cushion { Cushion, Time }
import ./day_review
import ./edits
import ./finding { Subject }
import ./geometry { Axis, Rect }
import ./hips
import ./homes
import ./measures { Length, Offset, cm }
import ./night_review
import ./packing { all_fit }
import ./plan { Piece, Plan }
import ./review { Review }
import ./wording { listed }

// Nobody wants to be moved further than this from where they chose to sleep.
const furthest_shift = 500

// A mend is a change and not a whole plan, so it can't make a check pass by some other means.
pub type Remedy = put(List<Cushion>) | move_sleeper(at: Int, to: Sleeper)
pub data Mend { label: Text, remedy: Remedy }

pub fn Mend.apply(self, edit plan: Plan) {
  claim plan.keeps_cushions_of(old plan)
  claim plan.limits == old plan.limits
    and plan.van == old plan.van
    and plan.lockers == old plan.lockers
  claim plan.sleepers.size == old plan.sleepers.size

  match @remedy {
    :put(cushions) => for cushion in cushions { plan.put(cushion) }
    :move_sleeper(at, to) => plan.sleepers[at] = to
  }
}

fn Mend.tried_on(self, plan: Plan) -> Plan {
  var next = copy plan
  @apply(edit next)
  next
}

pub fn suggest(plan: Plan, time: Time, subject: Subject) -> Mend? {
  // The bed, the seats and the storage each still pass, if they did before.
  claim if result is some(mend) {
    next = mend.tried_on(plan)
    (bed.passes(next) or not bed.passes(plan))
      and (comfort.has_no_fault(next) or not comfort.has_no_fault(plan))
      and every it: Time { all_fit(next, it) or not all_fit(plan, it) }
  }

  mend = try helpful(plan, time, subject)
  if spoils(plan, mend.tried_on(plan)) { none } else { mend }
}

fn helpful(plan: Plan, time: Time, subject: Subject) -> Mend? {
  guesses = match subject {
    :gap(gap) => stretches(plan, time, gap) + infills(plan, time, gap)
    :step => levellings(plan)
    :hips(at) => return shifted_sleeper(plan, at)
    :other => return none
  }

  (here, there) = (fault_count(plan, time), fault_count(plan, time.other()))
  guesses.first_where(guess => {
    next = guess.tried_on(plan)
    fault_count(next, time) < here and fault_count(next, time.other()) <= there
  })
}

// Counting faults isn't enough, since one that goes from a seat would hide a new one in a locker.
fn spoils(before: Plan, after: Plan) -> Bool {
  (not bed.passes(after) and bed.passes(before))
    or (has_seat_fault(after) and not has_seat_fault(before))
    or (not is_packed(after, :day) and is_packed(before, :day))
    or (not is_packed(after, :night) and is_packed(before, :night))
}

fn has_seat_fault(plan: Plan) -> Bool {
  claim result == not comfort.has_no_fault(plan)

  day_review.check_seats(plan).verdict is :bad
}

fn is_packed(plan: Plan, time: Time) -> Bool {
  claim result == all_fit(plan, time)

  packing.pack_all(plan, time).all(outcome => outcome is :fits(_))
}

// Hips are left out, since a sleeper can move more easily than a cushion can.
fn fault_count(plan: Plan, time: Time) -> Int {
  Review(plan, time).findings().count(it => it.subject is not :hips(_))
}

fn putting(label: Str, cushions: [Cushion]) -> Mend {
  Mend { label, remedy: :put(cushions.list()) }
}

// Each neighbour of a gap, made long enough to reach across it. The smallest comes first.
fn stretches(plan: Plan, time: Time, gap: Rect) -> List<Mend> {
  plan.in_use(time)
    .sorted_by(piece => piece.rect().area())
    .flat_map(piece => Axis.all.filter_map(axis => stretch(plan, time, piece, axis, gap)))
}

fn stretch(plan: Plan, time: Time, piece: Piece, axis: Axis, gap: Rect) -> Mend? {
  (rect, side) = (piece.rect(), piece.spot.lie.side_along(axis))
  touches = rect.meet(gap).span(axis) == 0 and rect.meet(gap).span(axis.other()) > 0
  if not touches or side is :thickness { return none }
  longer =
    rect.spanning(axis, min(rect.start(axis), gap.start(axis)), max(rect.end(axis), gap.end(axis)))
  label = "Make {piece.cushion.title()} {cm(longer.span(axis))} cm {if side is :length { "long" } else { "wide" }}"
  putting(label, [edits.reshaped(plan, piece.cushion, time, longer)])
}

fn infills(plan: Plan, time: Time, gap: Rect) -> List<Mend> {
  infill = homes.drawn(plan, time, gap) else return []
  [putting("Add a cushion of {infill.size.text()}", [infill])]
}

// Brings each cushion's top to the height that most of the mattress is at, unless that would leave
// one with too little foam.
fn levellings(plan: Plan) -> List<Mend> {
  patches = bed.surface(plan)
  usual = night_review.usual_height(patches) else return []
  changed = plan.cushions.filter_map(cushion => {
    patch = try patches.first_where(it => it.letter == cushion.letter and it.height != usual)
    thickness = try Length.of(cushion.size.thickness + usual - patch.height)
    edits.resized(plan, cushion, cushion.size.resized(:thickness, thickness))
  })

  if changed.any(it => it.size.thickness < plan.limits.least_foam) { return [] }
  changes = changed.map(it => "{it.title()} {cm(it.size.thickness)} cm thick")
  [putting("Make {listed(changes)}", changed)]
}

// The shortest shift that puts a sleeper's hips on one cushion.
fn shifted_sleeper(plan: Plan, at: Int) -> Mend? {
  sleeper = try plan.sleepers.get(at)
  for distance in 10..=furthest_shift by 10 {
    for (sideways, down) in [(distance, 0), (-distance, 0), (0, distance), (0, -distance)] {
      across = Offset.of(sleeper.across + sideways) else continue
      headroom = Offset.of(sleeper.headroom + down) else continue
      moved = Sleeper { ..sleeper, across, headroom }
      if not sleeps_well(plan, at, moved) { continue }

      way = if down > 0 { "down the bed" } else if down < 0 { "up the bed" } else { "over" }
      return Mend {
        label: "Move {sleeper.title()} {cm(distance)} cm {way}",
        remedy: :move_sleeper(at, moved),
      }
    }
  }

  none
}

fn sleeps_well(plan: Plan, at: Int, sleeper: Sleeper) -> Bool {
  body = hips.body(plan, sleeper)
  for other, partner in plan.sleepers {
    if other != at and hips.body(plan, partner).overlaps(body) { return false }
  }

  plan.van.bed().contains(body)
    and hips.joins(plan, sleeper).is_empty()
    and bed.mattress(plan).any(it => it.rect().contains(hips.zone(plan, sleeper)))
}
