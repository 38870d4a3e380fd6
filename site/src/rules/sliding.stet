// Whether a cushion can be pushed to its place for the night, or has to be carried there.
import ./cushion { Cushion }
import ./evening { Step, whereabouts }
import ./gaps
import ./geometry { Rect }
import ./plan { Piece, Plan }
import ./resting
import ./solid { Solid }

// `done` has the steps that come before the cushion is moved.
pub fn can_slide(plan: Plan, done: [Step], cushion: Cushion) -> Bool {
  (some(from), some(to)) = (cushion.spot(:day), cushion.spot(:night)) else return false
  if from.lie != to.lie or whereabouts(done, cushion.letter) != :at(:day) { return false }

  start = solid_after(plan, done, cushion) else panic("a cushion that's in use takes no room")
  path = Solid.over(around(start.rect(), to.footprint(cushion.size)), start.z, start.extent.z)
  others = plan.cushions
    .filter(it => it.letter != cushion.letter)
    .filter_map(it => solid_after(plan, done, it))
  is_held_up(plan, done, path) and not (fittings(plan, done) + others).any(it => it.overlaps(path))
}

// Unless it's on the floor already, a cushion needs a bench or the boards under it all the way.
fn is_held_up(plan: Plan, done: [Step], path: Solid) -> Bool {
  var supports = plan.van.rects_of(:seat)
  if done.has(:set_up_platform) { supports += plan.van.boards() }
  path.z == 0 or gaps.find(path.rect(), supports, plan.limits.gap).is_empty()
}

fn around(a: Rect, b: Rect) -> Rect {
  Rect {
    left: min(a.left, b.left),
    top: min(a.top, b.top),
    right: max(a.right, b.right),
    bottom: max(a.bottom, b.bottom),
  }
}

// The room that a cushion takes once some steps have been taken, unless it's stowed or set aside.
fn solid_after(plan: Plan, done: [Step], cushion: Cushion) -> Solid? {
  :at(time) = whereabouts(done, cushion.letter) else return none
  piece = Piece { cushion, spot: try cushion.spot(time) }
  resting.solid_of(plan, time, piece, has_boards: done.has(:set_up_platform))
}

fn fittings(plan: Plan, done: [Step]) -> List<Solid> {
  van = plan.van
  var solids = van.fixtures
    .filter(it => it.kind is not :backrest)
    .map(it => Solid.over(it.rect(), 0, it.height))
  if done.has(:set_up_platform) {
    solids += van.boards().map(rect => Solid.over(rect, 0, van.platform.height))
  }

  solids
}
