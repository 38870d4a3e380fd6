// The ways to change a cushion or the floor. A changed cushion is returned, for `Plan.put`.
import ./cushion { Cushion, Dimensions, Lie, Place, Spot, Time }
import ./geometry { Axis, Rect }
import ./measures { Length, Outline, nearest_length, nearest_offset }
import ./plan { Plan }

// The place for a cushion that would like this footprint, kept inside the van.
pub fn place_at(plan: Plan, footprint: Rect, lie: Lie) -> Place {
  inside = footprint.pushed_into(plan.van.floor())
  :in_use(Spot { x: nearest_offset(inside.left), y: nearest_offset(inside.top), lie })
}

pub fn nudged(plan: Plan, cushion: Cushion, time: Time, x: Int, y: Int) -> Cushion {
  spot = cushion.spot(time) else return cushion
  cushion.placed(time, place_at(plan, spot.footprint(cushion.size).moved(x, y), spot.lie))
}

// Turns a cushion, stands it up or lays it down.
pub fn relaid(plan: Plan, cushion: Cushion, time: Time, lie: Lie) -> Cushion {
  claim result == cushion.placed(time, result.place(time))

  spot = cushion.spot(time) else return cushion
  cushion.placed(time, refitted(plan, cushion, time, spot, cushion.size, lie))
}

// Gives a cushion a new size in both views at once.
pub fn resized(plan: Plan, cushion: Cushion, size: Dimensions) -> Cushion {
  claim result.size == size and result.letter == cushion.letter

  day = follow(plan, cushion, :day, size)

  // A cushion that stays put in the evening goes on staying put.
  night = if cushion.night == cushion.day { day } else { follow(plan, cushion, :night, size) }
  Cushion { ..cushion, size, day, night }
}

// Gives a cushion a new footprint in one view. Its size changes to match, and so the other view's
// footprint changes too.
pub fn reshaped(plan: Plan, cushion: Cushion, time: Time, footprint: Rect) -> Cushion {
  claim result.letter == cushion.letter

  spot = cushion.spot(time) else return cushion
  size = cushion.size
    .resized(spot.lie.side_along(:x), nearest_length(footprint.length()))
    .resized(spot.lie.side_along(:y), nearest_length(footprint.width()))
  place = place_at(plan, footprint, spot.lie)
  if cushion.day == cushion.night { return Cushion { ..cushion, size, day: place, night: place } }
  resized(plan, cushion, size).placed(time, place)
}

fn follow(plan: Plan, cushion: Cushion, time: Time, size: Dimensions) -> Place {
  spot = cushion.spot(time) else return cushion.place(time)
  refitted(plan, cushion, time, spot, size, spot.lie)
}

// When a footprint changes, the edge that's more firmly held stays where it is. So a cushion grows
// away from a wall, and into a gap and not into its neighbour.
fn refitted(
  plan: Plan,
  cushion: Cushion,
  time: Time,
  spot: Spot,
  size: Dimensions,
  lie: Lie,
) -> Place {
  before = spot.footprint(cushion.size)
  neighbours = plan.in_use(time)
    .filter(it => it.cushion.letter != cushion.letter and it.is_flat() == (spot.lie.pose is :flat))
    .map(it => it.rect())
  var after = Spot { ..spot, lie }.footprint(size)
  for axis in Axis.all {
    start_hold = hold(plan, time, before, neighbours, axis, before.start(axis))
    if hold(plan, time, before, neighbours, axis, before.end(axis)) > start_hold {
      after = after.spanning(axis, before.end(axis) - after.span(axis), before.end(axis))
    }
  }

  place_at(plan, after, lie)
}

// How firmly one edge of a footprint is held: most by a wall, then by the edge of what it rests on,
// and least by another cushion.
fn hold(plan: Plan, time: Time, footprint: Rect, neighbours: [Rect], axis: Axis, edge: Int) -> Int {
  bases: List<Rect> = if time is :night {
    [plan.van.bed()]
  } else {
    plan.van.fixtures.map(it => it.rect())
  }

  if is_flush([plan.van.floor()], footprint, axis, edge) { return 3 }
  if is_flush(bases.filter(it => it.overlaps(footprint)), footprint, axis, edge) { return 2 }
  if is_flush(neighbours, footprint, axis, edge) { 1 } else { 0 }
}

fn is_flush(rects: [Rect], footprint: Rect, axis: Axis, edge: Int) -> Bool {
  rects.any(
    it => (it.start(axis) == edge or it.end(axis) == edge)
      and it.meet(footprint).span(axis.other()) > 0
  )
}

// Changes the floor, and brings whatever a wall has passed back inside it. Cushions keep their
// sizes.
pub fn resize_floor(edit plan: Plan, length: Length, width: Length) {
  claim every was in old plan.cushions {
    plan.cushions.any(it => it.letter == was.letter and it.size == was.size)
  }

  (plan.van.length, plan.van.width) = (length, width)
  floor = plan.van.floor()
  plan.van.platform.outline = fitted(plan.van.bed(), floor)
  for edit fixture in plan.van.fixtures { fixture.outline = fitted(fixture.rect(), floor) }

  for cushion in copy plan.cushions {
    plan.put(nudged(plan, nudged(plan, cushion, :day, 0, 0), :night, 0, 0))
  }
}

pub fn fitted(rect: Rect, floor: Rect) -> Outline {
  Outline.nearest(rect.pushed_into(floor).meet(floor))
}
