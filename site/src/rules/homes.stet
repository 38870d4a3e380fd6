// Where a cushion goes when it's added or taken out of a locker, and nobody has said where.
import ./bed
import ./cushion { Cushion, Dimensions, Lie, Place, Time }
import ./edits { place_at }
import ./gaps
import ./geometry { Rect }
import ./measures { Length, nearest_length }
import ./plan { Plan, has_places }
import ./seating
import ./van { Fixture, free_lockers }

const usual_thickness = 100
const usual_back_height = 300

// A drawn strip that's thicker than this is taken for a seat cushion, even on a backrest.
const thickest_back = 200

// Returns the first empty place that a cushion fits, if there is one.
fn vacancy(plan: Plan, time: Time, size: Dimensions) -> Place? {
  match time {
    :day => lying_in(plan, holes_in_seats(plan), size) else try standing_in_backrest(plan, size)
    :night => lying_in(plan, bed.find_gaps(plan), size)
  }
}

// A seat cushion can slide in under one that's standing, so only flat ones count.
fn holes_in_seats(plan: Plan) -> List<Rect> {
  taken = plan.in_use(:day).filter(it => it.is_flat()).map(it => it.rect())
  plan.van.rects_of(:seat).flat_map(seat => gaps.find(seat, taken, plan.limits.gap))
}

fn lying_in(plan: Plan, holes: [Rect], size: Dimensions) -> Place? {
  for hole in holes {
    for lie in [Lie {}, Lie { is_turned: true }] {
      footprint = footprint_in(hole, size, lie)
      if hole.contains(footprint) { return place_at(plan, footprint, lie) }
    }
  }

  none
}

fn standing_in_backrest(plan: Plan, size: Dimensions) -> Place? {
  for backrest in plan.van.fixtures.filter(it => it.kind is :backrest) {
    axis = backrest.rect().long_axis()
    holes = seating.measure_backrest(plan, backrest).gaps
    hole = holes.first_where(it => it.span(axis) >= size.length) else continue
    lie = Lie { pose: :on_edge, is_turned: axis is :y }
    return place_at(plan, footprint_in(hole, size, lie), lie)
  }

  none
}

fn footprint_in(hole: Rect, size: Dimensions, lie: Lie) -> Rect {
  extent = lie.extent(size)
  Rect.at(hole.left, hole.top, extent.x, extent.y)
}

// An empty place that fits, or else the middle of the bed, where the cushion is easy to see.
pub fn somewhere_in_use(plan: Plan, time: Time, size: Dimensions) -> Place {
  if vacancy(plan, time, size) is some(place) { return place }
  middle = plan.van.bed()
  footprint = Rect.at(
    middle.middle(:x) - size.length / 2,
    middle.middle(:y) - size.width / 2,
    size.length,
    size.width,
  )
  place_at(plan, footprint, Lie {})
}

// A new cushion that's been drawn in one view, with a place in the other too. Returns none if every
// letter is taken.
pub fn drawn(plan: Plan, time: Time, footprint: Rect) -> Cushion? {
  claim if result is some(cushion) { has_places(cushion, plan.lockers) }

  backrest =
    plan.van.fixtures.first_where(it => it.kind is :backrest and it.rect().overlaps(footprint))
  if time is :day and sides_of(footprint).1 <= thickest_back and backrest is some(found) {
    return back_cushion(plan, footprint, found.height)
  }

  flat_cushion(plan, time, footprint)
}

// The longer side comes first.
fn sides_of(footprint: Rect) -> (Length, Length) {
  axis = footprint.long_axis()
  (nearest_length(footprint.span(axis)), nearest_length(footprint.span(axis.other())))
}

fn back_cushion(plan: Plan, footprint: Rect, least_height: Length) -> Cushion? {
  (length, thickness) = sides_of(footprint)
  size = Dimensions { length, width: max(least_height, usual_back_height), thickness }
  lie = Lie { pose: :on_edge, is_turned: footprint.long_axis() is :y }
  with_both_places(plan, :day, size, place_at(plan, footprint, lie))
}

fn flat_cushion(plan: Plan, time: Time, footprint: Rect) -> Cushion? {
  (length, width) = sides_of(footprint)
  thickness = plan.cushions.first()?.size.thickness else usual_thickness
  lie = Lie { is_turned: footprint.long_axis() is :y }
  with_both_places(
    plan,
    time,
    Dimensions { length, width, thickness },
    place_at(plan, footprint, lie),
  )
}

fn with_both_places(plan: Plan, time: Time, size: Dimensions, place: Place) -> Cushion? {
  cushion = Cushion { letter: try plan.free_letter(), name: "", size, day: place, night: place }
  if time is :day and can_stay(plan, cushion) { return cushion }
  other = vacancy(plan, time.other(), size)
    else if free_lockers(plan.lockers, time.other()).first() is some(locker) {
      :stowed(locker)
    } else {
      somewhere_in_use(plan, time.other(), size)
    }

  cushion.placed(time.other(), other)
}

// Whether a seat cushion can be slept on just where it's sat on.
fn can_stay(plan: Plan, cushion: Cushion) -> Bool {
  spot = cushion.spot(:day) else return false
  footprint = spot.footprint(cushion.size)
  spot.lie.pose is :flat
    and not plan.in_use(:night).any(it => it.rect().overlaps(footprint))
    and (plan.van.bed().contains(footprint) or not plan.van.bed().overlaps(footprint))
}

pub fn bare_fixtures(plan: Plan) -> List<Fixture> {
  plan.van.fixtures.filter(it => match it.kind {
    :seat => seating.measure_seat(plan, it).thickness is none
    :backrest => seating.measure_backrest(plan, it).height is none
    :cupboard => false
  })
}

// Gives each bare seat and backrest a cushion of its own size. Seats go first, so that they get to
// stay where they are at night.
pub fn upholster(edit plan: Plan) {
  claim every was in old plan.cushions { plan.cushions.has(was) }

  for fixture in bare_fixtures(plan).sorted_by(it => it.kind is :backrest) {
    made = if fixture.kind is :backrest {
      back_cushion(plan, fixture.rect(), fixture.height)
    } else {
      flat_cushion(plan, :day, fixture.rect())
    }

    cushion = made else return
    plan.put(Cushion { ..cushion, name: fixture.title() })
  }
}
