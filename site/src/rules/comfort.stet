// What it takes for the seats to be comfortable. Nothing here runs: it's the rule that the code in
// seating and day_review is proved to follow.
import ./benches
import ./fit
import ./gaps
import ./geometry { Rect }
import ./plan { Plan }
import ./seating
import ./van { Fixture, Van }

// There's a seat, every cushion is in place, and nothing is wrong with any seat or backrest.
pub spec fn is_comfortable(plan: Plan) -> Bool {
  plan.van.fixtures.any(it => it.kind is :seat) and has_no_fault(plan)
}

pub spec fn has_no_fault(plan: Plan) -> Bool {
  fit.all_in_place(plan, :day) and every it in plan.van.fixtures { is_good(plan, it) }
}

pub spec fn is_good(plan: Plan, fixture: Fixture) -> Bool {
  match fixture.kind {
    :seat => is_good_seat(plan, fixture.rect())
    :backrest => is_good_backrest(plan, fixture.rect(), fixture.height)
    :cupboard => true
  }
}

// A seat is covered and level, and within the limits for foam, height and depth. With nothing to
// lean on, it can't be too deep, but it has to be deep enough whichever way someone faces.
pub spec fn is_good_seat(plan: Plan, seat: Rect) -> Bool {
  opaque

  limits = plan.limits
  is_covered(plan, seat)
    and (any mm: Int { is_foam(plan, seat, mm) })
    and (any mm: Int { is_height(plan, seat, mm) })
    and (every mm: Int {
      if is_foam(plan, seat, mm) { mm >= limits.least_foam }
    })
    and (every mm: Int {
      if is_height(plan, seat, mm) { limits.least_height <= mm <= limits.most_height }
    })
    and (every a: Int, b: Int {
      if is_height(plan, seat, a) and is_height(plan, seat, b) { a - b <= limits.step }
    })
    and (every mm: Int {
      if is_depth(plan, seat, mm) { limits.least_depth <= mm <= limits.most_depth }
    })
    and ((any mm: Int { is_depth(plan, seat, mm) })
      or min(seat.length(), seat.width()) >= limits.least_depth)
}

pub spec fn is_covered(plan: Plan, seat: Rect) -> Bool {
  opaque

  every x: Int, y: Int {
    not gaps.drops_through(x, y, seat, plan.in_use(:day).map(it => it.rect()), plan.limits.gap)
  }
}

// A seat without a rim as wide as the gap limit, or a narrower rim if that would leave nothing.
pub spec fn sat_on(plan: Plan, seat: Rect) -> Rect {
  opaque

  breadth = min(seat.length(), seat.width())
  seat.grown(-if 2 * plan.limits.gap < breadth { Int(plan.limits.gap) } else { (breadth - 1) / 2 })
}

// Whether a cushion of this thickness is sat on.
pub spec fn is_foam(plan: Plan, seat: Rect, mm: Int) -> Bool {
  opaque

  any it in plan.in_use(:day) {
    it.is_flat() and it.rect().overlaps(sat_on(plan, seat)) and it.cushion.size.thickness == mm
  }
}

// Whether someone could sit this far above the floor, anywhere on the seat.
pub spec fn is_height(plan: Plan, seat: Rect, mm: Int) -> Bool {
  opaque

  any x: Int, y: Int { sat_on(plan, seat).has(x, y) and is_top_at(plan, x, y, mm) }
}

// Whether a cushion lies on a bench at this point, with its top this far above the floor.
pub spec fn is_top_at(plan: Plan, x: Int, y: Int, mm: Int) -> Bool {
  opaque

  any it in plan.in_use(:day) {
    it.is_flat()
      and it.rect().has(x, y)
      and benches.is_top_at(plan.van, x, y, mm - it.cushion.size.thickness)
  }
}

// Whether a backrest is within 15 cm of a seat, and runs along some of it.
pub spec fn is_in_reach(strip: Rect, seat: Rect) -> Bool {
  strip.overlaps(seat.grown(150)) and shared_length(strip, seat) > 0
}

// How much of a seat a backrest runs along.
pub spec fn shared_length(strip: Rect, seat: Rect) -> Int {
  along = strip.long_axis()
  min(strip.end(along), seat.end(along)) - max(strip.start(along), seat.start(along))
}

// How far the line down a backrest's middle is from a seat, past its side or past its end.
pub spec fn clearance(strip: Rect, seat: Rect) -> Int {
  across = strip.long_axis().other()
  line = strip.middle(across)
  beside = max(line, seat.start(across)) - min(line, seat.end(across))
  max(beside, -shared_length(strip, seat))
}

// Whether a backrest is off a seat, and as near to a seat on its far side.
pub spec fn could_be_anothers(van: Van, strip: Rect, seat: Rect) -> Bool {
  opaque

  across = strip.long_axis().other()
  line = strip.middle(across)
  clearance(strip, seat) > 0 and any it in van.fixtures {
    it.kind is :seat
      and (line < it.rect().middle(across)) != (line < seat.middle(across))
      and clearance(strip, it.rect()) <= clearance(strip, seat)
  }
}

// Whether it's this far from the face of one of the seat's back cushions to the seat's front. A
// seat with no backrest has no depth.
pub spec fn is_depth(plan: Plan, seat: Rect, mm: Int) -> Bool {
  opaque

  backrest = seating.backrest_of(plan.van, seat) else return false
  (along, across) = (backrest.long_axis(), backrest.long_axis().other())
  any it in plan.in_use(:day) {
    not it.is_flat()
      and it.spot.lie.side_along(along) is not :thickness
      and it.rect().overlaps(backrest.spanning(along, seat.start(along), seat.end(along)))
      and mm
        == if backrest.middle(across) < seat.middle(across) {
          seat.end(across) - it.rect().end(across)
        } else {
          it.rect().start(across) - seat.start(across)
        }
  }
}

// A backrest is filled from end to end, and each of its cushions rises far enough above the seat.
pub spec fn is_good_backrest(plan: Plan, strip: Rect, least_rise: Int) -> Bool {
  opaque

  is_filled(plan, strip) and (any mm: Int { is_rise(plan, strip, mm) }) and every mm: Int {
    if is_rise(plan, strip, mm) { mm >= least_rise }
  }
}

pub spec fn is_filled(plan: Plan, strip: Rect) -> Bool {
  opaque

  every at: Int { not is_bare_from(plan, strip, at) }
}

// Whether more than the gap limit of a backrest's length, from here on, has no cushion standing in
// it.
pub spec fn is_bare_from(plan: Plan, strip: Rect, at: Int) -> Bool {
  (along, limit) = (strip.long_axis(), plan.limits.gap)
  strip.start(along) <= at and at + limit < strip.end(along) and every it in plan.in_use(:day) {
    it.is_flat()
      or not it.rect().overlaps(strip)
      or it.rect().end(along) <= at
      or at + limit < it.rect().start(along)
  }
}

// Whether one of a backrest's cushions rises this far above the seat. If there's no seat cushion
// near, that's the whole of its height.
pub spec fn is_rise(plan: Plan, strip: Rect, mm: Int) -> Bool {
  opaque

  any it in plan.in_use(:day) {
    not it.is_flat()
      and it.spot.lie.side_along(strip.long_axis()) is not :thickness
      and it.rect().overlaps(strip)
      and mm
        == if seating.seat_top_near(plan, strip) is some(seat_top) {
          seating.top_by_day(plan, it) - seat_top
        } else {
          it.extent().z
        }
  }
}
