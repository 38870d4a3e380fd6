// How the seats and backrests measure up by day.
import ./benches
import ./cushion { Time }
import ./gaps
import ./geometry { Axis, Rect }
import ./plan { Piece, Plan }
import ./solid { Solid }
import ./van { Fixture, Van }

// A backrest belongs to a seat that it's on, or that's no further from it than this.
const reach = 150

// The least and the greatest of some measures.
pub data Spread { least: Int, most: Int }

fn spread_of(measures: [Int]) -> Spread? {
  Spread { least: try measures.min(), most: try measures.max() }
}

pub fn Spread.is_within(self, least: Int, most: Int) -> Bool { least <= @least and @most <= most }

// `height` is from the floor to the top of the cushions, and `depth` is from the face of the back
// cushions to the front of the seat. A measure is none if there's no cushion to take it from.
pub data Seat { gaps: List<Rect>, thickness: Spread?, height: Spread?, depth: Spread? }

// `height` is how far the cushions rise above the seat.
pub data Backrest { gaps: List<Rect>, height: Spread? }

pub fn measure_seat(plan: Plan, seat: Fixture) -> Seat {
  (pieces, limit) = (plan.in_use(:day), plan.limits.gap)

  // A neighbour that laps over by no more than the gap limit isn't what anyone sits on.
  sat_on = seat.rect().grown(-limit)
  Seat {
    gaps: gaps.find(seat.rect(), pieces.map(it => it.rect()), limit),
    thickness: spread_of(thicknesses_in(pieces, sat_on)),
    height: spread_of(heights_in(plan.van, pieces, sat_on)),
    depth: depth_of(plan, seat.rect()),
  }
}

fn thicknesses_in(pieces: [Piece], area: Rect) -> List<Int> {
  pieces
    .filter(it => it.is_flat() and it.rect().overlaps(area))
    .map(it => Int(it.cushion.size.thickness))
}

// Foam follows what's under it, and another bench may overlap this one and be higher.
fn heights_in(van: Van, pieces: [Piece], area: Rect) -> List<Int> {
  benches.tops_in(van, area)
    .flat_map(level => thicknesses_in(pieces, level.rect).map(it => level.height + it))
}

fn depth_of(plan: Plan, seat: Rect) -> Spread? {
  backrest = try backrest_of(plan.van, seat)
  (along, axis) = (backrest.long_axis(), backrest.long_axis().other())

  // A long bench may have several backrests in a row.
  row = backrest.spanning(along, seat.start(along), seat.end(along))
  backs = standing_in(plan, row, along).map(it => it.rect())
  if backrest.middle(axis) < seat.middle(axis) {
    spread_of(backs.map(it => seat.end(axis) - it.end(axis)))
  } else {
    spread_of(backs.map(it => it.start(axis) - seat.start(axis)))
  }
}

// In a corner, a seat touches two backrests. Its own is the one that runs along more of it.
fn backrest_of(van: Van, seat: Rect) -> Rect? {
  van.rects_of(:backrest)
    .filter(it => it.overlaps(seat.grown(reach)) and run_along(it, seat) > 0)
    .max_by(it => run_along(it, seat))
}

fn run_along(backrest: Rect, seat: Rect) -> Int { backrest.meet(seat).span(backrest.long_axis()) }

// A cushion that only butts against the strip, as in a corner, belongs to the next backrest.
fn standing_in(plan: Plan, strip: Rect, along: Axis) -> List<Piece> {
  plan.in_use(:day).filter(
    it => not it.is_flat()
      and it.rect().overlaps(strip)
      and it.spot.lie.side_along(along) is not :thickness
  )
}

pub fn measure_backrest(plan: Plan, backrest: Fixture) -> Backrest {
  strip = backrest.rect()
  seat_top = plan.in_use(:day)
    .filter(it => it.is_flat() and it.rect().overlaps(strip.grown(reach)))
    .map(it => solid_of(plan, :day, it, has_boards: false).top())
    .max()
  heights = standing_in(plan, strip, strip.long_axis()).map(it => {
    solid = solid_of(plan, :day, it, has_boards: false)
    solid.top() - (seat_top else solid.z)
  })

  Backrest { gaps: gaps_along(plan, strip), height: spread_of(heights) }
}

// Only a backrest's length has to be filled, so a cushion may be thinner than the strip.
fn gaps_along(plan: Plan, strip: Rect) -> List<Rect> {
  (across, limit) = (strip.long_axis().other(), plan.limits.gap)
  lanes = plan.in_use(:day)
    .filter(it => not it.is_flat() and it.rect().overlaps(strip))
    .map(it => it.rect().spanning(across, 0, limit + 1))
  gaps.find(strip.spanning(across, 0, limit + 1), lanes, limit)
    .map(gap => gap.spanning(across, strip.start(across), strip.end(across)))
}

// The room that a cushion takes. It rests on the highest thing under it, and `has_boards` says
// whether the platform has been set up.
pub fn solid_of(plan: Plan, time: Time, piece: Piece, has_boards: Bool) -> Solid {
  (van, rect) = (plan.van, piece.rect())
  var under = van.fixtures
    .filter(it => it.kind is :seat and it.rect().overlaps(rect))
    .map(it => Int(it.height))
  if has_boards and not van.boards_in(rect).is_empty() { under.push(van.platform.height) }
  if not piece.is_flat() {
    for other in plan.in_use(time) {
      if other.is_flat() and other.rect().overlaps(rect) {
        under.push(solid_of(plan, time, other, has_boards).top())
      }
    }
  }

  Solid.over(rect, under.max() else 0, piece.extent().z)
}
