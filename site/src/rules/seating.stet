// How the seats and backrests measure up by day.
import ./benches { Level }
import ./comfort
import ./gaps
import ./geometry { Axis, Rect }
import ./plan { Piece, Plan }
import ./resting
import ./spread { Spread, is_spread_of, spread_of }
import ./van { Fixture, Van }

// A backrest belongs to a seat that it's on, or that's no further from it than this. The claims
// spell the number out, so that they notice if it's changed.
const reach = 150

// `height` is from the floor to the top of the cushions, and `depth` is from the face of the back
// cushions to the front of the seat. A measure is none if there's no cushion to take it from.
pub data Seat { gaps: List<Rect>, thickness: Spread?, height: Spread?, depth: Spread? }

// `height` is how far the cushions rise above the seat.
pub data Backrest { gaps: List<Rect>, height: Spread? }

pub fn measure_seat(plan: Plan, seat: Fixture) -> Seat {
  claim result.gaps.is_empty() == comfort.is_covered(plan, seat.rect())
  claim is_spread_of(result.thickness, mm => comfort.is_foam(plan, seat.rect(), mm))
  claim is_spread_of(result.height, mm => comfort.is_height(plan, seat.rect(), mm))
  claim is_spread_of(result.depth, mm => comfort.is_depth(plan, seat.rect(), mm))

  (pieces, limit) = (plan.in_use(:day), plan.limits.gap)

  // A neighbour that laps over by no more than the gap limit isn't what anyone sits on. But
  // however narrow a seat is, its middle counts.
  breadth = min(seat.outline.length, seat.outline.width)
  sat_on = seat.rect().grown(-min(limit, (breadth - 1) / 2))
  prove sat_on == comfort.sat_on(plan, seat.rect())
  Seat {
    gaps: gaps.find(seat.rect(), pieces.map(it => it.rect()), limit),
    thickness: spread_of(thicknesses_in(plan, sat_on)),
    height: spread_of(heights_in(plan, sat_on)),
    depth: spread_of(depths_of(plan, seat.rect())),
  }
}

fn thicknesses_in(plan: Plan, area: Rect) -> List<Int> {
  claim every mm: Int {
    result.has(mm) == any it in plan.in_use(:day) {
      it.is_flat() and it.rect().overlaps(area) and it.cushion.size.thickness == mm
    }
  }

  plan.in_use(:day)
    .filter(it => it.is_flat() and it.rect().overlaps(area))
    .map(it => Int(it.cushion.size.thickness))
}

// Foam follows what's under it, and another bench may overlap this one and be higher.
fn heights_in(plan: Plan, area: Rect) -> List<Int> {
  claim every x: Int, y: Int, mm: Int {
    if area.has(x, y) and comfort.is_top_at(plan, x, y, mm) { result.has(mm) }
  }

  claim every mm in result {
    any x: Int, y: Int { area.has(x, y) and comfort.is_top_at(plan, x, y, mm) }
  }

  var heights = List<Int>()
  levels = benches.tops_in(plan.van, area)
  for at, level in levels {
    invariant every done in levels[..at] {
      every x: Int, y: Int, mm: Int {
        if done.rect.has(x, y) and comfort.is_top_at(plan, x, y, mm) { heights.has(mm) }
      }
    }

    heights += heights_on(plan, level)
  }

  heights
}

fn heights_on(plan: Plan, level: Level) -> List<Int> {
  proved require every x: Int, y: Int {
    if level.rect.has(x, y) { benches.is_top_at(plan.van, x, y, level.height) }
  }

  claim every x: Int, y: Int, mm: Int {
    if level.rect.has(x, y) and comfort.is_top_at(plan, x, y, mm) { result.has(mm) }
  }

  claim every mm in result {
    any x: Int, y: Int { level.rect.has(x, y) and comfort.is_top_at(plan, x, y, mm) }
  }

  var heights = List<Int>()
  pieces = plan.in_use(:day)
  for at, piece in pieces {
    invariant every it in pieces[..at] {
      if it.is_flat() and it.rect().overlaps(level.rect) {
        heights.has(level.height + it.cushion.size.thickness)
      }
    }

    if not piece.is_flat() or not piece.rect().overlaps(level.rect) { continue }
    spec shared = piece.rect().meet(level.rect)
    prove level.rect.has(shared.left, shared.top)
    prove comfort.is_top_at(
      plan,
      shared.left,
      shared.top,
      level.height + piece.cushion.size.thickness,
    )
    heights.push(level.height + piece.cushion.size.thickness)
  }

  heights
}

fn depths_of(plan: Plan, seat: Rect) -> List<Int> {
  claim every mm: Int { result.has(mm) == comfort.is_depth(plan, seat, mm) }

  backrest = backrest_of(plan.van, seat) else return []
  (along, axis) = (backrest.long_axis(), backrest.long_axis().other())

  // A long bench may have several backrests in a row.
  backs = standing_in(plan, backrest.spanning(along, seat.start(along), seat.end(along)), along)
  if is_before(backrest, seat) {
    backs.map(it => seat.end(axis) - it.rect().end(axis))
  } else {
    backs.map(it => it.rect().start(axis) - seat.start(axis))
  }
}

// A seat's own backrest is the one that runs along most of it, unless that could be another seat's.
// If they all could, it's the nearest.
pub fn backrest_of(van: Van, seat: Rect) -> Rect? {
  claim every it in van.fixtures {
    strip = it.rect()
    if it.kind is :backrest and comfort.is_in_reach(strip, seat) {
      result is some(own)
        and if comfort.could_be_anothers(van, own, seat) {
          comfort.could_be_anothers(van, strip, seat)
            and comfort.clearance(own, seat) <= comfort.clearance(strip, seat)
        } else {
          comfort.could_be_anothers(van, strip, seat)
            or comfort.shared_length(own, seat) >= comfort.shared_length(strip, seat)
        }
    }
  }

  claim if result is some(own) {
    comfort.is_in_reach(own, seat)
      and any it in van.fixtures { it.kind is :backrest and it.rect() == own }
  }

  van.rects_of(:backrest)
    .filter(it => it.overlaps(seat.grown(reach)) and run_along(it, seat) > 0)
    .max_by(it => rank(van, it, seat))
}

// Nobody's bench is measured from a short backrest across its end, when a longer one stands on it.
// The claim leaves rules/comfort out, so that a slip there can't make it true.
pub proof fn faces_the_right_way(van: Van, seat: Fixture, back: Fixture) {
  require van.fixtures.has(back) and back.kind is :backrest and seat.rect().contains(back.rect())
  claim backrest_of(van, seat.rect()) is some(own)
    and max(own.length(), own.width()) >= max(back.outline.length, back.outline.width)
}

// In a corner, a seat touches two backrests, and its own is the one that runs along more of it. Any
// that could be another seat's rank below zero, with the nearest highest.
fn rank(van: Van, backrest: Rect, seat: Rect) -> Int {
  claim result
    == if comfort.could_be_anothers(van, backrest, seat) {
      -comfort.clearance(backrest, seat)
    } else {
      comfort.shared_length(backrest, seat)
    }

  away = distance(backrest, seat)
  could_be_anothers = away > 0 and van.rects_of(:seat).any(other => {
    is_before(backrest, other) != is_before(backrest, seat) and distance(backrest, other) <= away
  })

  if could_be_anothers { -away } else { run_along(backrest, seat) }
}

// Whether a backrest is on the side of a seat that's toward the van's front or its right wall.
fn is_before(backrest: Rect, seat: Rect) -> Bool {
  across = backrest.long_axis().other()
  backrest.middle(across) < seat.middle(across)
}

// How far a seat is from the line down a backrest's middle.
fn distance(backrest: Rect, seat: Rect) -> Int {
  claim result == comfort.clearance(backrest, seat)

  across = backrest.long_axis().other()
  between = backrest.spanning(across, backrest.middle(across), backrest.middle(across)).meet(seat)
  max(0, -min(between.length(), between.width()))
}

fn run_along(backrest: Rect, seat: Rect) -> Int { backrest.meet(seat).span(backrest.long_axis()) }

// A cushion that only butts against the strip, as in a corner, belongs to the next backrest.
fn standing_in(plan: Plan, strip: Rect, along: Axis) -> List<Piece> {
  plan.in_use(:day).filter(
    it => not it.is_flat()
      and it.rect().overlaps(strip)
      and it.spot.lie.side_along(along) is not :thickness
  )
}

pub fn measure_backrest(plan: Plan, backrest: Fixture) -> Backrest {
  claim result.gaps.is_empty() == comfort.is_filled(plan, backrest.rect())
  claim is_spread_of(result.height, mm => comfort.is_rise(plan, backrest.rect(), mm))

  strip = backrest.rect()
  Backrest { gaps: gaps_along(plan, strip), height: spread_of(rises_in(plan, strip)) }
}

fn rises_in(plan: Plan, strip: Rect) -> List<Int> {
  claim every mm: Int { result.has(mm) == comfort.is_rise(plan, strip, mm) }

  backs = standing_in(plan, strip, strip.long_axis())
  seat_top = seat_top_near(plan, strip) else return backs.map(it => it.extent().z)
  backs.map(it => top_by_day(plan, it) - seat_top)
}

// The top of the highest seat cushion that's within reach of a backrest.
pub fn seat_top_near(plan: Plan, strip: Rect) -> Int? {
  claim every it in plan.in_use(:day) {
    if it.is_flat() and it.rect().overlaps(strip.grown(150)) {
      result is some(top) and top >= top_by_day(plan, it)
    }
  }

  claim if result is some(top) {
    any it in plan.in_use(:day) {
      it.is_flat() and it.rect().overlaps(strip.grown(150)) and top == top_by_day(plan, it)
    }
  }

  plan.in_use(:day)
    .filter(it => it.is_flat() and it.rect().overlaps(strip.grown(reach)))
    .map(it => top_by_day(plan, it))
    .max()
}

pub fn top_by_day(plan: Plan, piece: Piece) -> Int {
  resting.solid_of(plan, :day, piece, has_boards: false).top()
}

// Only a backrest's length has to be filled, so a cushion may be thinner than the strip.
fn gaps_along(plan: Plan, strip: Rect) -> List<Rect> {
  claim result.is_empty() == comfort.is_filled(plan, strip)

  backs = plan.in_use(:day).filter(it => not it.is_flat()).map(it => it.rect())
  gaps.find_along(strip, strip.long_axis(), backs, plan.limits.gap)
}
