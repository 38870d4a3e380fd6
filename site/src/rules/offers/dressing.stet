// How new cushions go on the benches and backrests by day. Each bench has a cushion of its own
// size, and each backrest a row of backs, whose heights and joins are left for the bed to decide.
import ../cushion { Cushion, letter_count }
import ../day_review
import ../finding { Finding }
import ../fit
import ../gaps
import ../geometry { Axis, Rect, uncovered }
import ../measures { Length }
import ../plan { Piece, Plan }
import ../positions
import ../resting
import ../seating
import ../van { Fixture }
import ./new_cushions { Foam, furnished, is_sliver, least_side, lying, standing }

// How far a back may rise above its backrest's least height.
pub const most_extra_rise = 200

// Where a back of some thickness stands, for the whole length of its row.
pub data Stance { thickness: Int, footprint: Rect }

// A stretch of a backrest that needs backs, and the heights that they may have.
pub data Row {
  name: Text,
  along: Axis,
  start: Int,
  length: Int,
  lowest: Int,
  tallest: Int,
  stances: List<Stance>,
}

// A back that stands `from` this far along its row, and is left there at night.
pub fn Row.back(self, from: Int, length: Int, height: Int, thickness: Int) -> Cushion? {
  stance = try @stances.first_where(it => it.thickness == thickness)
  standing(
    @name,
    stance.footprint.spanning(@along, @start + from, @start + from + length),
    @along,
    height,
  )
}

// `faults` are those that the seats have with the lowest backs.
pub data Dressing { seats: List<Cushion>, rows: List<Row>, faults: List<Finding> }

// The different ways to dress a van. Where two benches or backrests meet, either may have the
// corner, and the room that a back takes there depends on whether it's thinned for the bed. There
// are none if it takes more cushions than a plan can have.
pub fn all(plan: Plan, foam: Foam) -> List<Dressing> {
  var usable = List<Int>(), found = List<Dressing>()
  for it in [foam.over(plan.van.platform.height), Int(foam.thickness)] {
    if Length.of(it) is not none { usable.push_unique(it) }
  }

  for usual in usable {
    for (seats_first, backs_first) in [(Axis.y, Axis.y), (:x, :x), (:y, :x), (:x, :y)] {
      seats = seats_of(plan, foam, seats_first) else continue
      seated = furnished(plan, seats) else continue
      rows = rows_of(seated, usable, usual, backs_first) else continue
      backs = rows.filter_map(it => it.back(0, it.length, it.lowest, usual))
      dressed = furnished(plan, seats + backs) else continue
      found.push_unique(Dressing { seats, rows, faults: day_review.check_seats(dressed).findings })
    }
  }

  found
}

// Gives the fixtures of one kind their turns, and then puts what they got back in their own order.
fn in_turn<T: Copy + Owned>(
  fixtures: [Fixture],
  turn: fn(Fixture) -> (Int, Bool),
  share: fn(Fixture) -> List<T>,
) -> List<T> {
  var shares = List.filled(fixtures.size, List<T>())
  for at in positions.sorted_by(fixtures, turn) { shares[at] = share(fixtures[at]) }

  shares.flatten()
}

fn seats_of(plan: Plan, foam: Foam, first: Axis) -> List<Cushion>? {
  benches = plan.van.fixtures.filter(it => it.kind is :seat)
  if benches.size > letter_count { return none }
  var covered = List<Rect>()
  in_turn(
    benches,
    it => (-it.height, it.rect().long_axis() != first),
    bench => {
      parts = uncovered(bench.rect(), covered)
      covered.push(bench.rect())
      parts.filter(it => not is_sliver(it)).filter_map(part => {
        is_slept_on = part.overlaps(plan.van.bed())
        lying(
          bench.title(),
          part,
          if is_slept_on { foam.over(bench.height) } else { foam.thickness },
        )
      })
    },
  )
}

fn rows_of(seated: Plan, thicknesses: [Int], usual: Int, first: Axis) -> List<Row>? {
  backrests = seated.van.fixtures.filter(it => it.kind is :backrest)
  if backrests.size > letter_count { return none }
  var taken = List<Rect>()
  in_turn(
    backrests,
    it => (0, it.rect().long_axis() != first),
    backrest => {
      along = backrest.rect().long_axis()
      stances =
        thicknesses.map(it => Stance { thickness: it, footprint: stance_in(seated, backrest, it) })
      stretches = gaps.find_along(stance_in(seated, backrest, usual), along, taken, 0)
      taken += stretches
      stretches.filter(it => it.span(along) >= least_side).map(stretch => {
        lowest = backrest.height + depth_below_seat(seated, backrest, stretch)
        Row {
          name: backrest.title(),
          along,
          start: stretch.start(along),
          length: stretch.span(along),
          lowest: max(lowest, least_side),
          tallest: lowest + most_extra_rise,
          stances,
        }
      })
    },
  )
}

// A back that stands behind its seat has to make up the seat's height before it rises at all.
fn depth_below_seat(seated: Plan, backrest: Fixture, footprint: Rect) -> Int {
  seat_top = seating.seat_top_near(seated, backrest.rect()) else return 0
  back = trial_back(backrest, footprint) else return 0
  spot = back.spot(:day) else return 0
  seat_top - resting.solid_of(seated, :day, Piece { cushion: back, spot }, has_boards: false).z
}

fn trial_back(backrest: Fixture, footprint: Rect) -> Cushion? {
  standing("", footprint, backrest.rect().long_axis(), backrest.height)
}

// A back stands against the far side of its backrest, or if that won't do, flush with the near one.
fn stance_in(seated: Plan, backrest: Fixture, thickness: Int) -> Rect {
  strip = backrest.rect()
  across = strip.long_axis().other()
  sides = [
    strip.spanning(across, strip.start(across), strip.start(across) + thickness),
    strip.spanning(across, strip.end(across) - thickness, strip.end(across)),
  ]

  seats = seated.van.rects_of(:seat).filter(it => seating.backrest_of(seated.van, it) == strip)
  seat = seats.first() else seated.van.floor()
  (far, near) = if strip.middle(across) < seat.middle(across) {
    (sides[0], sides[1])
  } else {
    (sides[1], sides[0])
  }

  if far != near and not suits(seated, backrest, far) and suits(seated, backrest, near) {
    near
  } else {
    far
  }
}

fn suits(seated: Plan, backrest: Fixture, footprint: Rect) -> Bool {
  back = trial_back(backrest, footprint) else return false
  var plan = copy seated
  plan.put(Cushion { ..back, letter: plan.free_letter() else return false })
  fit.misfits(plan, :day).is_empty() and plan.van.fixtures.all(it => {
    if it.kind is not :seat or seating.backrest_of(plan.van, it.rect()) != backrest.rect() {
      return true
    }

    depth = seating.measure_seat(plan, it).depth else return true
    depth.is_within(plan.limits.least_depth, plan.limits.most_depth)
  })
}
