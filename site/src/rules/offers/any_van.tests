// Holds rearranging to a slow model, in small vans where everything is on a grid.
import random
import ../../testing/builders { add, add_locker, leave, on_edge, set_free }
import ../choices { HeadEnd, Limits, Sleeper }
import ../cushion { Cushion, Lie, Place, Spot }
import ../geometry { Axis, Rect }
import ../measures { Outline }
import ../plan { Plan }
import ../review { Review }
import ../van { Fixture, Platform, Van }
import ./rearranging
import ./shortlist { moved_count }

const cell = 400
const bed = Rect.at(cell, 0, 4 * cell, 3 * cell)

// Cuts an area into pieces, at multiples of `step`.
fn cut_up(area: Rect, count: Int, step: Int, edit rng: random.Rng) -> List<Rect> {
  var pieces: List<Rect> = [area]
  while pieces.size < count {
    (at, axis) = (rng.below(pieces.size), Axis.all[rng.below(2)])
    whole = copy pieces[at]
    if whole.span(axis) < 2 * step { continue }
    cut = whole.start(axis) + step * (1 + rng.below(whole.span(axis) / step - 1))
    pieces[at] = whole.spanning(axis, whole.start(axis), cut)
    pieces.push(whole.spanning(axis, cut, whole.end(axis)))
  }

  pieces
}

// Some of its cushions are the right sizes for the bed. By day each is a seat, a back or stowed.
fn any_van(edit rng: random.Rng) -> Plan {
  platform = Platform { outline: Outline.nearest(bed), height: 380 }
  var plan = Plan(Van { length: 6 * cell, width: 5 * cell, platform, fixtures: [] })
  plan.limits = Limits { gap: 0, step: 20 * rng.below(2), least_depth: 10, most_depth: 8000 }
  plan.head_end = HeadEnd.all[rng.below(4)]
  for at in 0..rng.below(3) {
    plan.sleepers.push(Sleeper {
      name: "",
      height: 1100,
      across: 240 + 700 * at + 10 * rng.below(3),
    })
  }

  for _ in 0..rng.below(4) {
    add_locker(
      edit plan,
      cell * (2 + rng.below(3)),
      cell * (1 + rng.below(3)),
      120 * (1 + rng.below(2)),
    )
  }

  var pieces = cut_up(bed, 2 + rng.below(5), cell, edit rng)
    + cut_up(bed, 5, cell, edit rng)[..rng.below(3)].list()
  rng.shuffle(edit pieces)
  for piece in pieces {
    for attempt in 0..20 {
      var next = copy plan
      (x, y) = if attempt == 0 {
        (piece.left, piece.top)
      } else {
        (cell * rng.below(5), cell * rng.below(4))
      }

      add_by_day(edit next, Rect.at(x, y, piece.length(), piece.width()), edit rng)
      if not Review(next, :day).passes() { continue }
      plan = next
      break
    }
  }

  plan
}

fn add_by_day(edit plan: Plan, rect: Rect, edit rng: random.Rng) {
  thickness = match rng.below(16) {
    0 => 70
    1 => 100
    else => 120
  }

  size = (rect.length(), rect.width(), thickness)
  match rng.below(3) {
    0 => {
      plan.van.fixtures.push(Fixture {
        kind: :seat,
        name: "",
        outline: Outline.nearest(rect),
        height: 500 - thickness,
      })

      leave(edit plan, "Seat", size, rect.left, rect.top)
    }
    1 if not plan.lockers.is_empty() =>
      add(edit plan, "Infill", size, day: :stowed(rng.below(plan.lockers.size)))
    else => {
      strip = Rect { ..rect, bottom: rect.top + thickness }
      plan.van.fixtures.push(Fixture {
        kind: :backrest,
        name: "",
        outline: Outline.nearest(strip),
        height: 10,
      })

      leave(edit plan, "Back", size, rect.left, rect.top, lie: on_edge)
    }
  }
}

// The cells of the bed that a cushion lies flat on, with a bit for each.
fn cells_of(cushion: Cushion) -> Int {
  spot = cushion.spot(:night) else return 0
  var bits = 0
  for at in 0..12 {
    if spot.lie.pose is :flat
        and spot.footprint(cushion.size).has(bed.left + at % 4 * cell, at / 4 * cell) {
      bits = bits | (1 << at)
    }
  }

  bits
}

// Everywhere that a cushion may go at night.
fn options(plan: Plan, cushion: Cushion) -> List<(Cushion, Int)> {
  var places: List<Place> = [cushion.day]
  for locker in 0..plan.lockers.size { places.push_unique(:stowed(locker)) }

  places.retain(it => not (it is :stowed(locker) and plan.lockers[locker].free is :day_only))
  for at in 0..24 {
    spot = Spot {
      x: bed.left + at % 4 * cell,
      y: at / 4 % 3 * cell,
      lie: Lie { is_turned: at >= 12 },
    }

    is_needless = spot.lie.is_turned and cushion.size.length == cushion.size.width
    if bed.contains(spot.footprint(cushion.size)) and not is_needless {
      places.push_unique(:in_use(spot))
    }
  }

  places.map(place => (cushion.placed(:night, place), cells_of(cushion.placed(:night, place))))
}

// The fewest moves of any ready plan that covers every cell, if that's below `bar`. Otherwise it's
// `bar`.
fn fewest_moves(
  edit plan: Plan,
  rest: [List<(Cushion, Int)>],
  covered: Int,
  moves: Int,
  bar: Int,
) -> Int {
  if moves >= bar { return bar }
  next = rest.first()
    else return if covered == 0xfff and Review(plan, :night).passes() { moves } else { bar }
  var best = bar
  for (cushion, cells) in next {
    if (covered & cells) != 0 { continue }
    plan.put(cushion)
    best = fewest_moves(
      edit plan,
      rest[1..],
      covered | cells,
      moves + if cushion.night == cushion.day { 0 } else { 1 },
      best,
    )
  }

  best
}

fn modelled(plan: Plan) -> Int? {
  var scratch = copy plan
  moves = fewest_moves(edit scratch, plan.cushions.map(it => options(plan, it)), 0, 0, 99)
  if moves == 99 { none } else { moves }
}

test "the first offer moves as few as the best of all the ways to place each cushion" (seed: u32) {
  set_time_limit(2m)
  var rng = random.new(seed)
  plan = any_van(edit rng)
  expect rearranging.search(plan).plans.first().map(it => moved_count(it)) == modelled(plan)
}

// Some of the lockers become free by day only, and there may be more that are free only at night.
fn with_part_time_lockers(van: Plan, edit rng: random.Rng) -> Plan {
  var plan = copy van
  for it in van.cushions { plan.put(it.placed(:night, :in_use(Spot { x: 0, y: 0 }))) }
  for at in 0..van.lockers.size {
    if rng.below(3) > 0 { set_free(edit plan, at, :day_only) }
  }

  for _ in 0..rng.below(3) {
    add_locker(
      edit plan,
      cell * (2 + rng.below(3)),
      cell * (1 + rng.below(3)),
      240,
      free: :night_only,
    )
  }

  plan
}

test "so it does when lockers are free at only one time" (seed: u32) {
  set_time_limit(2m)
  var rng = random.new(seed)
  plan = with_part_time_lockers(any_van(edit rng), edit rng)
  expect rearranging.search(plan).plans.first().map(it => moved_count(it)) == modelled(plan)
}

test "any eight pieces that were cut from the bed, to the millimetre, go back together" (
  seed: u32,
) {
  var rng = random.new(seed)
  platform = Platform { outline: Outline.nearest(bed), height: 380 }
  var plan = Plan(Van { length: 6 * cell, width: 5 * cell, platform, fixtures: [] })
  plan.limits.gap = 0
  add_locker(edit plan, 2000, 2000, 1000)

  // No straight cut goes right across a pinwheel.
  hub = Rect.at(
    bed.left + 300 + rng.below(400),
    200 + rng.below(300),
    200 + rng.below(400),
    200 + rng.below(300),
  )
  pinwheel = [
    Rect { ..bed, right: hub.right, bottom: hub.top },
    Rect { ..bed, left: hub.right, bottom: hub.bottom },
    Rect { ..bed, left: hub.left, top: hub.bottom },
    Rect { ..bed, right: hub.left, top: hub.top },
  ]
  var pieces = if seed % 2 == 0 {
    cut_up(bed, 8, 11, edit rng)
  } else {
    pinwheel.list() + cut_up(hub, 4, 11, edit rng)
  }

  rng.shuffle(edit pieces)
  for it in pieces {
    add(
      edit plan,
      "",
      if rng.below(2) == 0 {
        (it.length(), it.width(), 120)
      } else {
        (it.width(), it.length(), 120)
      },
    )
  }

  expect rearranging.search(plan).plans.first().map(it => moved_count(it)) == 8
}
