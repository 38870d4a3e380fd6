// Whether the cushions that are in use could really be where they're drawn.
import ./cushion { Letter, Time }
import ./gaps
import ./geometry { Axis, Rect }
import ./plan { Piece, Plan }
import ./van { Van }

pub type Fault =
  | overlaps(Letter)
  | through_wall
  | in_cupboard
  | unsupported
  | no_backrest
  | stands_on_bed
  | sticks_out(by: Int)
  | would_topple

// `area` is the part of the cushion that's at fault.
pub data Misfit { letter: Letter, fault: Fault, area: Rect }

// A standing cushion stands on top of a flat one, so only two of the same sort can be in each
// other's way.
pub fn collide(a: Piece, b: Piece) -> Bool {
  claim every x: Int, y: Int {
    if a.is_flat() == b.is_flat() and a.rect().has(x, y) and b.rect().has(x, y) { result }
  }

  claim if result { a.is_flat() == b.is_flat() and a.rect().overlaps(b.rect()) }

  a.is_flat() == b.is_flat() and a.rect().overlaps(b.rect())
}

// Whether a bench, or at night the bed, reaches under some part of an area.
pub spec fn is_held_up(van: Van, time: Time, area: Rect) -> Bool {
  van.has_in(:seat, area) or (time is :night and van.bed().overlaps(area))
}

// Whether a square just wider than the gap limit, with its corner at this point, is part of a
// cushion and has nothing under it.
pub spec fn overhangs_at(plan: Plan, time: Time, cushion: Rect, x: Int, y: Int) -> Bool {
  limit = plan.limits.gap
  gaps.drops_through(x, y, cushion, if time is :night { [plan.van.bed()] } else { [] }, limit)
    and every it in plan.van.fixtures {
      it.kind is not :seat or gaps.drops_through(x, y, cushion, [it.rect()], limit)
    }
}

// Whether a standing cushion is balanced on the flat ones under it, or if there are none, on the
// benches. If there's neither, it stands on the floor.
pub spec fn is_steady(plan: Plan, time: Time, rect: Rect) -> Bool {
  opaque

  flats = plan.in_use(time).filter(it => it.is_flat()).map(it => it.rect())
  if flats.any(it => it.overlaps(rect)) {
    is_balanced(rect, flats)
  } else {
    is_balanced(rect, plan.van.rects_of(:seat))
  }
}

// Whether a cushion that's on any of these has one under each side of its middle, both ways.
spec fn is_balanced(rect: Rect, bases: [Rect]) -> Bool {
  opaque

  if bases.any(it => it.overlaps(rect)) {
    every axis: Axis {
      ends = rect.start(axis) + rect.end(axis)
      (any it in bases { it.overlaps(rect) and 2 * it.start(axis) <= ends })
        and any it in bases { it.overlaps(rect) and 2 * it.end(axis) >= ends }
    }
  }
}

// Whether a stretch of a standing cushion's face that starts here, and is just longer than the gap
// limit, is over no seat and in no backrest.
pub spec fn sticks_out_from(plan: Plan, piece: Piece, at: Int) -> Bool {
  (rect, along, limit) = (piece.rect(), piece.spot.lie.face_axis(), plan.limits.gap)
  rect.start(along) <= at and at + limit < rect.end(along) and every it in plan.van.fixtures {
    it.kind is :cupboard
      or not it.rect().overlaps(rect)
      or it.rect().end(along) <= at
      or at + limit < it.rect().start(along)
  }
}

// Whether a cushion is within the walls with no cupboard in its way, and is held up if it's flat,
// or else is steady, has a backrest to lean on, doesn't stick out and is off the bed at night.
pub spec fn is_in_place(plan: Plan, time: Time, piece: Piece) -> Bool {
  opaque

  (van, rect) = (plan.van, piece.rect())
  0 <= rect.left
    and rect.right <= van.length
    and 0 <= rect.top
    and rect.bottom <= van.width
    and not van.is_blocked(time, rect)
    and if piece.is_flat() {
      is_held_up(van, time, rect)
        and every x: Int, y: Int { not overhangs_at(plan, time, rect, x, y) }
    } else {
      van.has_in(:backrest, rect)
        and not (time is :night and van.bed().overlaps(rect))
        and is_steady(plan, time, rect)
        and every at: Int { not sticks_out_from(plan, piece, at) }
    }
}

pub spec fn all_in_place(plan: Plan, time: Time) -> Bool {
  all = plan.in_use(time)
  (every piece in all { is_in_place(plan, time, piece) }) and every later in 0..all.size {
    every earlier in 0..later { not collide(all[earlier], all[later]) }
  }
}

pub fn misfits(plan: Plan, time: Time) -> List<Misfit> {
  claim result.is_empty() == all_in_place(plan, time)

  pieces = plan.in_use(time)
  collisions(pieces) + pieces.flat_map(piece => out_of_place(plan, time, piece))
}

// Nobody is told that a cushion can stand where it's drawn, and then finds it balanced on the lip
// of the one cushion under it. The claim leaves `is_in_place` out, so that a slip there can't make
// it true.
pub proof fn stands_firm(plan: Plan, time: Time, back: Piece, seat: Piece) {
  require misfits(plan, time).is_empty() and plan.in_use(time).has(back) and not back.is_flat()
  require plan.in_use(time).has(seat) and every it in plan.in_use(time) {
    (it.is_flat() and it.rect().overlaps(back.rect())) == (it == seat)
  }

  spec rect = back.rect()
  spec base = seat.rect()
  claim 2 * base.left <= rect.left + rect.right <= 2 * base.right
  claim 2 * base.top <= rect.top + rect.bottom <= 2 * base.bottom

  spec flats = plan.in_use(time).filter(it => it.is_flat()).map(it => it.rect())
  prove is_balanced(rect, flats)
  prove every it in flats { it == base or not it.overlaps(rect) }
  prove every axis: Axis {
    2 * base.start(axis) <= rect.start(axis) + rect.end(axis) <= 2 * base.end(axis)
  }
}

fn collisions(pieces: [Piece]) -> List<Misfit> {
  claim result.is_empty() == every later in 0..pieces.size {
    every earlier in 0..later { not collide(pieces[earlier], pieces[later]) }
  }

  var found = List<Misfit>()
  for at, piece in pieces {
    for other in pieces[..at] {
      if not collide(other, piece) { continue }
      area = piece.rect().meet(other.rect())
      found.push(Misfit {
        letter: piece.cushion.letter,
        fault: :overlaps(other.cushion.letter),
        area,
      })
    }
  }

  found
}

// Only a cushion's first fault is given, since mending that often mends the rest.
fn out_of_place(plan: Plan, time: Time, piece: Piece) -> List<Misfit> {
  claim result.is_empty() == is_in_place(plan, time, piece)

  faulty_parts(plan, time, piece)
    .map(((fault, area)) => Misfit { letter: piece.cushion.letter, fault, area })
}

// Each part that has a cushion's first fault. There are several only if it sticks out in several
// places.
fn faulty_parts(plan: Plan, time: Time, piece: Piece) -> List<(Fault, Rect)> {
  claim result.is_empty() == is_in_place(plan, time, piece)

  (van, rect) = (plan.van, piece.rect())
  if not van.floor().contains(rect) { return [(:through_wall, rect)] }
  if van.blocked_in(time, rect).first() is some(part) { return [(:in_cupboard, part)] }

  if piece.is_flat() {
    var supports = van.rects_of(:seat)
    if time is :night { supports.push(van.bed()) }
    if not supports.any(it => it.overlaps(rect)) { return [(:unsupported, rect)] }
    overhang = gaps.find(rect, supports, plan.limits.gap).first() else return []
    return [(:unsupported, overhang)]
  }

  if time is :night and van.bed().overlaps(rect) { return [(:stands_on_bed, rect.meet(van.bed()))] }
  if not van.rects_of(:backrest).any(it => it.overlaps(rect)) { return [(:no_backrest, rect)] }

  along = piece.spot.lie.face_axis()
  jutting = parts_sticking_out(plan, piece)
  if not jutting.is_empty() {
    return jutting.map(part => (:sticks_out(part.span(along)), part))
  }

  if would_topple(plan, time, rect) { return [(:would_topple, rect)] }
  []
}

fn parts_sticking_out(plan: Plan, piece: Piece) -> List<Rect> {
  claim result.is_empty() == every at: Int { not sticks_out_from(plan, piece, at) }

  holders = plan.van.fixtures.filter(it => it.kind is :seat | :backrest).map(it => it.rect())
  gaps.find_along(piece.rect(), piece.spot.lie.face_axis(), holders, plan.limits.gap)
}

fn would_topple(plan: Plan, time: Time, rect: Rect) -> Bool {
  claim result == not is_steady(plan, time, rect)

  flats = plan.in_use(time).filter(it => it.is_flat()).map(it => it.rect())
  is_on_cushions = flats.any(it => it.overlaps(rect))
  is_off_balance(rect, if is_on_cushions { flats } else { plan.van.rects_of(:seat) })
}

// Whether all that's under a cushion is to one side of its middle.
fn is_off_balance(rect: Rect, bases: [Rect]) -> Bool {
  claim result == not is_balanced(rect, bases)

  under = bases.filter(it => it.overlaps(rect))
  (x, y) = (rect.left + rect.right, rect.top + rect.bottom)
  not under.is_empty()
    and (under.all(it => 2 * it.left > x)
      or under.all(it => 2 * it.right < x)
      or under.all(it => 2 * it.top > y)
      or under.all(it => 2 * it.bottom < y))
}
