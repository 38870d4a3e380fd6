// Whether the cushions that are in use could really be where they're drawn.
import ./cushion { Letter, Time }
import ./gaps
import ./geometry { Rect }
import ./plan { Piece, Plan }

pub type Fault =
  | overlaps(Letter)
  | through_wall
  | in_cupboard
  | unsupported
  | no_backrest
  | stands_on_bed

// `area` is the part of the cushion that's at fault.
pub data Misfit { letter: Letter, fault: Fault, area: Rect }

// A standing cushion stands on top of a flat one, so only two of the same sort can be in each
// other's way.
pub fn collide(a: Piece, b: Piece) -> Bool {
  a.is_flat() == b.is_flat() and a.rect().overlaps(b.rect())
}

pub fn misfits(plan: Plan, time: Time) -> List<Misfit> {
  spec all = plan.in_use(time)
  claim if result.is_empty() {
    every later in 0..all.size {
      every earlier in 0..later { not collide(all[earlier], all[later]) }
    }
  }

  pieces = plan.in_use(time)
  collisions(pieces) + pieces.flat_map(piece => out_of_place(plan, time, piece))
}

fn collisions(pieces: [Piece]) -> List<Misfit> {
  claim result.is_empty() == every later in 0..pieces.size {
    every earlier in 0..later { not collide(pieces[earlier], pieces[later]) }
  }

  var found = List<Misfit>()
  for at, piece in pieces {
    for other in pieces[..at] {
      if not collide(other, piece) { continue }
      area = piece.rect().meet(other.rect())
      found.push(Misfit {
        letter: piece.cushion.letter,
        fault: :overlaps(other.cushion.letter),
        area,
      })
    }
  }

  found
}

// Only a cushion's first fault is given, since mending that often mends the rest.
fn out_of_place(plan: Plan, time: Time, piece: Piece) -> List<Misfit> {
  (fault, area) = first_fault(plan, time, piece) else return []
  [Misfit { letter: piece.cushion.letter, fault, area }]
}

fn first_fault(plan: Plan, time: Time, piece: Piece) -> (Fault, Rect)? {
  (van, rect) = (plan.van, piece.rect())
  if not van.floor().contains(rect) { return (:through_wall, rect) }
  if van.rects_of(:cupboard).first_where(it => it.overlaps(rect)) is some(cupboard) {
    return (:in_cupboard, rect.meet(cupboard))
  }

  if piece.is_flat() {
    var supports = van.rects_of(:seat)
    if time is :night { supports.push(van.bed()) }
    if not supports.any(it => it.overlaps(rect)) { return (:unsupported, rect) }
    return (:unsupported, try gaps.find(rect, supports, plan.limits.gap).first())
  }

  if time is :night and van.bed().overlaps(rect) { return (:stands_on_bed, rect.meet(van.bed())) }
  if not van.rects_of(:backrest).any(it => it.overlaps(rect)) { return (:no_backrest, rect) }
  none
}
