// How high a cushion rests, by day or by night: on the floor, a bench, the boards or a flat
// cushion.
import ./cushion { Time }
import ./geometry { Rect }
import ./plan { Piece, Plan }
import ./solid { Solid }
import ./van { Van }

// The room that a cushion takes. It rests on the highest thing under it, and `has_boards` says
// whether the platform has been set up.
pub fn solid_of(plan: Plan, time: Time, piece: Piece, has_boards: Bool) -> Solid {
  spec base = base_under(plan.van, piece.rect(), has_boards)
  claim result.rect() == piece.rect() and result.extent == piece.extent()
  claim result.z >= base and every it in plan.in_use(time) {
    if stands_on(piece, it) { result.z >= flat_top(plan.van, it, has_boards) }
  }

  claim result.z == base or any it in plan.in_use(time) {
    stands_on(piece, it) and result.z == flat_top(plan.van, it, has_boards)
  }

  var bottom = base_under(plan.van, piece.rect(), has_boards)
  if not piece.is_flat() {
    for other in plan.in_use(time) {
      if stands_on(piece, other) { bottom = max(bottom, flat_top(plan.van, other, has_boards)) }
    }
  }

  Solid.over(piece.rect(), bottom, piece.extent().z)
}

fn stands_on(top: Piece, bottom: Piece) -> Bool {
  not top.is_flat() and bottom.is_flat() and top.rect().overlaps(bottom.rect())
}

fn flat_top(van: Van, piece: Piece, has_boards: Bool) -> Int {
  base_under(van, piece.rect(), has_boards) + piece.cushion.size.thickness
}

// The height of the highest bench or board in an area, or else of the floor.
fn base_under(van: Van, area: Rect, has_boards: Bool) -> Int {
  spec is_on_boards = has_boards and not van.boards_in(area).is_empty()
  claim result >= if is_on_boards { Int(van.platform.height) } else { 0 }
  claim every it in van.fixtures {
    if it.kind is :seat and it.rect().overlaps(area) { result >= it.height }
  }

  claim result == 0 or (is_on_boards and result == van.platform.height) or any it in van.fixtures {
    it.kind is :seat and it.rect().overlaps(area) and result == it.height
  }

  var under = van.fixtures
    .filter(it => it.kind is :seat and it.rect().overlaps(area))
    .map(it => Int(it.height))
  if has_boards and not van.boards_in(area).is_empty() { under.push(van.platform.height) }
  under.max() else 0
}
