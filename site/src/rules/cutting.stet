// Where a pair of scissors would cut, given a point on a cushion.
import ./cushion { Letter, Side, Time }
import ./geometry { Axis, Point, Rect }
import ./measures { shortest }
import ./plan { Piece, Plan }
import ./snapping { Snapper }

pub data Cut { letter: Letter, side: Side, at: Int }

pub fn cut_at(plan: Plan, time: Time, point: Point, reach: Int) -> Cut? {
  // Of the cushions under the point, this is the one that's drawn on top.
  piece = try plan.in_use(time)
    .filter(it => it.rect().has(point.x, point.y))
    .min_by(it => (it.is_flat(), it.rect().area()))
  (rect, axis) = (piece.rect(), axis_of_cut(piece, point))

  // The scissors are drawn to the middle, and to the edges of other cushions.
  half = rect.spanning(axis, rect.middle(axis), rect.middle(axis))
  snapper = Snapper { guides: [half] + plan.in_use(time).map(it => it.rect()), reach }
  at = snapper.edge(axis, point.along(axis)) - rect.start(axis)
  if not shortest <= at <= rect.span(axis) - shortest { return none }
  Cut { letter: piece.cushion.letter, side: piece.spot.lie.side_along(axis), at }
}

// Scissors go in from the nearest edge, and never slice a cushion thinner.
fn axis_of_cut(piece: Piece, point: Point) -> Axis {
  rect = piece.rect()
  if piece.spot.lie.side_along(:x) is :thickness { return :y }
  if piece.spot.lie.side_along(:y) is :thickness { return :x }
  from_end = min(point.x - rect.left, rect.right - point.x)
  if min(point.y - rect.top, rect.bottom - point.y) <= from_end { :x } else { :y }
}

// The line that a cut makes in one view, unless it can't be seen from above.
pub fn Cut.line(self, plan: Plan, time: Time) -> Rect? {
  piece = try plan.in_use(time).first_where(it => it.cushion.letter == @letter)
  axis = try Axis.all.first_where(it => piece.spot.lie.side_along(it) == @side)
  at = piece.rect().start(axis) + @at
  piece.rect().spanning(axis, at, at)
}
