// Where a sleeper's hips come, and whether a join is under them. The hips press hardest, so that's
// where two cushions get pushed apart.
import ./bed
import ./choices { Sleeper }
import ./geometry { Rect }
import ./plan { Plan }

// In most adults the hip joint is a little less than halfway down from the crown.
const hip_percent = 48
const hip_length = 300
const hip_breadth = 360
const head_length = 240
const head_breadth = 190
pub const shoulder_breadth = 460

// The part of a sleeper that's between two distances from their crown.
fn part_of(plan: Plan, sleeper: Sleeper, from: Int, to: Int, breadth: Int) -> Rect {
  (platform, axis) = (plan.van.bed(), plan.head_end.axis)
  spine = platform.start(axis.other()) + sleeper.across
  lane = platform.spanning(axis.other(), spine - breadth / 2, spine + breadth / 2)
  if plan.head_end.is_at_start {
    crown = platform.start(axis) + sleeper.headroom
    lane.spanning(axis, crown + from, crown + to)
  } else {
    crown = platform.end(axis) - sleeper.headroom
    lane.spanning(axis, crown - to, crown - from)
  }
}

pub fn body(plan: Plan, sleeper: Sleeper) -> Rect {
  part_of(plan, sleeper, 0, sleeper.height, shoulder_breadth)
}

pub fn head(plan: Plan, sleeper: Sleeper) -> Rect {
  part_of(plan, sleeper, 0, head_length, head_breadth)
}

pub fn zone(plan: Plan, sleeper: Sleeper) -> Rect {
  middle = sleeper.height * hip_percent / 100
  part_of(plan, sleeper, middle - hip_length / 2, middle + hip_length / 2, hip_breadth)
}

// Returns the edges of cushions that run under a sleeper's hips, as rectangles with no thickness.
// The edge of the bed itself isn't a join.
pub fn joins(plan: Plan, sleeper: Sleeper) -> List<Rect> {
  spec hips = zone(plan, sleeper).meet(plan.van.bed())
  claim result.is_empty() == every piece in bed.mattress(plan) {
    piece.rect().contains(hips) or not piece.rect().overlaps(hips)
  }

  area = zone(plan, sleeper).meet(plan.van.bed())
  bed.mattress(plan).flat_map(piece => edges_in(area, piece.rect()))
}

fn edges_in(area: Rect, cushion: Rect) -> List<Rect> {
  claim result.is_empty() == (cushion.contains(area) or not cushion.overlaps(area))

  shared = area.meet(cushion)
  var edges = List<Rect>()
  if shared.is_empty() { return edges }
  if cushion.left > area.left { edges.push(Rect { ..shared, right: shared.left }) }
  if cushion.right < area.right { edges.push(Rect { ..shared, left: shared.right }) }
  if cushion.top > area.top { edges.push(Rect { ..shared, bottom: shared.top }) }
  if cushion.bottom < area.bottom { edges.push(Rect { ..shared, top: shared.bottom }) }
  edges
}
