// What it takes for a mattress to have no gap, step or thin foam beyond the chosen limits. Nothing
// here runs: it's the rule that the code in bed is proved to follow.
import ./benches
import ./geometry { Rect }
import ./plan { Plan }
import ./van { Van }

// Whether the bed's base is at this height at this point. The base is the highest bench that's
// there, and the platform only where there's none.
pub spec fn is_base_at(van: Van, x: Int, y: Int, height: Int) -> Bool {
  opaque

  van.bed().has(x, y)
    and if van.has_bench_at(x, y) {
      (any it in van.fixtures {
        it.kind is :seat and it.rect().has(x, y) and it.height == height
      })
        and every it in van.fixtures {
          if it.kind is :seat and it.rect().has(x, y) { it.height <= height }
        }
    } else {
      height == van.platform.height
    }
}

// Whether a cushion is on the bed, and reaches more than the gap limit beyond it on any side.
spec fn reaches_beyond(plan: Plan, rect: Rect) -> Bool {
  (bed, limit) = (plan.van.bed(), plan.limits.gap)
  rect.overlaps(bed)
    and (bed.left - rect.left > limit
      or bed.top - rect.top > limit
      or rect.right - bed.right > limit
      or rect.bottom - bed.bottom > limit)
}

// Whether a cushion's height is measured at this point, from a base at this height. Off the bed,
// that's over any bench, if the cushion reaches far enough beyond.
pub spec fn rests_at(plan: Plan, rect: Rect, x: Int, y: Int, height: Int) -> Bool {
  rect.has(x, y)
    and if plan.van.bed().has(x, y) {
      is_base_at(plan.van, x, y, height)
    } else {
      reaches_beyond(plan, rect) and benches.is_top_at(plan.van, x, y, height)
    }
}

// Whether the top of the mattress is at this height at this point.
pub spec fn is_top_at(plan: Plan, x: Int, y: Int, height: Int) -> Bool {
  opaque

  any piece in plan.in_use(:night) {
    piece.is_flat() and rests_at(plan, piece.rect(), x, y, height - piece.cushion.size.thickness)
  }
}

// Whether a square just wider than the gap limit would drop through the mattress at this point.
pub spec fn is_gap_at(plan: Plan, x: Int, y: Int) -> Bool {
  (bed, limit) = (plan.van.bed(), plan.limits.gap)
  bed.left <= x
    and x + limit < bed.right
    and bed.top <= y
    and y + limit < bed.bottom
    and every piece in plan.in_use(:night) {
      rect = piece.rect()
      not piece.is_flat()
        or rect.right <= x
        or x + limit < rect.left
        or rect.bottom <= y
        or y + limit < rect.top
    }
}

pub spec fn has_no_gap(plan: Plan) -> Bool {
  every x: Int, y: Int { not is_gap_at(plan, x, y) }
}

// Any two points count, and not just neighbours, so small steps can't add up to a slope.
pub spec fn is_level(plan: Plan) -> Bool {
  every x: Int, y: Int, height: Int {
    if is_top_at(plan, x, y, height) { is_nowhere_below(plan, height - plan.limits.step) }
  }
}

spec fn is_nowhere_below(plan: Plan, floor: Int) -> Bool {
  opaque

  every x: Int, y: Int, height: Int {
    if is_top_at(plan, x, y, height) { height >= floor }
  }
}

// Whether each cushion that lies on any part of the bed has the least foam, or more.
pub spec fn is_thick_enough(plan: Plan) -> Bool {
  every piece in plan.in_use(:night) {
    if piece.is_flat() and piece.rect().overlaps(plan.van.bed()) {
      piece.cushion.size.thickness >= plan.limits.least_foam
    }
  }
}
