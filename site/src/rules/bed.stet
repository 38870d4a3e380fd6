// Whether the cushions make a bed: one with no gap, step or thin foam beyond the chosen limits.
import ./benches { Level }
import ./cushion { Letter }
import ./fit
import ./gaps
import ./geometry { Point, Rect }
import ./plan { Piece, Plan }
import ./van { Fixture, Van }

// A level part of one cushion's top, with its height from the floor.
pub data Patch { letter: Letter, rect: Rect, height: Int }

// Whether the bed's base is at this height at this point. The base is the highest bench that's
// there, and the platform only where there's none.
pub spec fn is_base_at(van: Van, x: Int, y: Int, height: Int) -> Bool {
  opaque

  van.bed().has(x, y)
    and if van.has_bench_at(x, y) {
      (any it in van.fixtures {
        it.kind is :seat and it.rect().has(x, y) and it.height == height
      })
        and every it in van.fixtures {
          if it.kind is :seat and it.rect().has(x, y) { it.height <= height }
        }
    } else {
      height == van.platform.height
    }
}

// Whether a cushion is on the bed, and reaches more than the gap limit beyond it on any side.
spec fn reaches_beyond(plan: Plan, rect: Rect) -> Bool {
  (bed, limit) = (plan.van.bed(), plan.limits.gap)
  rect.overlaps(bed)
    and (bed.left - rect.left > limit
      or bed.top - rect.top > limit
      or rect.right - bed.right > limit
      or rect.bottom - bed.bottom > limit)
}

// Whether a cushion's height is measured at this point, from a base at this height. Off the bed,
// that's over any bench, if the cushion reaches far enough beyond.
spec fn rests_at(plan: Plan, rect: Rect, x: Int, y: Int, height: Int) -> Bool {
  rect.has(x, y)
    and if plan.van.bed().has(x, y) {
      is_base_at(plan.van, x, y, height)
    } else {
      reaches_beyond(plan, rect) and benches.is_top_at(plan.van, x, y, height)
    }
}

// Whether the top of the mattress is at this height at this point.
pub spec fn is_top_at(plan: Plan, x: Int, y: Int, height: Int) -> Bool {
  opaque

  any piece in plan.in_use(:night) {
    piece.is_flat() and rests_at(plan, piece.rect(), x, y, height - piece.cushion.size.thickness)
  }
}

// Whether a square just wider than the gap limit would drop through the mattress at this point.
pub spec fn is_gap_at(plan: Plan, x: Int, y: Int) -> Bool {
  (bed, limit) = (plan.van.bed(), plan.limits.gap)
  bed.left <= x
    and x + limit < bed.right
    and bed.top <= y
    and y + limit < bed.bottom
    and every piece in plan.in_use(:night) {
      rect = piece.rect()
      not piece.is_flat()
        or rect.right <= x
        or x + limit < rect.left
        or rect.bottom <= y
        or y + limit < rect.top
    }
}

pub spec fn has_no_gap(plan: Plan) -> Bool {
  every x: Int, y: Int { not is_gap_at(plan, x, y) }
}

// Any two points count, and not just neighbours, so small steps can't add up to a slope.
pub spec fn is_level(plan: Plan) -> Bool {
  every x: Int, y: Int, height: Int {
    if is_top_at(plan, x, y, height) { is_nowhere_below(plan, height - plan.limits.step) }
  }
}

pub spec fn is_nowhere_below(plan: Plan, floor: Int) -> Bool {
  opaque

  every x: Int, y: Int, height: Int {
    if is_top_at(plan, x, y, height) { height >= floor }
  }
}

// Whether each cushion that lies on any part of the bed has the least foam, or more.
pub spec fn is_thick_enough(plan: Plan) -> Bool {
  every piece in plan.in_use(:night) {
    if piece.is_flat() and piece.rect().overlaps(plan.van.bed()) {
      piece.cushion.size.thickness >= plan.limits.least_foam
    }
  }
}

pub fn passes(plan: Plan) -> Bool {
  claim result
    == (has_no_gap(plan)
      and is_level(plan)
      and is_thick_enough(plan)
      and is_wide_enough(plan)
      and fit.all_in_place(plan, :night))

  // Whatever the limits are, nobody is told that bare boards are a bed.
  claim if result {
    any piece in plan.in_use(:night) { piece.is_flat() and piece.rect().overlaps(plan.van.bed()) }
  }

  // If nothing lay on the bed, there would be a gap in its corner.
  prove if has_no_gap(plan) { not is_gap_at(plan, plan.van.bed().left, plan.van.bed().top) }
  is_wide_enough(plan)
    and find_gaps(plan).is_empty()
    and height_difference(plan) <= plan.limits.step
    and thin_cushions(plan).is_empty()
    and fit.misfits(plan, :night).is_empty()
}

// Nobody is told that the bed passes, and then finds a ridge between a cushion on a bench and one
// on the table. The claim leaves `is_base_at` out, so that a slip there can't make it true.
pub proof fn has_no_ridge(
  plan: Plan,
  seat: Piece,
  infill: Piece,
  on_bench: Point,
  on_table: Point,
) {
  require passes(plan)
  require lies_at(plan, seat, on_bench) and plan.van.has_bench_at(on_bench.x, on_bench.y)
  require lies_at(plan, infill, on_table) and not plan.van.has_bench_at(on_table.x, on_table.y)

  spec table_top = plan.van.platform.height + infill.cushion.size.thickness
  claim any it in plan.van.fixtures {
    it.kind is :seat
      and it.rect().has(on_bench.x, on_bench.y)
      and (it.height + seat.cushion.size.thickness - table_top).abs() <= plan.limits.step
  }

  under = plan.van.fixtures.filter(it => it.kind is :seat and it.rect().has(on_bench.x, on_bench.y))
  if under.max_by(it => it.height) is some(bench) {
    prove is_base_at(plan.van, on_bench.x, on_bench.y, bench.height)
    prove is_top_at(plan, on_bench.x, on_bench.y, bench.height + seat.cushion.size.thickness)
    prove is_top_at(plan, on_table.x, on_table.y, table_top)
  }
}

// Nor does anyone find one end of a cushion propped on a bench, or hanging over one, further beyond
// the platform than the gap limit. Its top there is level with any point of the bed.
pub proof fn has_no_propped_end(
  plan: Plan,
  long: Piece,
  other: Piece,
  on_bench: Point,
  on_bed: Point,
  bench: Int,
  base: Int,
) {
  require passes(plan) and mattress(plan).has(long) and long.rect().overlaps(plan.van.bed())
  require long.rect().has(on_bench.x, on_bench.y)
  require not plan.van.bed().grown(plan.limits.gap).has(on_bench.x, on_bench.y)
  require benches.is_top_at(plan.van, on_bench.x, on_bench.y, bench)
  require lies_at(plan, other, on_bed) and is_base_at(plan.van, on_bed.x, on_bed.y, base)

  spec end_top = bench + long.cushion.size.thickness
  spec bed_top = base + other.cushion.size.thickness
  claim (end_top - bed_top).abs() <= plan.limits.step

  prove is_top_at(plan, on_bench.x, on_bench.y, end_top)
  prove is_top_at(plan, on_bed.x, on_bed.y, bed_top)
}

// Nobody is told that the bed passes, and then finds that a cushion won't go where it's drawn,
// because a wall or another cushion is there.
pub proof fn has_room_for_each(plan: Plan, piece: Piece, at: Point) {
  require passes(plan) and plan.in_use(:night).has(piece) and piece.rect().has(at.x, at.y)
  claim 0 <= at.x < plan.van.length and 0 <= at.y < plan.van.width
  claim if plan.van.bed().has(at.x, at.y) {
    piece.is_flat()
      and every other in plan.in_use(:night) { other == piece or not other.rect().has(at.x, at.y) }
  }
}

// Nor because a cupboard is there, and is higher than the bench or the boards that it would lie on.
pub proof fn clears_each_cupboard(plan: Plan, piece: Piece, cupboard: Fixture, at: Point) {
  require passes(plan) and plan.in_use(:night).has(piece) and piece.rect().has(at.x, at.y)
  require plan.van.fixtures.has(cupboard) and cupboard.kind is :cupboard
  require cupboard.rect().has(at.x, at.y)
  claim if plan.van.has_bench_at(at.x, at.y) {
    any it in plan.van.fixtures {
      it.kind is :seat and it.rect().has(at.x, at.y) and cupboard.height <= it.height
    }
  } else {
    plan.van.bed().has(at.x, at.y) and cupboard.height <= plan.van.platform.height
  }

  prove not plan.van.is_blocked_at(:night, at.x, at.y)
}

spec fn lies_at(plan: Plan, piece: Piece, at: Point) -> Bool {
  mattress(plan).has(piece) and piece.rect().meet(plan.van.bed()).has(at.x, at.y)
}

// On a platform no wider than the gap limit, no gap could be found even with nothing on it.
pub fn is_wide_enough(plan: Plan) -> Bool {
  min(plan.van.bed().length(), plan.van.bed().width()) > plan.limits.gap
}

pub fn mattress(plan: Plan) -> List<Piece> { plan.in_use(:night).filter(piece => piece.is_flat()) }

pub fn find_gaps(plan: Plan) -> List<Rect> {
  claim result.is_empty() == has_no_gap(plan)

  gaps.find(plan.van.bed(), mattress(plan).map(piece => piece.rect()), plan.limits.gap)
}

pub fn thin_cushions(plan: Plan) -> List<Piece> {
  claim result.is_empty() == is_thick_enough(plan)

  mattress(plan).filter(
    it => it.rect().overlaps(plan.van.bed()) and it.cushion.size.thickness < plan.limits.least_foam
  )
}

// How far the mattress's highest point is above its lowest.
pub fn height_difference(plan: Plan) -> Int {
  claim (result <= plan.limits.step) == is_level(plan)

  patches = surface(plan)
  highest = patches.max_by(patch => patch.height) else return 0
  lowest = patches.min_by(patch => patch.height) else return 0
  proof within_step(plan, highest, lowest)
  highest.height - lowest.height
}

// Applies `is_level` to the corners of two patches.
proof fn within_step(plan: Plan, high: Patch, low: Patch) {
  require is_top_at(plan, high.rect.left, high.rect.top, high.height)
  require is_top_at(plan, low.rect.left, low.rect.top, low.height)
  claim if is_level(plan) { high.height - low.height <= plan.limits.step }
}

pub fn surface(plan: Plan) -> List<Patch> {
  claim every patch in result { not patch.rect.is_empty() }
  claim every x: Int, y: Int, height: Int {
    is_top_at(plan, x, y, height) == result.any(it => it.rect.has(x, y) and it.height == height)
  }

  plan.in_use(:night).flat_map(piece => patches_of(piece, plan))
}

// Foam follows what's under it, so a cushion that lies across two levels has a step of its own.
fn patches_of(piece: Piece, plan: Plan) -> List<Patch> {
  claim every patch in result { not patch.rect.is_empty() }
  claim every x: Int, y: Int, height: Int {
    result.any(it => it.rect.has(x, y) and it.height == height)
      == (piece.is_flat()
        and rests_at(plan, piece.rect(), x, y, height - piece.cushion.size.thickness))
  }

  if not piece.is_flat() { return [] }
  levels_under(plan, piece.rect())
    .map(level => Patch {
      letter: piece.cushion.letter,
      rect: level.rect,
      height: level.height + piece.cushion.size.thickness,
    })
    .filter(patch => not patch.rect.is_empty())
}

fn levels_under(plan: Plan, rect: Rect) -> List<Level> {
  claim every x: Int, y: Int, height: Int {
    rests_at(plan, rect, x, y, height)
      == result.any(it => it.rect.has(x, y) and it.height == height)
  }

  (van, bed) = (plan.van, plan.van.bed())
  if rect.overlaps(bed) and not bed.grown(plan.limits.gap).contains(rect) {
    benches.tops_in(van, rect) + board_levels(van, rect)
  } else {
    base_in(van, rect)
  }
}

pub fn base_in(van: Van, area: Rect) -> List<Level> {
  claim every x: Int, y: Int, height: Int {
    (area.has(x, y) and is_base_at(van, x, y, height))
      == result.any(it => it.rect.has(x, y) and it.height == height)
  }

  bench_levels(van, area) + board_levels(van, area)
}

fn board_levels(van: Van, area: Rect) -> List<Level> {
  claim every x: Int, y: Int, height: Int {
    (area.has(x, y) and not van.has_bench_at(x, y) and is_base_at(van, x, y, height))
      == result.any(it => it.rect.has(x, y) and it.height == height)
  }

  van.boards_in(area).map(rect => Level { rect, height: van.platform.height })
}

fn bench_levels(van: Van, area: Rect) -> List<Level> {
  claim every x: Int, y: Int, height: Int {
    (area.has(x, y) and van.has_bench_at(x, y) and is_base_at(van, x, y, height))
      == result.any(it => it.rect.has(x, y) and it.height == height)
  }

  benches.tops_in(van, area.meet(van.bed()))
}
