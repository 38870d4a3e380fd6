// Whether the cushions make a bed, and where they fall short. bed_rule states the rule.
import ./bed_rule {
  has_no_gap, is_base_at, is_gap_at, is_level, is_thick_enough, is_top_at, rests_at,
}
import ./benches { Level }
import ./cushion { Letter }
import ./fit
import ./gaps
import ./geometry { Point, Rect }
import ./plan { Piece, Plan }
import ./van { Fixture, Van }

part proofs/bed

// A level part of one cushion's top, with its height from the floor.
pub data Patch { letter: Letter, rect: Rect, height: Int }

pub fn passes(plan: Plan) -> Bool {
  claim result
    == (has_no_gap(plan)
      and is_level(plan)
      and is_thick_enough(plan)
      and is_wide_enough(plan)
      and fit.all_in_place(plan, :night))

  // Whatever the limits are, nobody is told that bare boards are a bed.
  claim if result {
    any piece in plan.in_use(:night) { piece.is_flat() and piece.rect().overlaps(plan.van.bed()) }
  }

  // If nothing lay on the bed, there would be a gap in its corner.
  prove if has_no_gap(plan) { not is_gap_at(plan, plan.van.bed().left, plan.van.bed().top) }
  is_wide_enough(plan)
    and find_gaps(plan).is_empty()
    and height_difference(plan) <= plan.limits.step
    and thin_cushions(plan).is_empty()
    and fit.misfits(plan, :night).is_empty()
}

// On a platform no wider than the gap limit, no gap could be found even with nothing on it.
pub fn is_wide_enough(plan: Plan) -> Bool {
  min(plan.van.bed().length(), plan.van.bed().width()) > plan.limits.gap
}

pub fn mattress(plan: Plan) -> List<Piece> { plan.in_use(:night).filter(piece => piece.is_flat()) }

pub fn find_gaps(plan: Plan) -> List<Rect> {
  claim result.is_empty() == has_no_gap(plan)

  gaps.find(plan.van.bed(), mattress(plan).map(piece => piece.rect()), plan.limits.gap)
}

pub fn thin_cushions(plan: Plan) -> List<Piece> {
  claim result.is_empty() == is_thick_enough(plan)

  mattress(plan).filter(
    it => it.rect().overlaps(plan.van.bed()) and it.cushion.size.thickness < plan.limits.least_foam
  )
}

// How far the mattress's highest point is above its lowest.
pub fn height_difference(plan: Plan) -> Int {
  claim (result <= plan.limits.step) == is_level(plan)

  patches = surface(plan)
  highest = patches.max_by(patch => patch.height) else return 0
  lowest = patches.min_by(patch => patch.height) else return 0
  proof within_step(plan, highest, lowest)
  highest.height - lowest.height
}

// Applies `is_level` to the corners of two patches.
proof fn within_step(plan: Plan, high: Patch, low: Patch) {
  require is_top_at(plan, high.rect.left, high.rect.top, high.height)
  require is_top_at(plan, low.rect.left, low.rect.top, low.height)
  claim if is_level(plan) { high.height - low.height <= plan.limits.step }
}

pub fn surface(plan: Plan) -> List<Patch> {
  claim every patch in result { not patch.rect.is_empty() }
  claim every x: Int, y: Int, height: Int {
    is_top_at(plan, x, y, height) == result.any(it => it.rect.has(x, y) and it.height == height)
  }

  plan.in_use(:night).flat_map(piece => patches_of(piece, plan))
}

// Foam follows what's under it, so a cushion that lies across two levels has a step of its own.
fn patches_of(piece: Piece, plan: Plan) -> List<Patch> {
  claim every patch in result { not patch.rect.is_empty() }
  claim every x: Int, y: Int, height: Int {
    result.any(it => it.rect.has(x, y) and it.height == height)
      == (piece.is_flat()
        and rests_at(plan, piece.rect(), x, y, height - piece.cushion.size.thickness))
  }

  if not piece.is_flat() { return [] }
  levels_under(plan, piece.rect())
    .map(level => Patch {
      letter: piece.cushion.letter,
      rect: level.rect,
      height: level.height + piece.cushion.size.thickness,
    })
    .filter(patch => not patch.rect.is_empty())
}

// What a cushion's top is measured from. An overhang within the gap limit isn't slept on, so that's
// usually just the bed's base. But a cushion that reaches further could have its end propped on a
// bench, and then the benches beyond the bed count too.
fn levels_under(plan: Plan, rect: Rect) -> List<Level> {
  claim every x: Int, y: Int, height: Int {
    rests_at(plan, rect, x, y, height)
      == result.any(it => it.rect.has(x, y) and it.height == height)
  }

  (van, bed) = (plan.van, plan.van.bed())
  reaches_far = rect.overlaps(bed) and not bed.grown(plan.limits.gap).contains(rect)
  if reaches_far {
    benches.tops_in(van, rect) + board_levels(van, rect)
  } else {
    base_in(van, rect)
  }
}

pub fn base_in(van: Van, area: Rect) -> List<Level> {
  claim every x: Int, y: Int, height: Int {
    (area.has(x, y) and is_base_at(van, x, y, height))
      == result.any(it => it.rect.has(x, y) and it.height == height)
  }

  bench_levels(van, area) + board_levels(van, area)
}

fn board_levels(van: Van, area: Rect) -> List<Level> {
  claim every x: Int, y: Int, height: Int {
    (area.has(x, y) and not van.has_bench_at(x, y) and is_base_at(van, x, y, height))
      == result.any(it => it.rect.has(x, y) and it.height == height)
  }

  van.boards_in(area).map(rect => Level { rect, height: van.platform.height })
}

fn bench_levels(van: Van, area: Rect) -> List<Level> {
  claim every x: Int, y: Int, height: Int {
    (area.has(x, y) and van.has_bench_at(x, y) and is_base_at(van, x, y, height))
      == result.any(it => it.rect.has(x, y) and it.height == height)
  }

  benches.tops_in(van, area.meet(van.bed()))
}
