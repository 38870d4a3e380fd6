// The harms that a bed which passes can't do to anyone.
part of bed

// Nobody is told that the bed passes, and then finds a ridge between a cushion on a bench and one
// on the table. The claim leaves `is_base_at` out, so that a slip there can't make it true.
pub proof fn has_no_ridge(
  plan: Plan,
  seat: Piece,
  infill: Piece,
  on_bench: Point,
  on_table: Point,
) {
  require passes(plan)
  require lies_at(plan, seat, on_bench) and plan.van.has_bench_at(on_bench.x, on_bench.y)
  require lies_at(plan, infill, on_table) and not plan.van.has_bench_at(on_table.x, on_table.y)

  spec table_top = plan.van.platform.height + infill.cushion.size.thickness
  claim any it in plan.van.fixtures {
    it.kind is :seat
      and it.rect().has(on_bench.x, on_bench.y)
      and (it.height + seat.cushion.size.thickness - table_top).abs() <= plan.limits.step
  }

  under = plan.van.fixtures.filter(it => it.kind is :seat and it.rect().has(on_bench.x, on_bench.y))
  if under.max_by(it => it.height) is some(bench) {
    prove is_base_at(plan.van, on_bench.x, on_bench.y, bench.height)
    prove is_top_at(plan, on_bench.x, on_bench.y, bench.height + seat.cushion.size.thickness)
    prove is_top_at(plan, on_table.x, on_table.y, table_top)
  }
}

// Nor does anyone find one end of a cushion propped on a bench, or hanging over one, further beyond
// the platform than the gap limit. Its top there is level with any point of the bed.
pub proof fn has_no_propped_end(
  plan: Plan,
  long: Piece,
  other: Piece,
  on_bench: Point,
  on_bed: Point,
  bench: Int,
  base: Int,
) {
  require passes(plan) and mattress(plan).has(long) and long.rect().overlaps(plan.van.bed())
  require long.rect().has(on_bench.x, on_bench.y)
  require not plan.van.bed().grown(plan.limits.gap).has(on_bench.x, on_bench.y)
  require benches.is_top_at(plan.van, on_bench.x, on_bench.y, bench)
  require lies_at(plan, other, on_bed) and is_base_at(plan.van, on_bed.x, on_bed.y, base)

  spec end_top = bench + long.cushion.size.thickness
  spec bed_top = base + other.cushion.size.thickness
  claim (end_top - bed_top).abs() <= plan.limits.step

  prove is_top_at(plan, on_bench.x, on_bench.y, end_top)
  prove is_top_at(plan, on_bed.x, on_bed.y, bed_top)
}

// Nobody is told that the bed passes, and then finds that a cushion won't go where it's drawn,
// because a wall or another cushion is there.
pub proof fn has_room_for_each(plan: Plan, piece: Piece, at: Point) {
  require passes(plan) and plan.in_use(:night).has(piece) and piece.rect().has(at.x, at.y)
  claim 0 <= at.x < plan.van.length and 0 <= at.y < plan.van.width
  claim if plan.van.bed().has(at.x, at.y) {
    piece.is_flat()
      and every other in plan.in_use(:night) { other == piece or not other.rect().has(at.x, at.y) }
  }
}

// Nor because a cupboard is there, and is higher than the bench or the boards that it would lie on.
pub proof fn clears_each_cupboard(plan: Plan, piece: Piece, cupboard: Fixture, at: Point) {
  require passes(plan) and plan.in_use(:night).has(piece) and piece.rect().has(at.x, at.y)
  require plan.van.fixtures.has(cupboard) and cupboard.kind is :cupboard
  require cupboard.rect().has(at.x, at.y)
  claim if plan.van.has_bench_at(at.x, at.y) {
    any it in plan.van.fixtures {
      it.kind is :seat and it.rect().has(at.x, at.y) and cupboard.height <= it.height
    }
  } else {
    plan.van.bed().has(at.x, at.y) and cupboard.height <= plan.van.platform.height
  }

  prove not plan.van.is_blocked_at(:night, at.x, at.y)
}

spec fn lies_at(plan: Plan, piece: Piece, at: Point) -> Bool {
  mattress(plan).has(piece) and piece.rect().meet(plan.van.bed()).has(at.x, at.y)
}
