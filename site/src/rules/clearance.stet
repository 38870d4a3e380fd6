// What it takes for nothing to be in the way of one of the evening's steps. Nothing here runs: it's
// the rule that the code in evening is proved to follow.
import ./cushion { Cushion, Letter, Spot }
import ./evening { Step, Whereabouts }
import ./geometry { Rect }
import ./plan { Piece, Plan }
import ./van { Van }

// Whether a step can be taken once those that are `done` have been.
pub spec fn is_clear(plan: Plan, done: [Step], step: Step) -> Bool {
  opaque

  every it in plan.cushions {
    match step {
      :set_aside(letter) => if it.letter == letter { can_lift(plan, done, it) }
      :move(letter) => if it.letter == letter {
        can_lift(plan, done, it) and can_put_down(plan, done, it)
      }
      :set_up_platform => if spot_after(done, it) is some(spot) {
        where_after(done, it.letter) == :at(:day)
          and not is_under_boards(plan, Piece { cushion: it, spot })
      }
    }
  }
}

pub spec fn where_after(done: [Step], letter: Letter) -> Whereabouts {
  if done.has(:move(letter)) { return :at(:night) }
  if done.has(:set_aside(letter)) { :aside } else { :at(:day) }
}

// Where a cushion is, unless it's stowed or set aside.
pub spec fn spot_after(done: [Step], cushion: Cushion) -> Spot? {
  if where_after(done, cushion.letter) is :at(time) { cushion.spot(time) } else { none }
}

// Nothing stands on a cushion that's picked up from its place by day.
pub spec fn can_lift(plan: Plan, done: [Step], cushion: Cushion) -> Bool {
  opaque

  if where_after(done, cushion.letter) == :at(:day)
      and cushion.day is :in_use(spot)
      and spot.lie.pose is :flat {
    every other in plan.cushions {
      if spot_after(done, other) is some(there) and meets(cushion, spot, other, there) {
        there.lie.pose is :flat
      }
    }
  }
}

// Nothing is where a cushion goes for the night, except flat ones for it to stand on.
pub spec fn can_put_down(plan: Plan, done: [Step], cushion: Cushion) -> Bool {
  opaque

  if cushion.night is :in_use(spot) {
    every other in plan.cushions {
      if spot_after(done, other) is some(there) and meets(cushion, spot, other, there) {
        there.lie.pose is :flat and spot.lie.pose is not :flat
      }
    }
  }
}

pub spec fn meets(first: Cushion, here: Spot, second: Cushion, there: Spot) -> Bool {
  first.letter != second.letter
    and here.footprint(first.size).overlaps(there.footprint(second.size))
}

// Whether a cushion reaches over where the boards go, and nothing holds it as high as their top.
pub spec fn is_under_boards(plan: Plan, piece: Piece) -> Bool {
  opaque

  (van, rect) = (plan.van, piece.rect())
  (any x: Int, y: Int {
    rect.has(x, y) and van.bed().has(x, y) and not van.has_bench_at(x, y)
  })
    and is_lower(van, rect, van.platform.height)
    and every it in plan.in_use(:day) {
      if it.is_flat() and not piece.is_flat() and it.rect().overlaps(rect) {
        is_lower(van, it.rect(), van.platform.height - it.cushion.size.thickness)
      }
    }
}

// Whether the floor and all the benches in an area are lower than some height.
spec fn is_lower(van: Van, area: Rect, height: Int) -> Bool {
  height > 0 and every it in van.fixtures {
    if it.kind is :seat and it.rect().overlaps(area) { it.height < height }
  }
}

// No steps could make a bed that has one cushion inside another.
pub spec fn is_possible(plan: Plan) -> Bool {
  opaque

  every a in plan.cushions {
    every b in plan.cushions {
      if a.night is :in_use(here) and b.night is :in_use(there) and meets(a, here, b, there) {
        (here.lie.pose is :flat) != (there.lie.pose is :flat)
      }
    }
  }
}

pub spec fn are_all_clear(plan: Plan, steps: [Step]) -> Bool {
  opaque

  every at, step in steps { is_clear(plan, steps[..at], step) }
}
