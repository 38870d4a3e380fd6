// The benches' tops, which carry the cushions by day and by night.
import ./geometry { Rect, uncovered }
import ./van { Van }

// A level part of what the cushions lie on, with its height from the floor.
pub data Level { rect: Rect, height: Int }

// Whether the highest bench at this point is at this height.
pub spec fn is_top_at(van: Van, x: Int, y: Int, height: Int) -> Bool {
  opaque

  (any it in van.fixtures {
    it.kind is :seat and it.rect().has(x, y) and it.height == height
  })
    and every it in van.fixtures {
      if it.kind is :seat and it.rect().has(x, y) { it.height <= height }
    }
}

pub fn tops_in(van: Van, area: Rect) -> List<Level> {
  claim every x: Int, y: Int, height: Int {
    (area.has(x, y) and is_top_at(van, x, y, height))
      == result.any(it => it.rect.has(x, y) and it.height == height)
  }

  exposed(benches_in(van, area))
}

fn benches_in(van: Van, area: Rect) -> List<Level> {
  claim every x: Int, y: Int, height: Int {
    (area.has(x, y) and is_top_at(van, x, y, height)) == is_highest_at(result, x, y, height)
  }

  van.fixtures
    .filter(it => it.kind is :seat)
    .map(seat => Level { rect: seat.rect().meet(area), height: seat.height })
}

// The benches' tops as they're seen from above, so that no place is counted twice.
fn exposed(benches: [Level]) -> List<Level> {
  claim every x: Int, y: Int, height: Int {
    result.any(it => it.rect.has(x, y) and it.height == height)
      == is_highest_at(benches, x, y, height)
  }

  highest_first = benches.sorted_by(it => -it.height)
  var levels = List<Level>()
  for at, bench in highest_first {
    invariant every x: Int, y: Int, height: Int {
      levels.any(it => it.rect.has(x, y) and it.height == height)
        == is_highest_at(highest_first[..at], x, y, height)
    }

    invariant every x: Int, y: Int {
      levels.any(it => it.rect.has(x, y)) == highest_first[..at].any(it => it.rect.has(x, y))
    }

    levels += uncovered(bench.rect, levels.map(it => it.rect))
      .map(rect => Level { rect, height: bench.height })
  }

  levels
}

spec fn is_highest_at(levels: [Level], x: Int, y: Int, height: Int) -> Bool {
  levels.any(it => it.rect.has(x, y) and it.height == height) and every other in levels {
    if other.rect.has(x, y) { other.height <= height }
  }
}
