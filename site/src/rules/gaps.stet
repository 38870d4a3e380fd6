// What counts as a gap. A limit of 1 cm allows a slot 1 cm wide however long it is, so a gap is any
// bare place where a square wider than the limit would drop through.
import ./geometry { Axis, Rect, covers, uncovered }

// Whether a square just wider than the limit, with its corner at this point, would drop through.
pub spec fn drops_through(x: Int, y: Int, area: Rect, over: [Rect], limit: Int) -> Bool {
  area.left <= x
    and x + limit < area.right
    and area.top <= y
    and y + limit < area.bottom
    and every cover in over {
      cover.is_empty()
        or cover.right <= x
        or x + limit < cover.left
        or cover.bottom <= y
        or y + limit < cover.top
    }
}

// Returns every point where the corner of such a square could be.
fn corners(area: Rect, over: [Rect], limit: Size) -> List<Rect> {
  claim every x: Int, y: Int {
    covers(result, x, y) == drops_through(x, y, area, over, limit)
  }

  claim every part in result { not part.is_empty() }

  inside = Rect { ..area, right: area.right - limit, bottom: area.bottom - limit }
  blocked = over.map(cover => {
    if cover.is_empty() { return cover }
    Rect { ..cover, left: cover.left - limit, top: cover.top - limit }
  })

  uncovered(inside, blocked)
}

// Returns the gaps that the covers leave in an area. Each is as large as it can be, so an L-shaped
// hole comes back as its two arms.
pub fn find(area: Rect, over: [Rect], limit: Size) -> List<Rect> {
  claim result.is_empty() == every x: Int, y: Int { not drops_through(x, y, area, over, limit) }

  var found = List<Rect>()
  parts = corners(area, over, limit)
  prove if parts.first() is some(part) { drops_through(part.left, part.top, area, over, limit) }
  for at, part in parts {
    invariant found.is_empty() == (at == 0)

    seed = Rect { ..part, right: part.right + limit, bottom: part.bottom + limit }
    if not found.any(gap => gap.contains(seed)) {
      found.push(widen(widen(seed, :x, area, over), :y, area, over))
    }
  }

  found
}

// Returns the stretches of a strip, longer than the limit, that no cover reaches at all. A cover
// needn't be as broad as the strip.
pub fn find_along(strip: Rect, along: Axis, over: [Rect], limit: Size) -> List<Rect> {
  claim result.is_empty() == every at: Int { not is_bare_from(at, strip, along, over, limit) }

  across = along.other()
  lanes = over.filter(it => it.overlaps(strip)).map(it => it.spanning(across, 0, limit + 1))
  lane = strip.spanning(across, 0, limit + 1)
  prove every at: Int {
    (x, y) = if along is :x { (at, 0) } else { (0, at) }
    is_bare_from(at, strip, along, over, limit) == drops_through(x, y, lane, lanes, limit)
  }

  find(lane, lanes, limit).map(gap => gap.spanning(across, strip.start(across), strip.end(across)))
}

// Whether no cover reaches a stretch that starts here, and is just longer than the limit.
pub spec fn is_bare_from(at: Int, strip: Rect, along: Axis, over: [Rect], limit: Int) -> Bool {
  strip.start(along) <= at and at + limit < strip.end(along) and every cover in over {
    not cover.overlaps(strip) or cover.end(along) <= at or at + limit < cover.start(along)
  }
}

// Pushes two edges of a gap out, until each meets a cover or the edge of the area.
fn widen(gap: Rect, axis: Axis, area: Rect, over: [Rect]) -> Rect {
  var start = area.start(axis), end = area.end(axis)
  lane = gap.spanning(axis, start, end)
  for cover in over {
    if not cover.overlaps(lane) { continue }
    if cover.end(axis) <= gap.start(axis) {
      start = max(start, cover.end(axis))
    } else {
      end = min(end, cover.start(axis))
    }
  }

  gap.spanning(axis, start, end)
}
