// Fills the holes in a bed with cushions that are yet to be cut. Each hole is filled with strips
// that run right along it or right across it, and each strip with cushions that lie end to end.
import ../geometry { Axis, Rect }
import ./effort { Effort }
import ./joins { Line, Sizing, Span }
import ./new_cushions { least_side }

// What a cushion can be made of. A row of backs can be cut to length, and its height chosen.
pub type Supply =
  | seat(length: Int, width: Int)
  | row(length: Int, lowest: Int, tallest: Int)
  | used_up

// `supply` is a position in the list of supplies, or none for an infill.
pub data Part { supply: Int?, length: Int }

data Strip { parts: List<Part>, sizing: Sizing }
data Hole { rect: Rect, along: Axis, strips: List<Strip> = [] }

pub type Filling { hips: List<Rect>, holes: List<Hole> = [] }

// Where one cushion lies on the bed. `along` is the way that its strip runs.
pub data Placement { supply: Int?, rect: Rect, along: Axis }

// What's left to fill the bed with. Each infill takes one of the `extras`, and so does each cut.
pub data Stock { supplies: List<Supply>, extras: Int, allows_infills: Bool }

// Calls `found` with each way to fill the holes that uses all of the extras.
pub fn search(
  holes: [Rect],
  hips: [Rect],
  stock: Stock,
  edit effort: Effort,
  found: fn(Filling, edit Effort),
) {
  var filling = Filling { hips: hips.list() }
  filling.fill_holes(holes, stock, edit effort, found)
}

fn Filling.fill_holes(
  edit self,
  holes: [Rect],
  stock: Stock,
  edit effort: Effort,
  found: fn(Filling, edit Effort),
) {
  rect = holes.first() else {
    if stock.extras == 0 { found(self, edit effort) }
    return
  }

  for along in [rect.long_axis(), rect.long_axis().other()] {
    line = line_over(rect, along.other(), @hips)
    @holes.push(Hole { rect, along })
    @add_strips(line, line.origin(), holes[1..], stock, edit effort, found)
    @holes.pop()
  }
}

// The line that runs over an area along one axis, with any hips that are on the area.
pub fn line_over(area: Rect, axis: Axis, hips: [Rect]) -> Line {
  spans = hips.filter(it => it.overlaps(area)).map(it => span_of(it, axis))
  Line { start: area.start(axis), end: area.end(axis), hips: spans }
}

fn span_of(rect: Rect, axis: Axis) -> Span { Span { from: rect.start(axis), to: rect.end(axis) } }

// Goes on with the latest hole, whose strips so far can end anywhere in `ends`.
fn Filling.add_strips(
  edit self,
  line: Line,
  ends: [Span],
  later: [Rect],
  stock: Stock,
  edit effort: Effort,
  found: fn(Filling, edit Effort),
) {
  if line.is_complete(ends) { @fill_holes(later, stock, edit effort, found) }
  last = @holes.size - 1
  (rect, along) = (copy @holes[last].rect, copy @holes[last].along)
  follows_infill = @holes[last].strips.last() is some(it) and is_infill(it.parts)
  breadth = line.end - line.start
  empty = Strip { parts: [], sizing: Sizing { least: least_side, most: breadth } }
  for (plain, rest) in ways_to_finish(empty, rect.span(along), stock, 0, edit effort) {
    if not effort.spend(3 + @hips.size) { return }
    if follows_infill and is_infill(plain.parts) { continue }
    strip = @clear_of_hips(plain, rect, along)
    next = line.ends_of(strip.sizing, ends)
    if next.is_empty() { continue }
    @holes[last].strips.push(strip)
    @add_strips(line, next, later, rest, edit effort, found)
    @holes[last].strips.pop()
  }
}

fn is_infill(parts: [Part]) -> Bool { parts.all(it => it.supply is none) }

// A strip takes whole supplies from `first` on, and then ends with one that's cut or with an
// infill.
fn ways_to_finish(
  strip: Strip,
  room: Int,
  stock: Stock,
  first: Int,
  edit effort: Effort,
) -> List<(Strip, Stock)> {
  if room == 0 { return [(strip, stock)] }
  var ways = List<(Strip, Stock)>()
  if room < least_side or not effort.spend(2 + stock.supplies.size) { return ways }
  for at, supply in stock.supplies {
    if stock.supplies[..at].has(supply) { continue }
    for (length, least, most) in ways_round(supply) {
      is_cut = length > room
      if if is_cut { supply is :seat(..) or stock.extras == 0 } else { at < first } { continue }
      sizing = Sizing { least: max(strip.sizing.least, least), most: min(strip.sizing.most, most) }
      if sizing.least > sizing.most or 0 < length - room < least_side { continue }

      var rest = copy stock
      rest.supplies[at] = if is_cut { :row(length - room, least, most) } else { :used_up }
      if is_cut { rest.extras -= 1 }
      part = Part { supply: at, length: min(length, room) }
      longer = Strip { parts: (copy strip.parts) + [part], sizing }
      ways += ways_to_finish(longer, room - part.length, rest, at + 1, edit effort)
    }
  }

  if stock.allows_infills and stock.extras > 0 {
    parts = strip.parts + [Part { supply: none, length: room }]
    ways.push((Strip { ..strip, parts }, Stock { ..stock, extras: stock.extras - 1 }))
  }

  ways
}

// Each is a length along the strip, and the least and the most that it can be across it.
fn ways_round(supply: Supply) -> List<(Int, Int, Int)> {
  match supply {
    :seat(length, width) if length == width => [(length, width, width)]
    :seat(length, width) => [(length, width, width), (width, length, length)]
    :row(length, lowest, tallest) => [(length, lowest, tallest)]
    :used_up => []
  }
}

// Turns a strip end for end if that helps, and notes whose hips it would still have a join under.
fn Filling.clear_of_hips(self, strip: Strip, hole: Rect, along: Axis) -> Strip {
  if strip.parts.size == 1 { return strip }
  (forward, backward) =
    (@hips_on_joins(strip.parts, hole, along), @hips_on_joins(strip.parts.reversed(), hole, along))
  if backward.size < forward.size {
    return Strip {
      parts: strip.parts.reversed(),
      sizing: Sizing { ..strip.sizing, avoid: backward },
    }
  }

  Strip { ..strip, sizing: Sizing { ..strip.sizing, avoid: forward } }
}

fn Filling.hips_on_joins(self, parts: [Part], hole: Rect, along: Axis) -> List<Span> {
  joins = List.filled_by(parts.size, at => hole.start(along) + parts[..at].sum(it => it.length))
  @hips
    .filter(it => it.overlaps(hole) and joins.any(join => it.start(along) < join < it.end(along)))
    .map(it => span_of(it, along.other()))
}

// The strips are as even as they can be, or else the backs as tall, which leaves the least infill.
pub fn Filling.placements(self, likes_tall_backs: Bool) -> List<Placement> {
  var placements = List<Placement>()
  for hole in @holes {
    across = hole.along.other()
    sizings = hole.strips.map(it => {
      has_wish = it.sizing.least == it.sizing.most or (likes_tall_backs and not is_infill(it.parts))
      Sizing { ..it.sizing, wish: if has_wish { it.sizing.most } else { none } }
    })

    lanes = line_over(hole.rect, across, @hips).divide(sizings)
      else panic("a hole that was filled can't be divided")
    for at, lane in lanes {
      var start = hole.rect.start(hole.along)
      for part in hole.strips[at].parts {
        rect = hole.rect
          .spanning(across, lane.from, lane.to)
          .spanning(hole.along, start, start + part.length)
        placements.push(Placement { supply: part.supply, rect, along: hole.along })
        start += part.length
      }
    }
  }

  placements
}
