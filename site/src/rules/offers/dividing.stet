// Divides cushions that have to be stowed, into as few pieces as it can find room for.
import ../cushion { Dimensions, Time }
import ../geometry { Axis, Rect }
import ../measures { Length, nearest_length }
import ../van { Locker }
import ./effort { Effort }
import ./joins { Line, Sizing, Span }
import ./new_cushions { least_side }
import ./stowing { Item, Stower }
import ./strips { line_over }

const most_pieces = 24
const most_even_parts = 6

// Pieces are cut to suit only this many of the largest free lockers, though they may go in any.
const lockers_to_suit = 3

// Something to stow, whose corner is at the origin. It may be cut anywhere along `axes`, but for
// where someone's hips will be.
pub data Slab { area: Rect, thickness: Length, axes: List<Axis>, hips: List<Rect> = [] }

// A piece of a slab, and the locker that it goes in.
pub data Share { rect: Rect, locker: Int }

// `walls` are the lockers' inside measures, longest first.
pub type Divider {
  stower: Stower,
  walls: List<Int>,
  volume: Int,
  known: Map<List<Slab>, List<List<Share>>?> = Map(),
}

pub fn Divider.new(lockers: [Locker], time: Time) -> Divider {
  free = lockers.filter(it => it.free.includes(time))
  largest = free.sorted_by(it => -it.room().volume()).first_items(lockers_to_suit).list()
  var walls =
    largest.flat_map(it => [Int(it.length), Int(it.width), Int(it.height)]).sorted_by(it => -it)
  walls.dedup()
  Divider { stower: Stower(lockers, time), walls, volume: free.sum(it => it.room().volume()) }
}

// A divider for each time. If both have the same lockers, the day's serves for the night too, so
// that no effort is spent on trying a load again.
pub type Dividers { day: Divider, night: Divider? }

pub fn Dividers.new(lockers: [Locker]) -> Dividers {
  is_shared = lockers.all(it => it.free is :day_and_night)
  Dividers {
    day: Divider(lockers, :day),
    night: if is_shared { none } else { Divider(lockers, :night) },
  }
}

pub fn Dividers.at(self, time: Time) -> edit Divider {
  if time is :night and edit @night is some(own) { own } else { @day }
}

// Returns the pieces of each slab.
pub fn Divider.divide(edit self, slabs: [Slab], edit effort: Effort) -> List<List<Share>>? {
  if slabs.is_empty() { return some([]) }
  if slabs.sum(it => it.area.area() * it.thickness) > @volume { return none }
  if @known.get(slabs.list()) is some(shares) { return shares }

  var best = @stowed(slabs, slabs.map(it => [it.area]), edit effort)
  if best is none {
    ways = slabs.map(it => @ways_to_cut(it, edit effort))
    effort.lend(20, (edit share) => @improve(slabs, ways, [], edit best, edit share))
  }

  @known[slabs.list()] = best
  best
}

// Tries each way to cut the next slab, for as long as that could lead to fewer pieces.
fn Divider.improve(
  edit self,
  slabs: [Slab],
  ways: [List<List<Rect>>],
  chosen: [List<Rect>],
  edit best: List<List<Share>>?,
  edit effort: Effort,
) {
  if ways.any(it => it.is_empty()) { return }
  others = chosen.sum(it => it.size) + ways[chosen.size + 1..].sum(it => it[0].size)
  for way in ways[chosen.size] {
    bar = if best is some(shares) { shares.sum(it => it.size) } else { most_pieces + 1 }
    if others + way.size >= bar or effort.is_spent() { return }
    more = chosen.list() + [way]
    shares = @stowed(slabs, more, edit effort) else continue
    if more.size == slabs.size {
      best = shares
    } else {
      @improve(slabs, ways, more, edit best, edit effort)
    }
  }
}

fn Divider.stowed(
  edit self,
  slabs: [Slab],
  pieces: [List<Rect>],
  edit effort: Effort,
) -> List<List<Share>>? {
  var items = List<Item>()
  for at, rects in pieces {
    items += rects.map(it => Item { size: size_of(it, slabs[at]) })
  }

  var lockers = (try @stower.stow(items, edit effort)).reversed()
  pieces.map(rects => rects.map(rect => Share {
    rect,
    locker: lockers.pop() else panic("a piece has no locker"),
  }))
}

fn size_of(piece: Rect, slab: Slab) -> Dimensions {
  along = piece.long_axis()
  (length, width) = (nearest_length(piece.span(along)), nearest_length(piece.span(along.other())))
  Dimensions { length, width, thickness: slab.thickness }
}

// Each is a grid whose every piece would go in some locker. Those with the fewest come first.
fn Divider.ways_to_cut(self, slab: Slab, edit effort: Effort) -> List<List<Rect>> {
  var ways = List<List<Rect>>()
  (columns, rows) = (@cuts_along(slab, :x), @cuts_along(slab, :y))
  effort.spend(20 * (columns.size + rows.size) + columns.size * rows.size * 3)
  for ys in rows {
    for xs in columns {
      largest = Rect.at(0, 0, widest_of(xs), widest_of(ys))
      if xs.size * ys.size > most_pieces or not @stower.could_take(size_of(largest, slab)) {
        continue
      }

      ways.push(ys.flat_map(y => xs.map(x => Rect {
        left: x.from,
        top: y.from,
        right: x.to,
        bottom: y.to,
      })))
    }
  }

  ways.sorted_by(it => it.size)
}

fn widest_of(parts: [Span]) -> Int { parts.map(it => it.to - it.from).max() else 0 }

// Some equal parts, or parts that are no longer than one of the lockers' walls.
fn Divider.cuts_along(self, slab: Slab, axis: Axis) -> List<List<Span>> {
  line = line_over(slab.area, axis, slab.hips)
  var cuts: List<List<Span>> = [[Span { from: 0, to: line.end }]]
  if not slab.axes.has(axis) { return cuts }
  for count in 2..=most_even_parts { add_cut(edit cuts, line, count, line.end, none) }
  for wall in @walls.filter(it => it < line.end) {
    fewest = line.end.ceil_div(wall)
    for count in fewest..=min(fewest + 1, most_pieces) {
      add_cut(edit cuts, line, count, wall, none)
    }

    if fewest <= most_pieces { add_cut(edit cuts, line, fewest, wall, wall) }
  }

  cuts
}

fn add_cut(edit cuts: List<List<Span>>, line: Line, count: Int, most: Int, wish: Int?) {
  sizings = List.filled(count, Sizing { least: least_side, most, wish })
  if line.divide(sizings) is some(parts) { cuts.push_unique(parts) }
}
