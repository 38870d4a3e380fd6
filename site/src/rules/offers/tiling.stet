// Covers a bed with cushions of given sizes. In a bed that's covered exactly, each corner of what's
// still bare is some cushion's corner too. So trying every cushion in one corner misses nothing.
// Where gaps are allowed, it tries only a few ways to leave them.
import ../choices { Limits }
import ../geometry { Axis, Rect }
import ../spread { Spread }
import ./effort { Effort, Rigour }
import ./ground { Ground }

// `cost` is how many more cushions are moved if this one is laid.
pub data Tile { length: Int, width: Int, thickness: Int, cost: Int }

// `tile` is a position in the list of tiles.
pub data Laid { tile: Int, rect: Rect }

// A cushion that's on the bed already.
pub data Fixed { rect: Rect, thickness: Int }

// An `exact` bed has no gap. A `loose` one may have gaps within the limit, and may hold this many
// cushions away from their neighbours.
pub type Leeway = exact | loose(spacers: Int)

// `blocked` has the parts of the bed that no cushion can lie on.
pub data Puzzle {
  ground: Ground,
  limits: Limits,
  leeway: Leeway,
  tiles: List<Tile>,
  fixed: List<Fixed> = [],
  blocked: List<Rect> = [],
}

// `slack` is the widest gap that may be left. `taken` has the walls and the gaps as well.
type Tiling { puzzle: Puzzle, slack: Int, most_cost: Int, taken: List<Rect>, laid: List<Laid> = [] }

// `open` has a bit for each tile that may still be laid, and `bare` is the area that's left.
data Progress { open: Int, bare: Int, spacers: Int, cost: Int = 0, tops: Spread? = none }

// A top left corner of what's bare, with the free distances along the van and across it.
data Corner { x: Int, y: Int, run: Int, drop: Int }

// Calls `found` with each bed that's level and has no join under anyone's hips. That returns the
// most that a later one may cost. In a loose bed, two gaps side by side may still be too wide.
pub fn search(
  puzzle: Puzzle,
  most_cost: Int,
  edit effort: Effort,
  found: fn([Laid], edit Effort) -> Int,
) {
  bed = puzzle.ground.bed
  (slack, spacers) = if puzzle.leeway is :loose(count) {
    (Int(puzzle.limits.gap), count)
  } else {
    (0, 0)
  }

  taken = puzzle.fixed.map(it => it.rect.meet(bed)) + puzzle.blocked
  var tiling = Tiling { puzzle, slack, most_cost, taken: walls_round(bed) + taken }
  bare = bed.area() - taken.sum(it => it.area())
  var progress = Progress { open: (1 << puzzle.tiles.size) - 1, bare, spacers }
  for it in puzzle.fixed {
    progress.tops = tiling.tops_with(progress.tops, it.rect, it.thickness) else return
  }

  tiling.fill(progress, edit effort, found)
}

fn walls_round(bed: Rect) -> List<Rect> {
  outer = bed.grown(1)
  [
    Rect { ..outer, right: bed.left },
    Rect { ..outer, bottom: bed.top },
    Rect { ..outer, left: bed.right },
    Rect { ..outer, top: bed.bottom },
  ]
}

fn Tiling.fill(
  edit self,
  progress: Progress,
  edit effort: Effort,
  found: fn([Laid], edit Effort) -> Int,
) {
  if not effort.spend(1 + @taken.size * @taken.size / 40) { return }
  if @reach_of(progress.open) < progress.bare { return }
  corner = @tightest_corner() else {
    @most_cost = found(@laid, edit effort)
    return
  }

  if corner.room() <= @slack {
    gap = @gap_at(corner)
    @taken.push(gap)
    @fill(Progress { ..progress, bare: progress.bare - gap.area() }, edit effort, found)
    @taken.pop()
    return
  }

  for (x, y, spacers) in @starts_near(corner, progress.spacers) {
    if not effort.spend(1 + @puzzle.tiles.size * (@taken.size + @puzzle.ground.levels.size) / 40) {
      return
    }

    @lay_each(corner, x, y, Progress { ..progress, spacers }, edit effort, found)
  }
}

// Tries each tile with its top left at a point, which is in a corner or near it.
fn Tiling.lay_each(
  edit self,
  corner: Corner,
  x: Int,
  y: Int,
  progress: Progress,
  edit effort: Effort,
  found: fn([Laid], edit Effort) -> Int,
) {
  for at in 0..@puzzle.tiles.size {
    if not @is_next(progress.open, at, effort.rigour) { continue }
    tile = copy @puzzle.tiles[at]
    for (length, width) in ways_round(tile) {
      if progress.cost + tile.cost > @most_cost { break }
      rect = Rect.at(x, y, length, width)
      if not @has_room_for(rect) or not @puzzle.ground.spares_hips(rect) { continue }
      tops = @tops_with(progress.tops, rect, tile.thickness) else continue

      with_gaps = Rect { ..rect, left: corner.x, top: corner.y }
      @taken.push(with_gaps)
      @laid.push(Laid { tile: at, rect })
      next = Progress {
        ..progress,
        open: @open_after(progress.open, at),
        bare: progress.bare - with_gaps.area(),
        cost: progress.cost + tile.cost,
        tops,
      }

      @fill(next, edit effort, found)
      @taken.pop()
      @laid.pop()
    }
  }
}

fn Tiling.has_room_for(self, rect: Rect) -> Bool {
  @puzzle.ground.bed.contains(rect) and not @taken.any(it => it.overlaps(rect))
}

// Where a cushion could start, and how many spacers that leaves. It takes none to clear a neighbour
// that stands a little proud, and one to leave the widest gap.
fn Tiling.starts_near(self, corner: Corner, spacers: Int) -> List<(Int, Int, Int)> {
  if @slack == 0 { return [(corner.x, corner.y, spacers)] }
  xs = @offsets(corner.x, @taken.map(it => it.right))
  ys = @offsets(corner.y, @taken.map(it => it.bottom))
  ys
    .flat_map(((y, used)) => xs.map(((x, more)) => (x, y, spacers - max(used, more))))
    .filter(it => it.2 >= 0)
}

fn Tiling.offsets(self, start: Int, edges: [Int]) -> List<(Int, Int)> {
  var found: List<(Int, Int)> = [(start, 0)]
  if edges.filter(it => start < it <= start + @slack).max() is some(edge) { found.push((edge, 0)) }
  if not found.has((start + @slack, 0)) { found.push((start + @slack, 1)) }
  found
}

// As much of a corner as is sure to be narrow enough to leave bare.
fn Tiling.gap_at(self, corner: Corner) -> Rect {
  var gap = Rect.at(corner.x, corner.y, corner.run, corner.drop)
  axis = if corner.run <= @slack { Axis.y } else { Axis.x }
  for it in @taken {
    if not it.grown(1).overlaps(gap) { continue }
    for edge in [it.start(axis), it.end(axis)] {
      if gap.start(axis) < edge < gap.end(axis) { gap = gap.spanning(axis, gap.start(axis), edge) }
    }
  }

  gap
}

fn has(bits: Int, at: Int) -> Bool { ((bits >> at) & 1) == 1 }

fn ways_round(tile: Tile) -> List<(Int, Int)> {
  (long, short) = (max(tile.length, tile.width), min(tile.length, tile.width))
  if long == short { [(long, short)] } else { [(long, short), (short, long)] }
}

fn are_twins(a: Tile, b: Tile) -> Bool {
  a.thickness == b.thickness
    and a.length * a.width == b.length * b.width
    and (a.length == b.length or a.length == b.width)
}

// Tiles of one size are only laid in their order, since swapping them would make the same bed.
fn Tiling.open_after(self, open: Int, laid: Int) -> Int {
  var bits = open
  for at in 0..=laid {
    if are_twins(@puzzle.tiles[at], @puzzle.tiles[laid]) { bits = bits & ~(1 << at) }
  }

  bits
}

// Only an exhaustive search passes over a tile for its twin.
fn Tiling.is_next(self, open: Int, at: Int, rigour: Rigour) -> Bool {
  if not has(open, at) { return false }
  if rigour is :exhaustive { return true }
  for earlier in 0..at {
    if has(open, earlier) and are_twins(@puzzle.tiles[earlier], @puzzle.tiles[at]) { return false }
  }

  true
}

// The most that some tiles could cover, with a gap all round each.
fn Tiling.reach_of(self, open: Int) -> Int {
  var area = @slack * (@puzzle.ground.bed.length() + @puzzle.ground.bed.width())
  for at, tile in @puzzle.tiles {
    if has(open, at) {
      area += (tile.length + 2 * @slack) * (tile.width + 2 * @slack)
    }
  }

  area
}

// The mattress's lowest and highest points with one more cushion, or none if it wouldn't be level.
fn Tiling.tops_with(self, tops: Spread?, rect: Rect, thickness: Int) -> Spread? {
  base = @puzzle.ground.heights_under(rect)
  var least = base.least + thickness, most = base.most + thickness
  if tops is some(before) {
    (least, most) = (min(least, before.least), max(most, before.most))
  }

  if most - least > @puzzle.limits.step { none } else { Spread { least, most } }
}

// The fewer cushions fit a corner, the sooner a dead end shows. It's none if nothing is bare.
fn Tiling.tightest_corner(self) -> Corner? {
  var tightest: Corner? = none
  for above in @taken {
    for beside in @taken {
      (x, y) = (beside.right, above.bottom)
      if not (above.left <= x < above.right and beside.top <= y < beside.bottom) { continue }
      corner = @corner_at(x, y) else continue
      if tightest is some(best) and best.room() <= corner.room() { continue }
      tightest = corner
    }
  }

  tightest
}

fn Corner.room(self) -> Int { min(@run, @drop) }

fn Tiling.corner_at(self, x: Int, y: Int) -> Corner? {
  bed = @puzzle.ground.bed
  if not bed.has(x, y) { return none }
  var right = bed.right, bottom = bed.bottom
  for it in @taken {
    if it.has(x, y) { return none }
    if it.top <= y < it.bottom and it.left > x { right = min(right, it.left) }
    if it.left <= x < it.right and it.top > y { bottom = min(bottom, it.top) }
  }

  Corner { x, y, run: right - x, drop: bottom - y }
}
