// Covers a bed with cushions of given sizes. In a bed that's covered exactly, each corner of what's
// still bare is some cushion's corner too. So trying every cushion in one corner misses nothing.
import ../choices { Limits }
import ../geometry { Rect }
import ../seating { Spread }
import ./effort { Effort }
import ./ground { Ground }

// `cost` is how many more cushions are moved if this one is laid.
pub data Tile { length: Int, width: Int, thickness: Int, cost: Int }

// `tile` is a position in the list of tiles.
pub data Laid { tile: Int, rect: Rect }

// A cushion that's on the bed already.
pub data Fixed { rect: Rect, thickness: Int }

pub type Tiling {
  ground: Ground,
  limits: Limits,
  tiles: List<Tile>,
  most_cost: Int,
  taken: List<Rect>,
  laid: List<Laid> = [],
}

// `open` has a bit for each tile that may still be laid, and `bare` is the area that's left.
data Progress { open: Int, bare: Int, cost: Int = 0, tops: Spread? = none }

// A top left corner of what's bare, with the free distances along the van and across it.
data Corner { x: Int, y: Int, run: Int, drop: Int }

// Calls `found` with each bed that's level and has no join under anyone's hips. That returns the
// most that a later one may cost.
pub fn search(
  ground: Ground,
  limits: Limits,
  fixed: [Fixed],
  tiles: [Tile],
  most_cost: Int,
  edit effort: Effort,
  found: fn([Laid], edit Effort) -> Int,
) {
  bed = ground.bed
  var tiling = Tiling { ground, limits, tiles: tiles.list(), most_cost, taken: walls_round(bed) }
  var progress = Progress { open: (1 << tiles.size) - 1, bare: bed.area() }
  for it in fixed {
    progress.tops = tiling.tops_with(progress.tops, it.rect, it.thickness) else return
    progress.bare -= it.rect.meet(bed).area()
    tiling.taken.push(it.rect.meet(bed))
  }

  tiling.fill(progress, edit effort, found)
}

fn walls_round(bed: Rect) -> List<Rect> {
  outer = bed.grown(1)
  [
    Rect { ..outer, right: bed.left },
    Rect { ..outer, bottom: bed.top },
    Rect { ..outer, left: bed.right },
    Rect { ..outer, top: bed.bottom },
  ]
}

fn Tiling.fill(
  edit self,
  progress: Progress,
  edit effort: Effort,
  found: fn([Laid], edit Effort) -> Int,
) {
  if not effort.spend(1 + (@taken.size * @taken.size + @tiles.size * @ground.levels.size) / 40) {
    return
  }

  if @area_of(progress.open) < progress.bare { return }
  corner = @tightest_corner() else {
    @most_cost = found(@laid, edit effort)
    return
  }

  for at in 0..@tiles.size {
    tile = copy @tiles[at]
    if not has(progress.open, at) { continue }
    for (length, width) in ways_round(tile) {
      if progress.cost + tile.cost > @most_cost { break }
      if length > corner.run or width > corner.drop { continue }
      rect = Rect.at(corner.x, corner.y, length, width)
      if not @ground.spares_hips(rect) or @taken.any(it => it.overlaps(rect)) { continue }
      tops = @tops_with(progress.tops, rect, tile.thickness) else continue

      @taken.push(rect)
      @laid.push(Laid { tile: at, rect })
      next = Progress {
        open: @open_after(progress.open, at),
        bare: progress.bare - rect.area(),
        cost: progress.cost + tile.cost,
        tops,
      }

      @fill(next, edit effort, found)
      @taken.pop()
      @laid.pop()
    }
  }
}

fn has(bits: Int, at: Int) -> Bool { ((bits >> at) & 1) == 1 }

fn ways_round(tile: Tile) -> List<(Int, Int)> {
  (long, short) = (max(tile.length, tile.width), min(tile.length, tile.width))
  if long == short { [(long, short)] } else { [(long, short), (short, long)] }
}

fn are_twins(a: Tile, b: Tile) -> Bool {
  a.thickness == b.thickness
    and a.length * a.width == b.length * b.width
    and (a.length == b.length or a.length == b.width)
}

// Tiles of one size are only laid in their order, since swapping them would make the same bed.
fn Tiling.open_after(self, open: Int, laid: Int) -> Int {
  var bits = open
  for at in 0..=laid {
    if are_twins(@tiles[at], @tiles[laid]) { bits = bits & ~(1 << at) }
  }

  bits
}

fn Tiling.area_of(self, open: Int) -> Int {
  var area = 0
  for at, tile in @tiles {
    if has(open, at) { area += tile.length * tile.width }
  }

  area
}

// The mattress's lowest and highest points with one more cushion, or none if it wouldn't be level.
fn Tiling.tops_with(self, tops: Spread?, rect: Rect, thickness: Int) -> Spread? {
  base = @ground.heights_under(rect)
  var least = base.least + thickness, most = base.most + thickness
  if tops is some(before) {
    (least, most) = (min(least, before.least), max(most, before.most))
  }

  if most - least > @limits.step { none } else { Spread { least, most } }
}

// The fewer cushions fit a corner, the sooner a dead end shows. It's none if nothing is bare.
fn Tiling.tightest_corner(self) -> Corner? {
  var tightest: Corner? = none
  for above in @taken {
    for beside in @taken {
      (x, y) = (beside.right, above.bottom)
      if not (above.left <= x < above.right and beside.top <= y < beside.bottom) { continue }
      corner = @corner_at(x, y) else continue
      if tightest is some(best) and best.room() <= corner.room() { continue }
      tightest = corner
    }
  }

  tightest
}

fn Corner.room(self) -> Int { min(@run, @drop) }

fn Tiling.corner_at(self, x: Int, y: Int) -> Corner? {
  if not @ground.bed.has(x, y) { return none }
  var right = @ground.bed.right, bottom = @ground.bed.bottom
  for it in @taken {
    if it.has(x, y) { return none }
    if it.top <= y < it.bottom and it.left > x { right = min(right, it.left) }
    if it.left <= x < it.right and it.top > y { bottom = min(bottom, it.top) }
  }

  Corner { x, y, run: right - x, drop: bottom - y }
}
