// Whether cushions fit in a locker. A search proposes a packing, and a small proved check decides.
import ./cushion { Dimensions, Lie, Time, is_same_block }
import ./foam
import ./measures { Extent }
import ./parting
import ./plan { Plan }
import ./positions
import ./solid { Solid }

// This many tries take a few milliseconds, so the search can run during a drag.
pub const most_tries = 30_000

// A packing has a solid for each cushion, in the cushions' order, and one that's `too_big` is known
// by its position there. With more than four, `no_way_found` leaves open that there's a way, since
// the search doesn't try them all.
pub type Outcome = fits(List<Solid>) | too_big(at: Int) | overfull | no_way_found

pub spec fn are_apart(a: Solid, b: Solid) -> Bool {
  a.x + a.extent.x <= b.x
    or b.x + b.extent.x <= a.x
    or a.y + a.extent.y <= b.y
    or b.y + b.extent.y <= a.y
    or a.z + a.extent.z <= b.z
    or b.z + b.extent.z <= a.z
}

// Every cushion keeps its size, is inside the walls, and shares no room with another.
pub spec fn is_packed(solids: [Solid], sizes: [Dimensions], room: Extent) -> Bool {
  solids.size == sizes.size and every at, solid in solids {
    is_same_block(solid.extent, sizes[at])
      and 0 <= solid.x
      and solid.x + solid.extent.x <= room.x
      and 0 <= solid.y
      and solid.y + solid.extent.y <= room.y
      and 0 <= solid.z
      and solid.z + solid.extent.z <= room.z
      and every earlier in 0..at { are_apart(solid, solids[earlier]) }
  }
}

// Whether a packing is found for every locker.
pub spec fn all_fit(plan: Plan, time: Time) -> Bool {
  every outcome in pack_all(plan, time) { outcome is :fits(_) }
}

// Packs each of the plan's lockers, in order.
pub fn pack_all(plan: Plan, time: Time) -> List<Outcome> {
  claim result.size == plan.lockers.size
  claim every at, outcome in result {
    outcome == pack(plan.stowed(time, at).map(it => it.size), plan.lockers[at].room())
  }

  claim every at, outcome in result {
    if outcome is :fits(solids) {
      is_packed(solids, plan.stowed(time, at).map(it => it.size), plan.lockers[at].room())
    }
  }

  claim every at, outcome in result {
    if plan.cushions.all(it => it.place(time) != :stowed(at)) { outcome is :fits(_) }
  }

  List.filled_by(plan.lockers.size, at => {
    pack(plan.stowed(time, at).map(it => it.size), plan.lockers[at].room())
  })
}

pub fn pack(sizes: [Dimensions], room: Extent, tries: Int = most_tries) -> Outcome {
  claim if result is :fits(solids) { is_packed(solids, sizes, room) }
  claim if sizes.is_empty() { result is :fits(_) }

  // Four or fewer are refused only if they can't be packed, or have more volume than the locker.
  claim if sizes.size <= 4 and result is not :fits(_) and result is not :overfull {
    every solids: List<Solid> { not is_packed(solids, sizes, room) }
  }

  claim if result is :overfull {
    sizes.sum(it => it.length * it.width * it.thickness) > room.x * room.y * room.z
  }

  if sizes.is_empty() { return :fits([]) }
  if sizes.find_where(it => ways_in(it, room).is_empty()) is some(at) { return :too_big(at) }
  if sizes.sum(it => Lie {}.extent(it).volume()) > room.volume() { return :overfull }
  solids = propose(sizes, room, tries) else return :no_way_found
  if not is_sound(solids, sizes, room) { panic("a packing that was proposed isn't sound") }
  :fits(solids)
}

fn is_sound(solids: [Solid], sizes: [Dimensions], room: Extent) -> Bool {
  claim if result { is_packed(solids, sizes, room) }

  if solids.size != sizes.size { return false }
  for at, solid in solids {
    if not extents_of(sizes[at]).has(solid.extent) or not solid.is_inside(room) { return false }

    if solids[..at].any(other => solid.overlaps(other)) { return false }
  }

  true
}

fn extents_of(size: Dimensions) -> List<Extent> {
  claim every extent: Extent { result.has(extent) == is_same_block(extent, size) }

  Lie.all().map(lie => lie.extent(size))
}

// The different ways round that a cushion could go into an empty locker.
fn ways_in(size: Dimensions, room: Extent) -> List<Extent> {
  claim every extent: Extent {
    if is_same_block(extent, size)
        and extent.x <= room.x
        and extent.y <= room.y
        and extent.z <= room.z {
      result.has(extent)
    }
  }

  var ways = List<Extent>()
  for extent in extents_of(size) {
    if Solid { x: 0, y: 0, z: 0, extent }.is_inside(room) and not ways.has(extent) {
      ways.push(extent)
    }
  }

  ways
}

// The search can spend all its tries on a bad start, so the plain ways are tried first. If it
// misses with only a few cushions, every way is tried.
fn propose(sizes: [Dimensions], room: Extent, tries: Int) -> List<Solid>? {
  claim if result is none and sizes.size <= 4 {
    every solids: List<Solid> { not is_packed(solids, sizes, room) }
  }

  for lie in Lie.all() {
    if in_rows(sizes, room, lie) is some(solids) { return solids }
  }

  if by_search(sizes, room, tries) is some(solids) { return solids }
  if sizes.size > parting.most_blocks { return none }
  parting.find(sizes.map(it => ways_in(it, room)), room)
}

// Puts every cushion in the same way round, in rows and then in layers.
fn in_rows(sizes: [Dimensions], room: Extent, lie: Lie) -> List<Solid>? {
  var solids = List<Solid>(), x = 0, y = 0, z = 0, next_row = 0, next_layer = 0
  for size in sizes {
    extent = lie.extent(foam.cut_size(size))
    if x + extent.x > room.x { (x, y) = (0, next_row) }
    if y + extent.y > room.y { (x, y, z, next_row) = (0, 0, next_layer, 0) }
    solid = Solid { x, y, z, extent }
    if not solid.is_inside(room) { return none }

    solids.push(solid)
    x += extent.x
    next_row = max(next_row, y + extent.y)
    next_layer = max(next_layer, solid.top())
  }

  solids
}

type Search { room: Extent, ways: List<List<Extent>>, tries_left: Int, placed: List<Solid> = [] }

fn by_search(sizes: [Dimensions], room: Extent, tries: Int) -> List<Solid>? {
  // The largest go in first, since the small ones can fill in around them.
  order = positions.sorted_by(sizes, it => -Lie {}.extent(it).volume())
  var search = Search { room, ways: order.map(at => ways_in(sizes[at], room)), tries_left: tries }

  if not search.place_rest() { return none }

  var solids = copy search.placed
  for turn, at in order { solids[at] = search.placed[turn] }

  solids
}

fn Search.place_rest(edit self) -> Bool {
  ways = copy (@ways.get(@placed.size) else return true)
  for (x, y, z) in @corners() {
    for extent in ways {
      if @tries_left <= 0 { return false }
      @tries_left -= 1
      solid = Solid { x, y, z, extent }
      if not solid.is_inside(@room) or @placed.any(other => other.overlaps(solid)) { continue }

      @placed.push(solid)
      if @place_rest() { return true }
      _ = @placed.pop()
    }
  }

  false
}

// The free points that line up with a wall or with a cushion's far faces, lowest first.
fn Search.corners(self) -> List<(Int, Int, Int)> {
  xs = from_zero(@placed.map(it => it.rect().right), @room.x)
  ys = from_zero(@placed.map(it => it.rect().bottom), @room.y)
  zs = from_zero(@placed.map(it => it.top()), @room.z)
  zs
    .flat_map(z => ys.flat_map(y => xs.map(x => (x, y, z))))
    .filter(((x, y, z)) => not @placed.any(it => it.has(x, y, z)))
}

fn from_zero(ends: [Int], limit: Int) -> List<Int> {
  var points: List<Int> = [0]
  for end in ends.sorted() {
    if end < limit and not points.has(end) { points.push(end) }
  }

  points
}
