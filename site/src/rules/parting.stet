// Finds a packing of a few blocks whenever there is one. Two that don't overlap are apart along the
// locker, across it or upward. So this tries each way round for each block and each direction for
// each pair, and only then works out where they go.
import ./measures { Extent }
import ./packing { are_apart }
import ./solid { Solid }

// With five, pairs can be parted in a ring that needs more room than `is_too_long` allows for.
pub const most_blocks = 4

// Upward is tried last, so that a block is only raised if there's another under it.
type Direction = along | across | upward

fn Direction.span(self, extent: Extent) -> Int {
  match self {
    :along => extent.x
    :across => extent.y
    :upward => extent.z
  }
}

// Two blocks, by their positions in the list, and a direction in which they're to be apart.
data Parting { earlier: Int, later: Int, direction: Direction }

fn are_parted(partings: [Parting], a: Int, b: Int, direction: Direction) -> Bool {
  partings.has(Parting { earlier: min(a, b), later: max(a, b), direction })
}

// Whether some solids are inside the walls and clear of each other.
pub spec fn is_packing(solids: [Solid], room: Extent) -> Bool {
  every at, solid in solids {
    (every direction: Direction { is_within(solid, direction, room) })
      and every earlier in 0..at { are_apart(solid, solids[earlier]) }
  }
}

spec fn start_of(solid: Solid, direction: Direction) -> Int {
  match direction {
    :along => solid.x
    :across => solid.y
    :upward => solid.z
  }
}

spec fn end_of(solid: Solid, direction: Direction) -> Int {
  start_of(solid, direction) + direction.span(solid.extent)
}

spec fn is_within(solid: Solid, direction: Direction, room: Extent) -> Bool {
  0 <= start_of(solid, direction) < end_of(solid, direction) <= direction.span(room)
}

// Whether a parting is true of some solids.
spec fn holds(parting: Parting, solids: [Solid]) -> Bool {
  (earlier, later, direction) = (parting.earlier, parting.later, parting.direction)
  0 <= earlier < later < solids.size
    and (end_of(solids[earlier], direction) <= start_of(solids[later], direction)
      or end_of(solids[later], direction) <= start_of(solids[earlier], direction))
}

// Whether some solids have these extents, and are inside the walls.
spec fn is_load(solids: [Solid], extents: [Extent], room: Extent) -> Bool {
  solids.size == extents.size and every at, solid in solids {
    solid.extent == extents[at] and every direction: Direction { is_within(solid, direction, room) }
  }
}

// Whether each solid is one of the ways round that its block could go, and the first are as chosen.
pub spec fn is_turned(solids: [Solid], ways: [List<Extent>], chosen: [Extent]) -> Bool {
  solids.size == ways.size and chosen.size <= ways.size and every at, solid in solids {
    if at < chosen.size { solid.extent == chosen[at] } else { ways[at].has(solid.extent) }
  }
}

// `ways` has the ways round that each block could go, and `chosen` those taken so far.
pub fn find(ways: [List<Extent>], room: Extent, chosen: [Extent] = []) -> List<Solid>? {
  require ways.size <= most_blocks
  claim if result is none {
    every solids: List<Solid> {
      not (is_packing(solids, room) and is_turned(solids, ways, chosen))
    }
  }

  next = ways.get(chosen.size) else return arranged(chosen, room)
  for extent in next {
    if find(ways, room, chosen: chosen.list() + [extent]) is some(solids) { return solids }
  }

  none
}

// Packs blocks without turning them.
fn arranged(extents: [Extent], room: Extent) -> List<Solid>? {
  claim if result is none {
    every solids: List<Solid> {
      not (is_packing(solids, room) and is_load(solids, extents, room))
    }
  }

  // The pairs with the least choice go first, so that a dead end shows early.
  partings = try parted(choices(extents, room).sorted_by(it => it.size), [], extents, room)
  xs = starts(partings, :along, extents, room)
  ys = starts(partings, :across, extents, room)
  zs = starts(partings, :upward, extents, room)
  List.filled_by(extents.size, at => Solid { x: xs[at], y: ys[at], z: zs[at], extent: extents[at] })
}

// For each pair of blocks, the ways that they could be parted if they were alone in the locker.
fn choices(extents: [Extent], room: Extent) -> List<List<Parting>> {
  claim every solids: List<Solid> {
    if is_packing(solids, room) and is_load(solids, extents, room) { can_hold(result, solids) }
  }

  var all = List<List<Parting>>()
  for later in 0..extents.size {
    for earlier in 0..later { all.push(choices_for(earlier, later, extents, room)) }
  }

  all
}

fn choices_for(earlier: Int, later: Int, extents: [Extent], room: Extent) -> List<Parting> {
  proved require 0 <= earlier < later < extents.size
  claim every solids: List<Solid> {
    if is_packing(solids, room) and is_load(solids, extents, room) {
      any it in result { holds(it, solids) }
    }
  }

  Direction.all
    .filter(it => it.span(extents[earlier]) + it.span(extents[later]) <= it.span(room))
    .map(direction => Parting { earlier, later, direction })
}

// Whether one of each pair's choices is true of some solids.
spec fn can_hold(pairs: [List<Parting>], solids: [Solid]) -> Bool {
  every pair in pairs {
    any it in pair { holds(it, solids) }
  }
}

spec fn all_hold(partings: [Parting], solids: [Solid]) -> Bool {
  every it in partings { holds(it, solids) }
}

// Adds one of each pair's choices to those that are made, so that no row is too long.
fn parted(
  pairs: [List<Parting>],
  made: [Parting],
  extents: [Extent],
  room: Extent,
) -> List<Parting>? {
  claim if result is none {
    every solids: List<Solid> {
      not (is_load(solids, extents, room) and all_hold(made, solids) and can_hold(pairs, solids))
    }
  }

  next = pairs.first() else return made.list()
  for at, parting in next {
    invariant every solids: List<Solid> {
      if is_load(solids, extents, room) and all_hold(made, solids) and can_hold(pairs, solids) {
        every it in next[..at] { not holds(it, solids) }
      }
    }

    if is_too_long(parting, made, extents, room) { continue }
    if parted(pairs[1..], made.list() + [parting], extents, room) is some(all) { return all }
  }

  none
}

// Blocks that are each apart from the rest in one direction make a row. This tells whether a new
// parting would complete a row of three or four that's longer than the locker.
fn is_too_long(new: Parting, made: [Parting], extents: [Extent], room: Extent) -> Bool {
  claim if result {
    every solids: List<Solid> {
      not (is_load(solids, extents, room) and all_hold(made, solids) and holds(new, solids))
    }
  }

  direction = new.direction
  spare =
    direction.span(room) - direction.span(extents[new.earlier]) - direction.span(extents[new.later])
  for third, extent in extents {
    if not is_in_row(third, new, made) { continue }
    if direction.span(extent) > spare { return true }
    for fourth in 0..third {
      if is_in_row(fourth, new, made)
          and are_parted(made, fourth, third, direction)
          and direction.span(extent) + direction.span(extents[fourth]) > spare {
        return true
      }
    }
  }

  false
}

fn is_in_row(at: Int, pair: Parting, made: [Parting]) -> Bool {
  are_parted(made, at, pair.earlier, pair.direction)
    and are_parted(made, at, pair.later, pair.direction)
}

// Where each block starts in one direction, when it's pushed up to those before it that it has to
// be apart from. With four or fewer, some order always takes no more room than the longest row.
fn starts(partings: [Parting], direction: Direction, extents: [Extent], room: Extent) -> List<Int> {
  for order in orders(extents.size) {
    var found = List.filled(extents.size, 0)
    for turn, at in order {
      for before in order[..turn] {
        if not are_parted(partings, before, at, direction) { continue }
        found[at] = max(found[at], found[before] + direction.span(extents[before]))
      }
    }

    if order.all(at => found[at] + direction.span(extents[at]) <= direction.span(room)) {
      return found
    }
  }

  panic("blocks that were parted can't be put in order")
}

// Every order of the numbers below `count`.
fn orders(count: Int) -> List<List<Int>> {
  if count == 0 { return [[]] }
  orders(count - 1).flat_map(order => List.filled_by(count, from_end => {
    var longer = copy order
    longer.insert(order.size - from_end, count - 1)
    longer
  }))
}
