// Shares cushions out among the lockers that are free at one time.
import ../cushion { Dimensions, Time }
import ../measures { Extent }
import ../packing
import ../parting
import ../positions
import ../van { Locker, free_lockers }
import ./effort { Effort, Rigour }

// A packing that's found in these few tries is the one that the page's own check finds.
const few_tries = 200

// `locker` is where it has to go, if there's no choice.
pub data Item { size: Dimensions, locker: Int? = none }

// With an exhaustive effort, it finds a way whenever the page's check would pass one. With any
// other it gives up early on a locker that has more than four cushions, so each has its own
// verdicts.
pub type Stower {
  rooms: List<Extent>,
  free: List<Int>,
  verdicts: Map<(Rigour, Int, List<Dimensions>), Bool> = Map(),
}

pub fn Stower.new(lockers: [Locker], time: Time) -> Stower {
  Stower { rooms: lockers.map(it => it.room()), free: free_lockers(lockers, time) }
}

// Returns a locker for each item. They have to be in the plan's order, which can decide a packing.
pub fn Stower.stow(edit self, items: [Item], edit effort: Effort) -> List<Int>? {
  if not effort.spend(2 + items.size * @free.size) { return none }
  homes = items.map(it => @homes_of(it))

  // Those with the least choice go first, so that a dead end shows early.
  order = positions.sorted_by(homes, it => it.size)
  var chosen = List<Int?>.filled(items.size, none)
  if not @stow_rest(items, homes, order, edit chosen, edit effort) { return none }
  chosen.filter_map(it => it)
}

// Whether a cushion would go in any locker, if it were alone there.
pub fn Stower.could_take(self, size: Dimensions) -> Bool {
  @free.any(at => goes_in(size, @rooms[at]))
}

// The lockers that an item could go in, if it were alone there.
fn Stower.homes_of(self, item: Item) -> List<Int> {
  if item.locker is some(locker) { return [locker] }
  @free.filter(at => goes_in(item.size, @rooms[at]))
}

fn goes_in(size: Dimensions, room: Extent) -> Bool {
  (sides, walls) =
    (in_order(size.length, size.width, size.thickness), in_order(room.x, room.y, room.z))
  sides.0 <= walls.0 and sides.1 <= walls.1 and sides.2 <= walls.2
}

fn in_order(a: Int, b: Int, c: Int) -> (Int, Int, Int) {
  (least, most) = (min(a, min(b, c)), max(a, max(b, c)))
  (least, a + b + c - least - most, most)
}

fn Stower.stow_rest(
  edit self,
  items: [Item],
  homes: [List<Int>],
  order: [Int],
  edit chosen: List<Int?>,
  edit effort: Effort,
) -> Bool {
  next = order.first() else return chosen
    .filter_map(it => it)
    .all(locker => { @holds(locker, load_of(locker, items, chosen), edit effort) })

  effort.spend(homes[next].size * (2 + items.size) / 4)
  for locker in homes[next].sorted_by(it => chosen.count(other => other == it)) {
    if not effort.spend(4 + items.size) { break }
    chosen[next] = locker
    load = load_of(locker, items, chosen)

    // With more than four, the check can miss a packing and yet find one for a larger load.
    is_too_soon_to_say = effort.rigour is :exhaustive and load.size > parting.most_blocks
    if (is_too_soon_to_say or @holds(locker, load, edit effort))
        and @stow_rest(items, homes, order[1..], edit chosen, edit effort) {
      return true
    }
  }

  chosen[next] = none
  false
}

fn load_of(locker: Int, items: [Item], chosen: [Int?]) -> List<Dimensions> {
  var load = List<Dimensions>()
  for at, item in items {
    if chosen[at] == locker { load.push(item.size) }
  }

  load
}

fn Stower.holds(edit self, locker: Int, load: [Dimensions], edit effort: Effort) -> Bool {
  key = (effort.rigour, locker, load.list())
  if @verdicts.get(key) is some(verdict) { return verdict }

  // With four or fewer, the verdict is the same however few the tries.
  is_hard = effort.rigour is :exhaustive and load.size > parting.most_blocks
  outcome =
    packing.pack(load, @rooms[locker], tries: if is_hard { packing.most_tries } else { few_tries })
  effort.spend(load.size * if outcome is :no_way_found { 30 * load.size } else { 10 })
  @verdicts[key] = outcome is :fits(_)
  outcome is :fits(_)
}
