import ../../testing/builders { endless, locker }
import ../measures { Length }

fn item(length: Length, width: Length, locker: Int? = none) -> Item {
  Item { size: Dimensions { length, width, thickness: 100 }, locker }
}

fn stowed(items: [Item], lockers: [Locker], rigour: Rigour = :exhaustive) -> List<Int>? {
  var stower = Stower(lockers, :night), effort = endless(rigour)
  stower.stow(items, edit effort)
}

test "with no locker, there's room for nothing" {
  expect stowed([], []) == some([]) and stowed([item(100, 100)], []) is none
}

test "a small cushion leaves the large locker to one that needs it" {
  lockers = [locker(1000, 500, 100), locker(500, 500, 100)]
  expect stowed(
    [item(400, 400), item(500, 1000)],
    lockers,
    rigour: each(Rigour.exhaustive, Rigour.usual),
  ) == some([1, 0])
  expect stowed([item(400, 400, locker: 0), item(500, 1000)], lockers) is none
}

test "a locker that isn't free is passed over, and the others keep their positions" {
  by_day = Locker { ..locker(1000, 500, 100), free: :day_only }
  expect stowed([item(400, 400)], [by_day, locker(500, 500, 100)]) == some([1])
  expect stowed([item(500, 1000)], [by_day, locker(500, 500, 100)]) is none
}

type Long = Int where 250 <= it <= 600
type Tall = Int where 100 <= it <= 300

test "a way is found just when trying each cushion in each of two lockers finds one" (
  foam: [(Long, Long); 6],
  first: (Long, Long, Tall),
  second: (Long, Long, Tall),
) {
  items = foam.map(it => item(it.0, it.1))
  lockers = [first, second].map(it => locker(it.0 + 200, it.1 + 200, it.2))
  var is_possible = false
  for bits in 0..64 {
    if fits(items, lockers, List.filled_by(6, at => (bits >> at) & 1)) { is_possible = true }
  }

  found = stowed(items, lockers)
  expect (found is not none) == is_possible
  if found is some(chosen) { expect fits(items, lockers, chosen) }
  if stowed(items, lockers, rigour: :usual) is some(chosen) { expect fits(items, lockers, chosen) }
}

fn fits(items: [Item], lockers: [Locker], chosen: [Int]) -> Bool {
  [0, 1].all(at => {
    load = positions.matching(chosen, it => it == at).map(index => items[index].size)
    packing.pack(load, lockers[at].room()) is :fits(_)
  })
}
