// How hard a search tries. It counts work and not time, so a plan gets the same offers on any
// device.
//
// A unit is about a microsecond on a laptop. Each cost that's given to `spend` is a rough estimate
// of the step beside it, in the shape of that step's loops: so much for each cushion, for each pair
// of them, or for each fitting. Their numbers follow from no rule, and were adjusted to keep the
// plans in hardest.tests to their time. But they decide where a search stops, so changing one can
// change the offers, and so can splitting one in two or moving it.

pub table Rigour | units: Int {
  // It takes no short cut, and is always finished, since its units would take years to spend.
  exhaustive     | 1_000_000_000_000_000
  // It's what Rearrange and Design are given.
  usual          | 1_000_000
  // It's enough to find out what was in the way of a search that had no offer.
  hasty          | 250_000
}

pub fn Rigour.effort(self) -> Effort { Effort(self, @units) }

// For one more try, in another way, once a search has had its effort.
pub fn Rigour.second_effort(self) -> Effort { Effort(self, @units / 4) }

pub type Effort { pub readonly rigour: Rigour, left: Int }

pub fn Effort.new(rigour: Rigour, units: Int) -> Effort { Effort { rigour, left: units } }

pub fn Effort.is_spent(self) -> Bool { @left <= 0 }

// Returns false if there was nothing left.
pub fn Effort.spend(edit self, units: Int) -> ignorable Bool {
  if @is_spent() { return false }
  @left -= units
  true
}

// Lets some work have only a share of what's left, so that a dead end can't use it all up.
pub fn Effort.lend(edit self, one_in: Int, work: fn(edit Effort)) {
  var share = Effort(@rigour, @left / one_in)
  @left -= share.left
  work(edit share)
  @left += share.left
}

// That's more than the 70 ways to choose four of eight.
const most_choices = 200

// The ways to choose some of the items, or just the first of them if there are very many.
pub fn choices(items: [Int], count: Int) -> List<List<Int>> {
  if count == 0 { return [[]] }
  var found = List<List<Int>>()
  for at in 0..=items.size - count {
    if found.size >= most_choices { break }
    for rest in choices(items[at + 1..], count - 1) { found.push([items[at]].list() + rest) }
  }

  found.truncate(most_choices)
  found
}

expect choices([5, 6, 7], 2) == [[5, 6], [5, 7], [6, 7]] and choices([5], 2).is_empty()
expect choices([0, 1, 2, 3, 4, 5, 6, 7], 4).size == 70
