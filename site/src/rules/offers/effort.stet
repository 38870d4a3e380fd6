// How long a search may go on. It counts work and not time, so a plan gets the same offers on any
// device. A unit is about a microsecond on a laptop.
pub type Effort { left: Int }

pub fn Effort.new(units: Int) -> Effort { Effort { left: units } }

// A search is made in haste if it's only to find out what was in the way of another.
pub fn Effort.allowed(in_haste: Bool) -> Effort {
  Effort(if in_haste { 250_000 } else { 1_000_000 })
}

// For one more try, in another way, once a search has had its allowance.
pub fn Effort.for_second_try(in_haste: Bool) -> Effort { Effort(Effort.allowed(in_haste).left / 4) }

// For a search that has to be finished. It would take years to spend.
pub fn Effort.unlimited() -> Effort { Effort(1_000_000_000_000_000) }

pub fn Effort.is_spent(self) -> Bool { @left <= 0 }

// Returns false if there was nothing left.
pub fn Effort.spend(edit self, units: Int) -> ignorable Bool {
  if @is_spent() { return false }
  @left -= units
  true
}

// Lets some work have only a share of what's left, so that a dead end can't use it all up.
pub fn Effort.lend(edit self, one_in: Int, work: fn(edit Effort)) {
  var share = Effort(@left / one_in)
  @left -= share.left
  work(edit share)
  @left += share.left
}

// That's more than the 70 ways to choose four of eight.
const most_choices = 200

// The ways to choose some of the items, or just the first of them if there are very many.
pub fn choices(items: [Int], count: Int) -> List<List<Int>> {
  if count == 0 { return [[]] }
  var found = List<List<Int>>()
  for at in 0..=items.size - count {
    if found.size >= most_choices { break }
    for rest in choices(items[at + 1..], count - 1) { found.push([items[at]].list() + rest) }
  }

  found.truncate(most_choices)
  found
}

expect choices([5, 6, 7], 2) == [[5, 6], [5, 7], [6, 7]] and choices([5], 2).is_empty()
expect choices([0, 1, 2, 3, 4, 5, 6, 7], 4).size == 70
