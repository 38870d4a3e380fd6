// Lists of positions, for the many things that are known by where they are in a list.

pub fn below(count: Int) -> List<Int> { List.filled_by(count, at => at) }

pub fn matching<T>(items: [T], is_wanted: fn(T) -> Bool) -> List<Int> {
  below(items.size).filter(at => is_wanted(items[at]))
}

// Items that rank alike stay in their own order.
pub fn sorted_by<T, K: Ordered>(items: [T], rank: fn(T) -> K) -> List<Int> {
  below(items.size).sorted_by(at => rank(items[at]))
}

expect below(3) == [0, 1, 2] and matching([7, 4, 9], it => it > 5) == [0, 2]
expect sorted_by([7, 4, 7, 5], it => -it) == [0, 2, 3, 1]
