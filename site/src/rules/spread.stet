// The least and the greatest of some measures.

pub data Spread { least: Int, most: Int }

// Whether a spread runs from the least to the greatest of some measures, or is none as they are.
pub spec fn is_spread_of(spread: Spread?, is_measure: fn(Int) -> Bool) -> Bool {
  found = spread else return every mm: Int { not is_measure(mm) }
  is_measure(found.least) and is_measure(found.most) and every mm: Int {
    if is_measure(mm) { found.least <= mm <= found.most }
  }
}

pub fn spread_of(measures: [Int]) -> Spread? {
  claim is_spread_of(result, mm => measures.has(mm))

  Spread { least: try measures.min(), most: try measures.max() }
}

pub fn Spread.is_within(self, least: Int, most: Int) -> Bool { least <= @least and @most <= most }
