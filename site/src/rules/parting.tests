import ./positions

type Span = Int where 1 <= it <= 9

fn extents_of(spans: [(Span, Span, Span)]) -> List<Extent> {
  spans.map(((x, y, z)) => Extent { x, y, z })
}

const pairs = [(0, 1), (0, 2), (1, 2), (0, 3), (1, 3), (2, 3)]

// `starts` panics if this is ever false, and no claim rules that out.
test "whichever pairs of four blocks are parted, they take just the room of their longest row" (
  spans: [(Span, Span, Span); 4],
) {
  extents = extents_of(spans)
  for code in 0..64 {
    partings = positions.below(6)
      .filter(at => ((code >> at) & 1) == 1)
      .map(at => Parting { earlier: pairs[at].0, later: pairs[at].1, direction: :along })

    var longest = 0
    for members in 1..16 {
      row = [0, 1, 2, 3].filter(at => ((members >> at) & 1) == 1)
      if row.all(a => row.all(b => a == b or are_parted(partings, a, b, :along))) {
        longest = max(longest, row.sum(at => extents[at].x))
      }
    }

    xs = starts(partings, :along, extents, Extent { x: longest, y: 0, z: 0 })
    expect [0, 1, 2, 3].map(at => xs[at] + extents[at].x).max() == longest
  }
}

test "each block of a packing is inside, clear of the rest, and on the floor or on another" (
  spans: [(Span, Span, Span); 4],
  spare: (Span, Span, Span),
) {
  room = Extent { x: 8 + spare.0, y: 8 + spare.1, z: 8 + spare.2 }
  solids = find(extents_of(spans).map(extent => [extent].list()), room) else return
  for at, solid in solids {
    expect solid.is_inside(room) and not solids[..at].any(it => it.overlaps(solid))
    expect solid.z == 0
      or solids.any(it => it.top() == solid.z and it.rect().overlaps(solid.rect()))
  }
}
