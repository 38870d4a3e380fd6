// Divides a length into parts that each have a least and a greatest size, with no join under
// anyone's hips. It finds a way whenever there is one.

pub data Span { from: Int, to: Int }

// The sizes that one part may have. `wish` is the one to aim for, and parts that have none share
// what's left. `avoid` has any hips that this part mustn't come under at all.
pub data Sizing { least: Int, most: Int, wish: Int? = none, avoid: List<Span> = [] }

// A join may be at either end of some hips, but not between them.
pub data Line { start: Int, end: Int, hips: List<Span> }

// Where a first part can start.
pub fn Line.origin(self) -> List<Span> { [Span { from: @start, to: @start }] }

pub fn Line.is_complete(self, ends: [Span]) -> Bool { ends.any(it => it.to == @end) }

// Everywhere that a part can end, given everywhere that it can start.
pub fn Line.ends_of(self, sizing: Sizing, starts: [Span]) -> List<Span> {
  var ends = List<Span>()
  for lane in @lanes_for(sizing) {
    for it in starts {
      (from, to) = (max(it.from, lane.from), min(it.to, lane.to))
      end = Span { from: from + sizing.least, to: min(to + sizing.most, lane.to) }
      if from <= to and end.from <= end.to { ends.push(end) }
    }
  }

  without(merged(ends), @hips)
}

fn Line.lanes_for(self, sizing: Sizing) -> List<Span> {
  without([Span { from: @start, to: @end }], sizing.avoid)
}

fn merged(spans: [Span]) -> List<Span> {
  var all = List<Span>()
  for it in spans.sorted_by(it => it.from) {
    if edit all.last() is some(last) and it.from <= last.to {
      last.to = max(last.to, it.to)
    } else {
      all.push(it)
    }
  }

  all
}

fn without(spans: [Span], hips: [Span]) -> List<Span> {
  var left = spans.list()
  for hip in hips {
    var next = List<Span>()
    for it in left {
      if it.from <= hip.from { next.push(Span { ..it, to: min(it.to, hip.from) }) }
      if it.to >= hip.to { next.push(Span { ..it, from: max(it.from, hip.to) }) }
    }

    left = next
  }

  left
}

// Returns where each part is, as near to its wish as it can be.
pub fn Line.divide(self, sizings: [Sizing]) -> List<Span>? {
  var starts: List<List<Span>> = [@origin()]
  for at, sizing in sizings { starts.push(@ends_of(sizing, starts[at])) }
  if not @is_complete(starts[sizings.size]) { return none }

  var parts = List<Span>(), to = @end
  for at, sizing in reverse sizings {
    aim = to - size_to_aim_for(sizings[..at + 1], to - @start)
    lane = @lanes_for(sizing).first_where(it => it.from < to <= it.to)
      else panic("a part ends in no lane")
    from = starts[at]
        .map(it => Span {
          from: max(it.from, max(lane.from, to - sizing.most)),
          to: min(it.to, to - sizing.least),
        })
        .filter(it => it.from <= it.to)
        .map(it => aim.clamp(it.from, it.to))
        .min_by(it => (it - aim).abs())
      else panic("a part that can end here can't start")
    parts.push(Span { from, to })
    to = from
  }

  parts.reversed()
}

// For the last of some sizings, which have this much room in all.
fn size_to_aim_for(sizings: [Sizing], room: Int) -> Int {
  if sizings[sizings.size - 1].wish is some(wish) { return wish }
  (room - sizings.sum(it => it.wish else 0)) / sizings.count(it => it.wish is none)
}
