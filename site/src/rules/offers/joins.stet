// Divides a length into parts that each have a least and a greatest size, with no join under
// anyone's hips. It finds a way whenever there is one.

pub data Span { from: Int, to: Int }

// `wish` is the size to aim for. Those that have none share what's left. `avoid` has any hips that
// this part mustn't come under at all.
pub data Slot { least: Int, most: Int, wish: Int? = none, avoid: List<Span> = [] }

// A join may be at either end of some hips, but not between them.
pub data Line { start: Int, end: Int, hips: List<Span> }

// Where a first part can start.
pub fn Line.origin(self) -> List<Span> { [Span { from: @start, to: @start }] }

pub fn Line.is_complete(self, ends: [Span]) -> Bool { ends.any(it => it.to == @end) }

// Everywhere that a part can end, given everywhere that it can start.
pub fn Line.ends_of(self, slot: Slot, starts: [Span]) -> List<Span> {
  var ends = List<Span>()
  for lane in @lanes_for(slot) {
    for it in starts {
      (from, to) = (max(it.from, lane.from), min(it.to, lane.to))
      end = Span { from: from + slot.least, to: min(to + slot.most, lane.to) }
      if from <= to and end.from <= end.to { ends.push(end) }
    }
  }

  without(merged(ends), @hips)
}

fn Line.lanes_for(self, slot: Slot) -> List<Span> {
  without([Span { from: @start, to: @end }], slot.avoid)
}

fn merged(spans: [Span]) -> List<Span> {
  var all = List<Span>()
  for it in spans.sorted_by(it => it.from) {
    if edit all.last() is some(last) and it.from <= last.to {
      last.to = max(last.to, it.to)
    } else {
      all.push(it)
    }
  }

  all
}

fn without(spans: [Span], hips: [Span]) -> List<Span> {
  var left = spans.list()
  for hip in hips {
    var next = List<Span>()
    for it in left {
      if it.from <= hip.from { next.push(Span { ..it, to: min(it.to, hip.from) }) }
      if it.to >= hip.to { next.push(Span { ..it, from: max(it.from, hip.to) }) }
    }

    left = next
  }

  left
}

// Returns where each part is, as near to its wish as it can be.
pub fn Line.divide(self, slots: [Slot]) -> List<Span>? {
  var starts: List<List<Span>> = [@origin()]
  for at, slot in slots { starts.push(@ends_of(slot, starts[at])) }
  if not @is_complete(starts[slots.size]) { return none }

  var parts = List<Span>(), to = @end
  for at, slot in reverse slots {
    aim = to - size_to_aim_for(slots[..at + 1], to - @start)
    lane =
      @lanes_for(slot).first_where(it => it.from < to <= it.to) else panic("a part ends in no lane")
    from = starts[at]
        .map(it => Span {
          from: max(it.from, max(lane.from, to - slot.most)),
          to: min(it.to, to - slot.least),
        })
        .filter(it => it.from <= it.to)
        .map(it => aim.clamp(it.from, it.to))
        .min_by(it => (it - aim).abs())
      else panic("a part that can end here can't start")
    parts.push(Span { from, to })
    to = from
  }

  parts.reversed()
}

// For the last of some slots, which have this much room in all.
fn size_to_aim_for(slots: [Slot], room: Int) -> Int {
  if slots[slots.size - 1].wish is some(wish) { return wish }
  (room - slots.sum(it => it.wish else 0)) / slots.count(it => it.wish is none)
}
