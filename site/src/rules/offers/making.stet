// Turns a filled bed into a set of cushions, each with its place by day and by night.
import ../cushion { Cushion, Lie, Time }
import ../geometry { Rect }
import ./dividing { Dividers, Share, Slab }
import ./dressing { Dressing, Row }
import ./effort { Effort }
import ./ground { Ground }
import ./new_cushions { Foam, lying, place_on, standing }
import ./strips { Placement }

// What one of the supplies is, by its position in a dressing.
pub type Source = seat(Int) | row(Int)

// A seat that isn't among the `sources` stays where it is.
pub data Pattern { dressing: Dressing, sources: List<Source>, ground: Ground, foam: Foam }

// A cushion as it would be if it needn't be divided. `stowed` says when that has to be tried.
data Draft { cushion: Cushion, stowed: (Time, Slab)? = none }

// A back that isn't slept on is as tall as the rest of its row, unless `saves_room`.
pub fn Pattern.cushions(
  self,
  placements: [Placement],
  saves_room: Bool,
  edit dividers: Dividers,
  edit effort: Effort,
) -> List<Cushion>? {
  var drafts = List<Draft>()
  for at, seat in @dressing.seats {
    drafts.push(try @seat_draft(seat, @sources.find(:seat(at)), placements))
  }

  for at, row in @dressing.rows {
    supply = @sources.find(:row(at))
    drafts += try @back_drafts(row, placements.filter(it => it.supply == supply), saves_room)
  }

  for placement in placements.filter(it => it.supply is none) {
    drafts.push(try @infill_draft(placement.rect))
  }

  var shares = List<List<List<Share>>>()
  for time in Time.all {
    slabs = drafts.filter_map(it => it.stowed).filter(it => it.0 == time).map(it => it.1)
    shares.push((try dividers.at(time).divide(slabs, edit effort)).reversed())
  }

  var cushions = List<Cushion>()
  for draft in drafts {
    if draft.stowed is some((time, _)) {
      own = shares[Int(time)].pop() else panic("a slab has no pieces")
      for share in own { cushions.push(try piece_of(draft.cushion, time, share)) }
    } else {
      cushions.push(draft.cushion)
    }
  }

  cushions
}

// The thickness that a cushion needs on an area, or none if it couldn't be level there.
fn Pattern.foam_on(self, area: Rect) -> Int? {
  base = @ground.heights_under(area)
  if base.most - base.least > @foam.step { none } else { @foam.over(base.most) }
}

fn Pattern.seat_draft(self, seat: Cushion, supply: Int?, placements: [Placement]) -> Draft? {
  if supply is none { return Draft { cushion: seat } }
  size = seat.size
  placement = placements.first_where(it => it.supply == supply) else {
    slab = Slab {
      area: Rect.at(0, 0, size.length, size.width),
      thickness: size.thickness,
      axes: [],
    }

    return Draft { cushion: seat, stowed: (:night, slab) }
  }

  if ((try @foam_on(placement.rect)) - size.thickness).abs() > @foam.step { return none }
  Draft { cushion: seat.placed(:night, (try lying("", placement.rect, size.thickness)).night) }
}

fn Pattern.back_drafts(self, row: Row, placements: [Placement], saves_room: Bool) -> List<Draft>? {
  var drafts = List<Draft>(), from = 0, height = row.lowest
  for it in placements {
    (length, across) = (it.rect.span(it.along), it.rect.span(it.along.other()))
    back = try row.back(from, length, across, try @foam_on(it.rect))
    drafts.push(Draft {
      cushion: back.placed(:night, try place_on(it.rect, Lie { is_turned: it.along is :y })),
    })

    from += length
    if not saves_room { height = across }
  }

  if from == row.length { return drafts }
  rest = try row.back(from, row.length - from, height, @foam.thickness)
  slab = Slab {
    area: Rect.at(0, 0, rest.size.length, height),
    thickness: @foam.thickness,
    axes: [:x],
  }

  is_in_the_way = (try rest.spot(:day)).footprint(rest.size).overlaps(@ground.bed)
  drafts + [Draft { cushion: rest, stowed: if is_in_the_way { (:night, slab) } else { none } }]
}

fn Pattern.infill_draft(self, area: Rect) -> Draft? {
  cushion = try lying("Infill", area, try @foam_on(area))
  slab = Slab {
    area: area.moved(-area.left, -area.top),
    thickness: cushion.size.thickness,
    axes: [:x, :y],
    hips: @ground.hips.filter(it => it.overlaps(area)).map(it => it.moved(-area.left, -area.top)),
  }

  Draft { cushion, stowed: (:day, slab) }
}

// One piece of a cushion that's stowed at this time. It takes its part of the whole's other place.
fn piece_of(whole: Cushion, time: Time, share: Share) -> Cushion? {
  spot = try whole.spot(time.other())
  (area, rect) = (spot.footprint(whole.size), share.rect)
  piece = if time is :day {
    try lying(whole.name, rect.moved(area.left, area.top), whole.size.thickness)
  } else if spot.lie.pose is :flat {
    whole
  } else {
    along = spot.lie.face_axis()
    stretch = area.spanning(along, area.start(along) + rect.left, area.start(along) + rect.right)
    try standing(whole.name, stretch, along, whole.size.width)
  }

  piece.placed(time, :stowed(share.locker))
}
