// What every part of Design needs to make a cushion: its least size, its foam and its place.
import ../cushion { Cushion, Dimensions, Lie, Place, Spot }
import ../geometry { Axis, Rect }
import ../measures { Length, Offset }
import ../plan { Plan }

// Nobody could cover a cushion that's any shorter or narrower than this.
pub const least_side = 100

pub fn is_sliver(area: Rect) -> Bool { min(area.length(), area.width()) < least_side }

// `top` is the height of the mattress, from the floor.
pub data Foam { thickness: Length, top: Int, least: Int, step: Int }

pub fn Foam.new(plan: Plan, thickness: Length) -> Foam {
  van = plan.van
  benches = van.fixtures.filter(it => it.kind is :seat and it.rect().overlaps(van.bed()))
  base = benches.map(it => it.height).max() else van.platform.height
  Foam { thickness, top: base + thickness, least: plan.limits.least_foam, step: plan.limits.step }
}

// The thickness that levels the bed over a base. One that's barely too thin is made the least.
pub fn Foam.over(self, base: Int) -> Int {
  level = @top - base
  if level != @thickness and level < @least <= level + @step { @least } else { level }
}

pub fn standing(name: Str, footprint: Rect, along: Axis, height: Int) -> Cushion? {
  size = Dimensions {
    length: try Length.of(footprint.span(along)),
    width: try Length.of(height),
    thickness: try Length.of(footprint.span(along.other())),
  }

  place = try place_on(footprint, Lie { pose: :on_edge, is_turned: along is :y })
  Cushion { letter: 0, name, size, day: place, night: place }
}

// A cushion that lies on an area in both views, with its longer side as its length.
pub fn lying(name: Str, area: Rect, thickness: Int) -> Cushion? {
  along = area.long_axis()
  size = Dimensions {
    length: try Length.of(area.span(along)),
    width: try Length.of(area.span(along.other())),
    thickness: try Length.of(thickness),
  }

  place = try place_on(area, Lie { is_turned: along is :y })
  Cushion { letter: 0, name, size, day: place, night: place }
}

pub fn place_on(footprint: Rect, lie: Lie) -> Place? {
  :in_use(Spot { x: try Offset.of(footprint.left), y: try Offset.of(footprint.top), lie })
}

// The plan with just these cushions, lettered in order. It's none if there are too many.
pub fn furnished(plan: Plan, cushions: [Cushion]) -> Plan? {
  var next = plan.without_cushions()
  for it in cushions { next.put(Cushion { ..it, letter: try next.free_letter() }) }

  next
}
