// What a drag does to a plan. Each move of the pointer is applied to the plan as it was when the
// drag began, so a drag that's called off leaves nothing behind.
import ./cushion { Cushion, Lie, Time }
import ./edits
import ./geometry { Axis, Point, Rect }
import ./homes
import ./measures { Outline, nearest_offset }
import ./plan { Plan }
import ./snapping { Snapper }
import ./target { Target }
import ./van { Fixture, Kind }
import ./wording { next_name }

// Anything smaller than this is a slip of the hand, and couldn't be picked up again.
const smallest = 30

// Along each axis, -1 pulls a rectangle's start, 1 pulls its end and 0 pulls neither.
pub table Handle | x: Int | y: Int {
  top_left       | -1     | -1
  top            | 0      | -1
  top_right      | 1      | -1
  right          | 1      | 0
  bottom_right   | 1      | 1
  bottom         | 0      | 1
  bottom_left    | -1     | 1
  left           | -1     | 0
}

pub type Sketch = cushion | fixture(Kind) | platform
pub type Grip = move(Target) | resize(Target, Handle) | draw(Sketch)

pub data Drag { time: Time, grip: Grip, from: Point }

// Where the pointer is now, how far edges jump to line up, and any locker that it's over.
pub data Aim { point: Point, reach: Int = 0, locker: Int? = none }

pub fn Drag.apply(self, edit plan: Plan, aim: Aim) {
  // No cushion changes but the one that's held, and only a resize changes its size or its other
  // view.
  claim every was in old plan.cushions {
    match @grip {
      :move(:cushion(held)) if held == was.letter => plan.has_only_moved(was, @time)
      :resize(:cushion(held), _) if held == was.letter => plan.cushions.any(it => it.letter == held)
      else => plan.cushions.has(was)
    }
  }

  claim plan.limits == old plan.limits and plan.lockers == old plan.lockers

  match @grip {
    :move(:cushion(letter)) => if plan.cushion(letter) is some(it) {
      plan.put(@carried(plan, it, aim))
    }
    :move(:sleeper(at)) => slide_sleeper(edit plan, at, @shift(aim))
    :move(target) => {
      rect = target.rect(plan, @time) else return
      set_rect(edit plan, target, @time, @shifted(plan, rect, aim))
    }
    :resize(target, handle) => {
      rect = target.rect(plan, @time) else return
      set_rect(edit plan, target, @time, @pulled(plan, rect, handle, aim))
    }
    :draw(sketch) => if @swept(plan, aim) is some(rect) { sketch.add(edit plan, @time, rect) }
  }
}

// Moves something by exactly this much, as the arrow keys do. A stowed cushion stays stowed.
pub fn nudge(edit plan: Plan, target: Target, time: Time, x: Int, y: Int) {
  claim every was in old plan.cushions {
    if target == :cushion(was.letter) {
      plan.has_only_moved(was, time)
    } else {
      plan.cushions.has(was)
    }
  }

  match target {
    :cushion(letter) => if plan.cushion(letter) is some(it) {
      plan.put(edits.nudged(plan, it, time, x, y))
    }
    :sleeper(at) => if time is :night { slide_sleeper(edit plan, at, Point { x, y }) }
    else => if target.rect(plan, time) is some(rect) {
      set_rect(edit plan, target, time, rect.moved(x, y).pushed_into(plan.van.floor()))
    }
  }
}

// Everything in the view guides a drag, except the thing that's being dragged.
fn Drag.snapper(self, plan: Plan, aim: Aim) -> Snapper {
  held: Target? = match @grip {
    :move(target) | :resize(target, _) => target
    :draw(_) => none
  }

  var guides: List<Rect> = [plan.van.floor()]
  if held != Target.platform { guides.push(plan.van.bed()) }
  for at, fixture in plan.van.fixtures {
    if held != Target.fixture(at) and (@time is :day or fixture.kind is not :backrest) {
      guides.push(fixture.rect())
    }
  }

  if held is some(:cushion(_)) or @grip == :draw(:cushion) {
    guides += plan.in_use(@time)
      .filter(it => held != Target.cushion(it.cushion.letter))
      .map(it => it.rect())
  }

  Snapper { guides, reach: aim.reach }
}

// How far the pointer has come.
fn Drag.shift(self, aim: Aim) -> Point {
  Point { x: aim.point.x - @from.x, y: aim.point.y - @from.y }
}

fn Drag.shifted(self, plan: Plan, rect: Rect, aim: Aim) -> Rect {
  moved = rect.moved(@shift(aim).x, @shift(aim).y)
  @snapper(plan, aim).whole(moved).pushed_into(plan.van.floor())
}

fn Drag.carried(self, plan: Plan, cushion: Cushion, aim: Aim) -> Cushion {
  // Moving a cushion never changes its size, or its place in the other view.
  claim result.size == cushion.size and result.place(@time.other()) == cushion.place(@time.other())

  if aim.locker is some(locker) { return cushion.placed(@time, :stowed(locker)) }
  (size, spot) = (cushion.size, cushion.spot(@time))

  // A cushion that comes out of a locker is held by its middle.
  rect = spot?.footprint(size)
    else Rect.at(@from.x - size.length / 2, @from.y - size.width / 2, size.length, size.width)
  cushion.placed(@time, edits.place_at(plan, @shifted(plan, rect, aim), spot?.lie else Lie {}))
}

fn Drag.pulled(self, plan: Plan, rect: Rect, handle: Handle, aim: Aim) -> Rect {
  (snapper, floor) = (@snapper(plan, aim), plan.van.floor())
  var next = rect
  for axis in Axis.all {
    (start, end) = (rect.start(axis), rect.end(axis))
    shift = @shift(aim).along(axis)
    pull = if axis is :x { handle.x } else { handle.y }
    if pull < 0 {
      next =
        next.spanning(axis, max(0, min(snapper.edge(axis, start + shift), end - smallest)), end)
    } else if pull > 0 {
      edge = min(snapper.edge(axis, end + shift), floor.end(axis))
      next = next.spanning(axis, start, max(edge, start + smallest))
    }
  }

  next
}

// The part of the floor between where the drag began and where it is now.
fn Drag.swept(self, plan: Plan, aim: Aim) -> Rect? {
  snapper = @snapper(plan, aim)
  var rect = plan.van.floor()
  for axis in Axis.all {
    (a, b) = (snapper.edge(axis, @from.along(axis)), snapper.edge(axis, aim.point.along(axis)))
    rect = rect.meet(rect.spanning(axis, min(a, b), max(a, b)))
  }

  if min(rect.length(), rect.width()) < smallest { none } else { rect }
}

fn set_rect(edit plan: Plan, target: Target, time: Time, rect: Rect) {
  match target {
    :cushion(letter) => if plan.cushion(letter) is some(it) {
      plan.put(edits.reshaped(plan, it, time, rect))
    }
    :fixture(at) => plan.van.fixtures[at].outline = Outline.nearest(rect)
    :platform => plan.van.platform.outline = Outline.nearest(rect)
    :locker(_) | :sleeper(_) => {}
  }
}

fn Sketch.add(self, edit plan: Plan, time: Time, rect: Rect) {
  match self {
    :cushion => if homes.drawn(plan, time, rect) is some(cushion) { plan.put(cushion) }
    :platform => plan.van.platform.outline = Outline.nearest(rect)
    :fixture(kind) => {
      alike = plan.van.fixtures.filter(it => it.kind == kind)
      height = alike.last()?.height else kind.usual_height
      plan.van.fixtures.push(Fixture {
        kind,
        name: next_name(kind.label, alike.map(it => it.title())),
        outline: Outline.nearest(rect),
        height,
      })
    }
  }
}

// Adds something of a usual size in the middle of the floor.
pub fn Sketch.add_anywhere(self, edit plan: Plan) {
  floor = plan.van.floor()
  width = if self == :fixture(:backrest) { 100 } else { 600 }
  rect = Rect.at(floor.middle(:x) - 500, floor.middle(:y) - 300, 1000, width).meet(floor)
  @add(edit plan, :day, rect)
}

fn slide_sleeper(edit plan: Plan, at: Int, shift: Point) {
  var sleeper = copy (plan.sleepers.get(at) else return)
  (bed, along, grid) = (plan.van.bed(), plan.head_end.axis, Snapper { guides: [], reach: 0 })
  sideways = shift.along(along.other())
  lengthways = shift.along(along) * if plan.head_end.is_at_start { 1 } else { -1 }
  sleeper.across = nearest_offset(
    min(grid.edge(along.other(), sleeper.across + sideways), bed.span(along.other()))
  )
  sleeper.headroom = nearest_offset(
    min(grid.edge(along, sleeper.headroom + lengthways), bed.span(along) - sleeper.height)
  )
  plan.sleepers[at] = sleeper
}
