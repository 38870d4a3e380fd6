// Acts the evening's steps out on generated plans, to see that nothing is ever in the way. The van
// is a grid of square cells, so what's where can be worked out cell by cell, without the rules.
import ./cushion { Cushion, Dimensions, Letter, Lie, Place, Pose, Spot, Time }
import ./evening
import ./instructions
import ./measures { Outline }
import ./plan { Plan }
import ./van { Fixture, Kind, Locker, Platform, Van }

const cell = 100

// Few places, so that cushions are often in each other's way.
type Start = Int where 0 <= it <= 4
type Span = Int where 1 <= it <= 3
type Cell = (Int, Int)

data GridRect { x: Start, y: Start, length: Span, width: Span }

table Height | mm: Int {
  usual      | 380
  low        | 360
  high       | 400
}

type Where = at(Start, Start, Lie) | flat_at(Start, Start) | in_locker(is_second: Bool)

// At night it may also stay where it is, or be shifted without being turned.
type Change = to(Where) | stays | shifted_to(Start, Start)

data Foam { length: Span, width: Span, is_thick: Bool, day: Where, night: Change }

data Layout {
  bed: (Start, Start),
  boards: Height,
  benches: List<(GridRect, Height)>,
  cupboard: GridRect?,
  cushions: List<Foam>,
}

fn GridRect.outline(self) -> Outline {
  Outline { x: @x * cell, y: @y * cell, length: @length * cell, width: @width * cell }
}

fn Where.place(self) -> Place {
  match self {
    :at(x, y, lie) => :in_use(Spot { x: x * cell, y: y * cell, lie })
    :flat_at(x, y) => :in_use(Spot { x: x * cell, y: y * cell })
    :in_locker(is_second) => :stowed(if is_second { 1 } else { 0 })
  }
}

fn Foam.cushion(self, letter: Letter) -> Cushion {
  day = @day.place()
  night = match (@night, day) {
    (:to(place), _) => place.place()
    (:shifted_to(x, y), :in_use(spot)) => :in_use(Spot { ..spot, x: x * cell, y: y * cell })
    else => day
  }

  thickness = if @is_thick { 2 * cell } else { cell }
  size = Dimensions { length: @length * cell, width: @width * cell, thickness }
  Cushion { letter, name: "", size, day, night }
}

// A cushion that would be inside another in either view is left out, since no steps could help it.
fn Layout.plan(self) -> Plan {
  outline = Outline { x: @bed.0 * cell, y: @bed.1 * cell, length: 5 * cell, width: 4 * cell }
  var fixtures = @benches.map(((area, height)) => Fixture {
    kind: :seat,
    name: "",
    outline: area.outline(),
    height: height.mm,
  })

  if @cupboard is some(area) {
    fixtures.push(Fixture { kind: :cupboard, name: "", outline: area.outline(), height: 850 })
  }

  platform = Platform { outline, height: @boards.mm }
  var plan = Plan(Van { length: 9 * cell, width: 8 * cell, platform, fixtures })
  for name in ["First", "Second"] {
    plan.add_locker(Locker { name, length: 2000, width: 2000, height: 2000 })
  }

  for letter, foam in @cushions.first_items(26) {
    cushion = foam.cushion(letter)
    if not plan.cushions.any(other => Time.all.any(time => clash(cushion, other, time))) {
      plan.put(cushion)
    }
  }

  plan
}

// A cushion that's out in the van.
data Thing { letter: Letter, is_flat: Bool, cells: List<Cell>, height: Int }

fn cells_of(outline: Outline) -> List<Cell> {
  var cells = List<Cell>()
  for x in outline.x..outline.x + outline.length by cell {
    for y in outline.y..outline.y + outline.width by cell { cells.push((x, y)) }
  }

  cells
}

fn thing_of(cushion: Cushion, time: Time) -> Thing? {
  spot = try cushion.spot(time)
  extent = spot.lie.extent(cushion.size)
  Thing {
    letter: cushion.letter,
    is_flat: spot.lie.pose == Pose.flat,
    cells: cells_of(Outline { x: spot.x, y: spot.y, length: extent.x, width: extent.y }),
    height: extent.z,
  }
}

fn share(some_cells: [Cell], others: [Cell]) -> Bool { some_cells.any(it => others.has(it)) }

fn clash(first: Cushion, second: Cushion, time: Time) -> Bool {
  (some(a), some(b)) = (thing_of(first, time), thing_of(second, time)) else return false
  a.is_flat == b.is_flat and share(a.cells, b.cells)
}

// The van as it stands, partway through the evening.
type Stage { van: Van, things: List<Thing>, has_boards: Bool = false }

fn Stage.heights_of(self, kind: Kind, cells: [Cell]) -> List<Int> {
  @van.fixtures
    .filter(it => it.kind == kind and share(cells, cells_of(it.outline)))
    .map(it => Int(it.height))
}

fn Stage.is_over_boards(self, cells: [Cell]) -> Bool {
  bed = cells_of(@van.platform.outline)
  cells.any(it => bed.has(it) and @heights_of(:seat, [it]).is_empty())
}

// Whether a bench or the boards are there to hold a cushion up off the floor.
fn Stage.has_base(self, at: Cell) -> Bool {
  not @heights_of(:seat, [at]).is_empty() or (@has_boards and @is_over_boards([at]))
}

// How far a cushion's underside is from the floor.
fn Stage.underside(self, thing: Thing) -> Int {
  var tops = @heights_of(:seat, thing.cells)
  if @has_boards and @is_over_boards(thing.cells) { tops.push(@van.platform.height) }
  for other in @things {
    if not thing.is_flat and other.is_flat and share(thing.cells, other.cells) {
      tops.push(@underside(other) + other.height)
    }
  }

  tops.max() else 0
}

fn Stage.set_up_platform(edit self) {
  expect not @has_boards
  for it in @things {
    expect not @is_over_boards(it.cells) or @underside(it) >= @van.platform.height
  }

  @has_boards = true
}

fn Stage.lift(edit self, letter: Letter) {
  thing = @things.remove(@things.find_where(it => it.letter == letter) else return)
  expect not (thing.is_flat and @things.any(it => share(it.cells, thing.cells)))
}

// Nothing may be where it goes, except flat cushions for it to stand on.
fn Stage.put_down(edit self, thing: Thing) {
  expect @has_boards or not @is_over_boards(thing.cells)
  for it in @things {
    expect not share(it.cells, thing.cells) or (it.is_flat and not thing.is_flat)
  }

  @things.push(thing)
}

// Pushes a cushion along in a straight line, a little at a time.
fn Stage.slide(self, cushion: Cushion) {
  (some(from), some(to)) =
    (thing_of(cushion, :day), thing_of(cushion, :night)) else panic("a stowed cushion can't slide")
  expect @things.has(from) and from.cells.size == to.cells.size and from.height == to.height

  (start, end, bottom) = (from.cells[0], to.cells[0], @underside(from))
  for eighths in 1..=8 {
    (x, y) = ((end.0 - start.0) * eighths / 8, (end.1 - start.1) * eighths / 8)
    cells = from.cells.flat_map(it => cells_under(it.0 + x, it.1 + y))
    expect (@heights_of(:seat, cells) + @heights_of(:cupboard, cells)).all(top => top <= bottom)
    expect not @is_over_boards(cells) or @van.platform.height <= bottom
    expect bottom == 0 or cells.all(it => @has_base(it))
    for it in @things {
      if it == from or not share(it.cells, cells) { continue }
      expect @underside(it) + it.height <= bottom or bottom + from.height <= @underside(it)
    }
  }
}

// The cells that a square of one cell's size reaches into.
fn cells_under(x: Int, y: Int) -> List<Cell> {
  (left, right) = (x.floor_div(cell) * cell, x.ceil_div(cell) * cell)
  (top, bottom) = (y.floor_div(cell) * cell, y.ceil_div(cell) * cell)
  [(left, top), (right, top), (left, bottom), (right, bottom)]
}

fn act_out(plan: Plan) {
  steps = evening.steps(plan)
  var stage = Stage { van: plan.van, things: plan.cushions.filter_map(it => thing_of(it, :day)) }
  for at, step in steps {
    (:set_aside(letter) | :move(letter)) = step else {
      stage.set_up_platform()
      continue
    }

    cushion = plan.cushion(letter) else panic("a step names no cushion")
    expect not steps[..at].has(step) and not steps[..at].has(:move(letter))

    // The boards may cover a locker.
    is_fetched = cushion.day is :stowed(_) and not steps[..at].has(:set_aside(letter))
    is_put_away = step is :move(_) and cushion.night is :stowed(_)
    expect not (stage.has_boards and (is_fetched or is_put_away))

    if instructions.describe(plan, steps[..at], step).text.starts_with("Slide") {
      stage.slide(cushion)
    }

    stage.lift(letter)
    if step is :move(_) and thing_of(cushion, :night) is some(thing) { stage.put_down(thing) }
  }

  expect stage.has_boards == stage.is_over_boards(cells_of(plan.van.platform.outline))
  expect stage.things.sorted_by(it => it.letter)
    == plan.cushions.filter_map(it => thing_of(it, :night))
  for it in plan.cushions {
    expect steps.has(:move(it.letter))
      or (it.day == it.night and not steps.has(:set_aside(it.letter)))
  }
}

test "acting the steps out makes the bed, and nothing is ever in the way" (layout: Layout) {
  act_out(layout.plan())
}
