// The van in three dimensions, at any moment of the evening. The lockers and the cushions that are
// set aside stand in a row outside it, where they can be seen.
import ./camera { Block, Vector, quarter_turn }
import ./cushion { Cushion, Letter, Lie, Time }
import ./evening { Step, whereabouts }
import ./packing { Outcome }
import ./plan { Piece, Plan }
import ./resting
import ./sliding
import ./solid { Solid }

const spacing = 250
const board_thickness = 30
const floor_thickness = 50

// The walls are cut off at about the windows.
const wall_height = 950

// How high a cushion is carried, and how far the platform is lowered.
const lift = 420.0

pub type Look = cushion(Letter) | bench | cupboard | board

pub data Prop { look: Look, block: Block, opacity: F64 = 1.0 }

pub type Scene {
  plan: Plan,
  pub readonly steps: List<Step>,
  day: List<Outcome>,
  night: List<Outcome>,
}

pub fn Scene.new(plan: Plan) -> Scene {
  Scene {
    plan,
    steps: evening.steps(plan),
    day: packing.pack_all(plan, :day),
    night: packing.pack_all(plan, :night),
  }
}

pub fn Scene.floor(self) -> Block {
  Block.of(Solid.over(@plan.van.floor(), -floor_thickness, floor_thickness))
}

pub fn Scene.cabin(self) -> Block { Block.of(Solid.over(@plan.van.floor(), 0, wall_height)) }

// Where something starts in the row, after this many lockers.
fn Scene.row_start(self, count: Int) -> Int {
  @plan.lockers[..count].sum(it => it.length + spacing)
}

pub fn Scene.locker(self, at: Int) -> Solid {
  Solid {
    x: @row_start(at),
    y: @plan.van.width + 2 * spacing,
    z: 0,
    extent: @plan.lockers[at].room(),
  }
}

// Blocks that between them reach as far as anything does all evening.
pub fn Scene.limits(self) -> List<Block> {
  var blocks =
    List.filled_by(@plan.lockers.size, at => Block.of(@locker(at))) + [@floor(), @cabin()]
  for half_steps in 0..=2 * @steps.size {
    blocks += @props(F64(half_steps) / 2.0).map(it => it.block)
  }

  blocks
}

// `progress` counts steps, so 2.5 is halfway through the third.
pub fn Scene.props(self, progress: F64) -> List<Prop> {
  count = progress.floor().to_int_clamped(0, @steps.size)
  (done, next, fraction) =
    (@steps[..count], @steps.first_items(count + 1), eased(progress - F64(count)))
  var props = @plan.van.fixtures.filter(it => it.kind is not :backrest).map(it => Prop {
    look: if it.kind is :seat { :bench } else { :cupboard },
    block: Block.of(Solid.over(it.rect(), 0, it.height)),
  })

  if next.has(:set_up_platform) {
    props += @boards(if done.has(:set_up_platform) { 1.0 } else { fraction })
  }

  for cushion in @plan.cushions {
    is_slid = next.last() == Step.move(cushion.letter) and sliding.can_slide(@plan, done, cushion)
    block = carried(@resting(cushion, done), @resting(cushion, next), fraction, is_slid)
    props.push(Prop { look: :cushion(cushion.letter), block })
  }

  props
}

fn eased(fraction: F64) -> F64 { fraction * fraction * (3.0 - 2.0 * fraction) }

fn Scene.boards(self, lowered: F64) -> List<Prop> {
  @plan.van.boards().map(rect => {
    var block =
      Block.of(Solid.over(rect, @plan.van.platform.height - board_thickness, board_thickness))
    block.middle.z += lift * (1.0 - lowered)
    Prop { look: :board, block, opacity: min(1.0, 3.0 * lowered) }
  })
}

fn carried(from: Block, to: Block, fraction: F64, is_slid: Bool) -> Block {
  if from == to { return from }
  var middle = from.middle.times(1.0 - fraction).plus(to.middle.times(fraction))
  if not is_slid or from.middle.z != to.middle.z {
    middle.z += lift * 4.0 * fraction * (1.0 - fraction)
  }

  Block {
    ..from,
    middle,
    angles: from.angles.times(1.0 - fraction).plus(to.angles.times(fraction)),
  }
}

fn Scene.resting(self, cushion: Cushion, done: [Step]) -> Block {
  :at(time) = whereabouts(done, cushion.letter) else return @set_down(cushion)
  match cushion.place(time) {
    :in_use(spot) => {
      has_boards = done.has(:set_up_platform)
      block_of(
        cushion,
        spot.lie,
        resting.solid_of(@plan, time, Piece { cushion, spot }, has_boards),
      )
    }
    :stowed(at) => @packed(cushion, time, at)
  }
}

// Cushions that are set aside lie side by side at the end of the row.
fn Scene.set_down(self, cushion: Cushion) -> Block {
  earlier =
    @plan.cushions.filter(it => it.letter < cushion.letter and @steps.has(:set_aside(it.letter)))
  y = @plan.van.width + 2 * spacing + earlier.sum(it => it.size.width + spacing / 5)
  block_of(
    cushion,
    Lie {},
    Solid { x: @row_start(@plan.lockers.size), y, z: 0, extent: Lie {}.extent(cushion.size) },
  )
}

// Cushions that don't fit are heaped on the locker's floor, and stick out of it.
fn Scene.packed(self, cushion: Cushion, time: Time, at: Int) -> Block {
  (stowed, locker) = (@plan.stowed(time, at), @locker(at))
  index = stowed.find(cushion) else panic("a stowed cushion isn't in its locker")
  solid = match if time is :day { @day[at] } else { @night[at] } {
    :fits(solids) => solids[index]
    else => Solid {
      x: 0,
      y: 0,
      z: stowed[..index].sum(it => Int(it.size.thickness)),
      extent: Lie {}.extent(cushion.size),
    }
  }

  lie = Lie.all().first_where(it => it.extent(cushion.size) == solid.extent)
    else panic("a packing changed a cushion's size")
  block_of(cushion, lie, Solid { ..solid, x: locker.x + solid.x, y: locker.y + solid.y })
}

// The block always has the cushion's own size, and only its angles say which way up it is.
fn block_of(cushion: Cushion, lie: Lie, solid: Solid) -> Block {
  size = cushion.size
  Block {
    middle: Block.of(solid).middle,
    size: Vector { x: F64(size.length), y: F64(size.width), z: F64(size.thickness) },
    angles: Vector {
      x: angle(lie.pose is :on_edge),
      y: angle(lie.pose is :on_end),
      z: angle(lie.is_turned),
    },
  }
}

fn angle(is_turned: Bool) -> F64 {
  if is_turned { quarter_turn } else { 0.0 }
}
