// Looks down on blocks from an angle, with no perspective, so that equal sizes look equal.
import ./measures { Extent }
import ./positions
import ./solid { Solid }

pub const quarter_turn = 1.5707963267948966

// How far above the horizon the camera is, in radians.
const tilt = 0.68

pub data Vector { x: F64, y: F64, z: F64 }

pub fn Vector.plus(self, other: Vector) -> Vector {
  Vector { x: @x + other.x, y: @y + other.y, z: @z + other.z }
}

pub fn Vector.times(self, scale: F64) -> Vector {
  Vector { x: @x * scale, y: @y * scale, z: @z * scale }
}

fn Vector.dot(self, other: Vector) -> F64 { @x * other.x + @y * other.y + @z * other.z }

// A block at any angle. It's rolled about x, then pitched about y and then turned about z, by the
// three parts of `angles`.
pub data Block { middle: Vector, size: Vector, angles: Vector = Vector { x: 0.0, y: 0.0, z: 0.0 } }

pub fn Block.of(solid: Solid) -> Block {
  size = Vector { x: F64(solid.extent.x), y: F64(solid.extent.y), z: F64(solid.extent.z) }
  corner = Vector { x: F64(solid.x), y: F64(solid.y), z: F64(solid.z) }
  Block { middle: corner.plus(size.times(0.5)), size }
}

fn rotate(a: F64, b: F64, angle: F64) -> (F64, F64) {
  (a * angle.cos() - b * angle.sin(), a * angle.sin() + b * angle.cos())
}

fn Block.turned(self, arm: Vector) -> Vector {
  (rolled_y, rolled_z) = rotate(arm.y, arm.z, @angles.x)
  (z, pitched_x) = rotate(rolled_z, arm.x, @angles.y)
  (x, y) = rotate(pitched_x, rolled_y, @angles.z)
  Vector { x, y, z }
}

// From a block's middle to the middles of three of its faces.
fn Block.arms(self) -> List<Vector> {
  [
    @turned(Vector { x: @size.x / 2.0, y: 0.0, z: 0.0 }),
    @turned(Vector { x: 0.0, y: @size.y / 2.0, z: 0.0 }),
    @turned(Vector { x: 0.0, y: 0.0, z: @size.z / 2.0 }),
  ]
}

pub data Dot { x: F64, y: F64 }

// `shade` runs from 0 for a face that's in full light to 1 for one that's in none.
pub data Face { corners: List<Dot>, middle: Dot, shade: F64 }

// At a bearing of 0, the van is seen as in the plans, from its left side.
pub data Camera { bearing: F64 }

pub fn Camera.project(self, point: Vector) -> Dot {
  (x, y) = rotate(point.x, point.y, @bearing)
  Dot { x, y: y * tilt.sin() - point.z * tilt.cos() }
}

// The direction from the scene to the camera.
fn Camera.eye(self) -> Vector {
  Vector { x: @bearing.sin() * tilt.cos(), y: @bearing.cos() * tilt.cos(), z: tilt.sin() }
}

// The three faces of a block that show. From `inside`, they're the three far walls.
pub fn Camera.faces(self, block: Block, inside: Bool = false) -> List<Face> {
  arms = block.arms()
  List.filled_by(3, at => {
    toward = arms[at].times(if arms[at].dot(@eye()) > 0.0 { 1.0 } else { -1.0 })
    middle = block.middle.plus(toward.times(if inside { -1.0 } else { 1.0 }))
    (a, b) = (arms[(at + 1) % 3], arms[(at + 2) % 3])
    corners = [(1.0, 1.0), (1.0, -1.0), (-1.0, -1.0), (-1.0, 1.0)].map(
      ((i, j)) => @project(middle.plus(a.times(i)).plus(b.times(j)))
    )
    Face { corners, middle: @project(middle), shade: @shade(toward) }
  })
}

// The light is overhead, and a little to the viewer's left.
fn Camera.shade(self, outward: Vector) -> F64 {
  direction = outward.times(1.0 / outward.dot(outward).sqrt())
  (right, _) = rotate(direction.x, direction.y, @bearing)
  ((1.0 - direction.z) * (0.6 + 0.4 * right)).clamp(0.0, 1.0)
}

// Whether one solid is wholly beyond another, along some axis.
fn Camera.is_beyond(self, far: Solid, near: Solid) -> Bool {
  (eye, a, b) = (@eye(), far.rect(), near.rect())
  far.top() <= near.z
    or (if eye.x > 0.0 { a.right <= b.left } else { b.right <= a.left })
    or (if eye.y > 0.0 { a.bottom <= b.top } else { b.bottom <= a.top })
}

// The positions of some solids, in an order to paint them so that near ones hide far ones. Two
// that are each beyond the other can't overlap in the picture, so neither has to wait.
pub fn Camera.painting_order(self, solids: [Solid]) -> List<Int> {
  waits_for =
    solids.map(near => solids.map(far => @is_beyond(far, near) and not @is_beyond(near, far)))
  var rest = positions.below(solids.size), order = List<Int>()
  while rest.find_min_by(near => rest.count(far => waits_for[near][far])) is some(next) {
    order.push(rest.remove(next))
  }

  order
}

// The viewBox of a drawing that just holds some blocks.
pub fn Camera.view_box(self, blocks: [Block]) -> Text {
  dots = blocks.flat_map(it => @faces(it)).flat_map(face => face.corners)
  (xs, ys) = (dots.map(dot => whole(dot.x)), dots.map(dot => whole(dot.y)))
  (left, top) = (xs.min() else 0, ys.min() else 0)
  "{left} {top} {(xs.max() else 0) - left} {(ys.max() else 0) - top}"
}

// The smallest solid that holds a block.
pub fn Block.bounds(self) -> Solid {
  var reach = Vector { x: 0.0, y: 0.0, z: 0.0 }
  for arm in @arms() {
    reach = reach.plus(Vector { x: arm.x.abs(), y: arm.y.abs(), z: arm.z.abs() })
  }

  (corner, size) = (@middle.plus(reach.times(-1.0)), reach.times(2.0))
  extent = Extent { x: whole(size.x), y: whole(size.y), z: whole(size.z) }
  Solid { x: whole(corner.x), y: whole(corner.y), z: whole(corner.z), extent }
}

fn whole(mm: F64) -> Int { mm.round().to_int() else panic("a block has no finite size") }
