// Tries the bed and its picture on benches and tables of many heights. The bed is a few square
// tiles with a cushion on each, so what a tape measure would say can be worked out tile by tile.
import ../testing/builders { on_edge }
import ./bed
import ./cushion { Cushion, Dimensions, Place, Spot }
import ./geometry { Point, Rect }
import ./measures { Outline }
import ./plan { Plan }
import ./scene { Look, Scene }
import ./solid { Solid }
import ./van { Fixture, Locker, Platform, Van }

const tile_size = 300

// The floor has a column and a row more than the bed, so a bench may be partly or wholly outside
// it.
const tiles = List.filled_by(6, at => Point { x: at % 3 * tile_size, y: at / 3 * tile_size })

type Column = Int where 0 <= it <= 3
type Row = Int where 0 <= it <= 2
type Height = Int where 370 <= it <= 390

data Bench { columns: (Column, Column), rows: (Row, Row), height: Height }
data Layout { benches: List<Bench>, table: Height }

fn Bench.rect(self) -> Rect {
  Rect {
    left: min(@columns.0, @columns.1) * tile_size,
    top: min(@rows.0, @rows.1) * tile_size,
    right: (max(@columns.0, @columns.1) + 1) * tile_size,
    bottom: (max(@rows.0, @rows.1) + 1) * tile_size,
  }
}

fn Layout.bench_at(self, tile: Point) -> Int? {
  @benches.filter(it => it.rect().has(tile.x, tile.y)).map(it => Int(it.height)).max()
}

fn Layout.base_at(self, tile: Point) -> Int { @bench_at(tile) else @table }

// Each cushion is cut so that its top is `top_of` its letter above the floor.
fn Layout.plan(self, top_of: fn(Int) -> Int) -> Plan {
  platform = Platform {
    outline: Outline { x: 0, y: 0, length: 3 * tile_size, width: 2 * tile_size },
    height: @table,
  }

  var fixtures = @benches.map(it => Fixture {
    kind: :seat,
    name: "",
    outline: Outline.nearest(it.rect()),
    height: it.height,
  })

  // Nobody lies on a backrest's strip, however high it is.
  fixtures.push(Fixture { kind: :backrest, name: "", outline: platform.outline, height: 450 })
  var plan = Plan(Van { length: 4 * tile_size, width: 3 * tile_size, platform, fixtures })
  plan.add_locker(Locker { name: "", length: 2000, width: 2000, height: 2000 })
  for letter, tile in tiles {
    size = Dimensions {
      length: tile_size,
      width: tile_size,
      thickness: top_of(letter) - @base_at(tile),
    }

    plan.put(Cushion {
      letter,
      name: "",
      size,
      day: :stowed(0),
      night: :in_use(Spot { x: tile.x, y: tile.y }),
    })
  }

  plan
}

fn solids(scene: Scene, look: Look) -> List<Solid> {
  scene.props(F64(scene.steps.size)).filter(it => it.look == look).map(it => it.block.bounds())
}

type Rise = Int where -8 <= it <= 8

test "the bed passes just when the cushions' real tops are within the limit" (
  layout: Layout,
  odd_one: Column,
  rise: Rise,
) {
  plan = layout.plan(letter => if letter == odd_one { 500 + rise } else { 500 })
  expect bed.height_difference(plan) == rise.abs()
  expect bed.passes(plan) == (rise.abs() <= 5)
}

test "each part of the mattress is measured once" (layout: Layout) {
  patches = bed.surface(layout.plan(_ => 500))
  expect tiles.all(tile => patches.count(it => it.rect.has(tile.x, tile.y)) == 1)
}

test "the picture has boards just where there's no bench, and each cushion on what's under it" (
  layout: Layout,
) {
  scene = Scene(layout.plan(_ => 500))
  expect scene.steps.has(:set_up_platform) == tiles.any(it => layout.bench_at(it) is none)
  for letter, tile in tiles {
    boards = solids(scene, :board).filter(it => it.rect().has(tile.x, tile.y)).map(it => it.top())
    expect boards == if layout.bench_at(tile) is none { [Int(layout.table)] } else { [] }
    expect solids(scene, :cushion(letter)).map(it => it.z) == [layout.base_at(tile)]
  }
}

test "the evening ends in the same picture wherever the cushions spent the day" (
  layout: Layout,
  stayers: List<Column>,
) {
  var stowed = layout.plan(_ => 500)
  upright = Place.in_use(Spot { x: 0, y: 0, lie: on_edge })
  stowed.put(Cushion { ..stowed.cushions[0], letter: tiles.size, day: upright, night: upright })
  var left_out = copy stowed
  for at in stayers {
    left_out.put(stowed.cushions[at].placed(:day, stowed.cushions[at].night))
  }

  (first, second) = (Scene(stowed), Scene(left_out))
  for it in stowed.cushions {
    expect solids(second, :cushion(it.letter)) == solids(first, :cushion(it.letter))
  }
}
