import ../testing/generated { AnyPlan }
import ../testing/plans { dinette_at, one_mattress }
import ./examples { Example }
import ./geometry { Rect }
import ./measures { Outline }
import ./van { Fixture }

fn bounds(scene: Scene, progress: F64, letter: Letter) -> Solid? {
  scene.props(progress).first_where(it => it.look == :cushion(letter))?.block.bounds()
}

test "a back cushion begins standing on its seat, and ends flat on the bed" {
  scene = Scene(Example.dinette.plan())
  expect bounds(scene, 0.0, 3) == Solid.over(Rect.at(2580, 0, 120, 1250), 500, 300)
  expect bounds(scene, F64(scene.steps.size), 3)
    == Solid.over(Rect.at(2400, 0, 300, 1250), 380, 120)
}

test "a high table goes only between the benches, and raises only the cushions that lie on it" {
  scene = Scene(dinette_at(platform: 400))
  end = F64(scene.steps.size)
  expect scene.props(end).filter(it => it.look is :board).map(it => it.block.bounds())
    == [Solid.over(Rect.at(1300, 0, 800, 1250), 370, 30)]
  expect scene.plan.cushions.filter_map(it => bounds(scene, end, it.letter)?.top())
    == [500, 520, 500, 500, 520]
}

test "a cushion that ends where it began is lifted for higher boards, and then rests on them" {
  scene = Scene(one_mattress(700, bench: 380, platform: 400))
  expect scene.steps == [:set_aside(0), :set_up_platform, :move(0)]
  expect [0.0, 2.0, 3.0].filter_map(progress => bounds(scene, progress, 0)?.z) == [380, 0, 400]
}

test "a cushion stays down on its way only if the steps say to slide it" {
  expect bounds(Scene(dinette_at()), 4.5, 1) == Solid.over(Rect.at(1800, 0, 600, 1250), 380, 120)

  var blocked = dinette_at()
  post = Outline { x: 2100, y: 0, length: 10, width: 10 }
  blocked.van.fixtures.push(Fixture { kind: :cupboard, name: "", outline: post, height: 850 })
  expect bounds(Scene(blocked), 4.5, 1)?.z == 800
}

test "a block's angles give it the extent that its lie does" (cushion: Cushion, lie: Lie) {
  solid = Solid { x: 10, y: 20, z: 30, extent: lie.extent(cushion.size) }
  expect block_of(cushion, lie, solid).bounds() == solid
}

type Percent = Int where 0 <= it <= 100

test "every cushion is in the scene once, at every moment" (given: AnyPlan, percent: Percent) {
  plan = given.plan()
  scene = Scene(plan)
  props = scene.props(F64(scene.steps.size * percent) / 100.0)
  expect plan.cushions.all(cushion => props.count(it => it.look == :cushion(cushion.letter)) == 1)
}
