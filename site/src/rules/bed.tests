import ../testing/builders { add, move, resize, stow }
import ../testing/plans { reaching_the_rear_bench }
import ./cushion { Spot }
import ./examples { Example }

test "the old cushions leave a gap and a step, and pass only once both are mended" {
  var plan = Example.old_cushions.plan()
  expect find_gaps(plan) == [Rect.at(1180, 900, 120, 300)]
  expect height_difference(plan) == 20 and not passes(plan)

  resize(edit plan, 4, :length, 600)
  expect find_gaps(plan).is_empty() and not passes(plan)

  resize(edit plan, 3, :thickness, 120)
  expect passes(plan)
}

test "a gap or a step passes at its limit, and fails a millimetre over" {
  var plan = Example.dinette.plan()
  resize(edit plan, 4, :width, 190)
  resize(edit plan, 4, :thickness, 115)
  expect passes(plan)

  var wider = copy plan, deeper = copy plan
  resize(edit wider, 4, :width, 189)
  resize(edit deeper, 4, :thickness, 114)
  expect not passes(wider) and not passes(deeper)
}

test "small steps can't add up to a slope" {
  var plan = Example.dinette.plan()
  resize(edit plan, 4, :thickness, 116)
  resize(edit plan, 1, :thickness, 112)
  resize(edit plan, 2, :thickness, 108)
  resize(edit plan, 3, :thickness, 108)
  expect height_difference(plan) == 12 and not passes(plan)
}

test "thicker foam makes up for a table that's lower than the benches" {
  var plan = Example.dinette.plan()
  plan.van.platform.height = 360
  expect height_difference(plan) == 20

  resize(edit plan, 4, :thickness, 140)
  resize(edit plan, 1, :thickness, 140)
  expect passes(plan)
}

test "a cushion that lies half on a bench and half on a low table has a step in it" {
  var plan = Example.old_cushions.plan()
  plan.van.platform.height = 350
  move(edit plan, :night, 2, 700, 500)
  expect surface(plan).filter(it => it.letter == 2).map(it => (it.rect.width(), it.height))
    == [(100, 500), (200, 470)]
}

test "a stowed cushion covers nothing, and a bare platform isn't a bed" {
  var plan = Example.dinette.plan()
  stow(edit plan, :night, 4)
  expect find_gaps(plan) == [Rect.at(1300, 0, 200, 1250)]
  expect not passes(Example.empty.plan())
}

test "a platform that's narrower than the gap limit isn't a bed either" {
  var plan = Example.empty.plan()
  plan.van.platform.outline.width = 10
  expect not passes(plan)
}

test "a thin cushion counts if a millimetre of it is on the bed, and not if it's beside it" {
  var plan = Example.dinette.plan()
  add(edit plan, "Mat", (400, 300, 10), night: :in_use(Spot { x: 700, y: 1250 }))
  expect thin_cushions(plan).is_empty()
  plan.van.platform.outline.width = 1251
  expect thin_cushions(plan).map(it => it.cushion.name) == ["Mat"]
}

test "a cushion's end counts where it's propped on a bench beyond the platform, or hangs over one" {
  (bench, difference) = each((410, 30), (200, 180), (386, 6), (385, 5))
  plan = reaching_the_rear_bench(bench, beyond: 100)
  expect height_difference(plan) == difference and passes(plan) == (bench == 385)
}

test "but not if it reaches no more than the gap limit beyond" {
  expect passes(reaching_the_rear_bench(410, beyond: 10, platform: 2000))
  expect height_difference(reaching_the_rear_bench(410, beyond: 11, platform: 2000)) == 30
}
