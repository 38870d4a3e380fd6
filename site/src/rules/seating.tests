import ./examples { Example }
import ./helpers { move, resize, standing, stow }
import ./measures { Outline }

fn just(mm: Int) -> Spread { Spread { least: mm, most: mm } }

test "a seat's depth is what its back cushion leaves, whichever way it faces" {
  plan = Example.old_cushions.plan()
  expect measure_seat(plan, plan.van.fixtures[0])
    == Seat { gaps: [], thickness: just(120), height: just(500), depth: just(480) }
  expect measure_seat(plan, plan.van.fixtures[1]).depth == just(500)

  dinette = Example.dinette.plan()
  expect measure_seat(dinette, dinette.van.fixtures[each(0, 1)]).depth == just(480)
}

test "a bare seat has a gap and no measures" {
  var plan = Example.old_cushions.plan()
  stow(edit plan, :day, 0)
  stow(edit plan, :day, 2)
  seat = plan.van.fixtures[0]
  expect measure_seat(plan, seat)
    == Seat { gaps: [seat.rect()], thickness: none, height: none, depth: none }
}

test "a back cushion that stands behind the seat cushion loses that much height" {
  var plan = Example.old_cushions.plan()
  expect measure_backrest(plan, plan.van.fixtures[2]).height == just(300)

  resize(edit plan, 0, :width, 480)
  move(edit plan, :day, 0, 700, 120)
  expect measure_backrest(plan, plan.van.fixtures[2]).height == just(180)
  expect measure_seat(plan, plan.van.fixtures[0]).gaps.is_empty()
}

test "a short back cushion leaves a gap in its backrest" {
  var plan = Example.old_cushions.plan()
  resize(edit plan, 2, :length, 1890)
  expect measure_backrest(plan, plan.van.fixtures[2]).gaps.is_empty()

  resize(edit plan, 2, :length, 1889)
  expect measure_backrest(plan, plan.van.fixtures[2]).gaps == [Rect.at(2589, 0, 11, 100)]
}

test "a backrest across the end of a bench doesn't make it a very deep seat" {
  var plan = Example.old_cushions.plan()
  outline = Outline { x: 2480, y: 120, length: 120, width: 480 }
  plan.van.fixtures.push(Fixture { kind: :backrest, name: "End", outline, height: 280 })
  move(edit plan, :day, 4, 2480, 120, lie: cushion.Lie { ..standing, is_turned: true })
  expect measure_seat(plan, plan.van.fixtures[0]).depth == just(480)
}
