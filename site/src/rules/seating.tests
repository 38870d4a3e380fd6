import ../testing/builders { move, resize, stow, turned_on_edge }
import ./cushion { Cushion, Dimensions, Spot }
import ./examples { Example }
import ./measures { Outline }

fn just(mm: Int) -> Spread { Spread { least: mm, most: mm } }

test "a seat's depth is what its back cushion leaves, whichever way it faces" {
  plan = Example.old_cushions.plan()
  expect measure_seat(plan, plan.van.fixtures[0])
    == Seat { gaps: [], thickness: just(120), height: just(500), depth: just(480) }
  expect measure_seat(plan, plan.van.fixtures[1]).depth == just(500)

  dinette = Example.dinette.plan()
  expect measure_seat(dinette, dinette.van.fixtures[each(0, 1)]).depth == just(480)
}

test "a bare seat has a gap and no measures" {
  var plan = Example.old_cushions.plan()
  stow(edit plan, :day, 0)
  stow(edit plan, :day, 2)
  seat = plan.van.fixtures[0]
  expect measure_seat(plan, seat)
    == Seat { gaps: [seat.rect()], thickness: none, height: none, depth: none }
}

test "a back cushion that stands behind the seat cushion loses that much height" {
  var plan = Example.old_cushions.plan()
  expect measure_backrest(plan, plan.van.fixtures[2]).height == just(300)

  resize(edit plan, 0, :width, 480)
  move(edit plan, :day, 0, 700, 120)
  expect measure_backrest(plan, plan.van.fixtures[2]).height == just(180)
  expect measure_seat(plan, plan.van.fixtures[0]).gaps.is_empty()
}

test "a short back cushion leaves a gap in its backrest" {
  var plan = Example.old_cushions.plan()
  resize(edit plan, 2, :length, 1890)
  expect measure_backrest(plan, plan.van.fixtures[2]).gaps.is_empty()

  resize(edit plan, 2, :length, 1889)
  expect measure_backrest(plan, plan.van.fixtures[2]).gaps == [Rect.at(2589, 0, 11, 100)]
}

test "a backrest across the end of a bench doesn't make it a very deep seat" {
  var plan = Example.old_cushions.plan()
  outline = Outline { x: 2480, y: 120, length: 120, width: 480 }
  plan.van.fixtures.push(Fixture { kind: :backrest, name: "End", outline, height: 280 })
  move(edit plan, :day, 4, 2480, 120, lie: turned_on_edge)
  expect measure_seat(plan, plan.van.fixtures[0]).depth == just(480)
}

// One of two benches that are back to back across the van, with its backrest and its back cushion.
// The backrest is on the bench, or else behind it.
data Half { depth: Depth, thickness: Thickness, run: Run, is_behind: Bool = false }

type Depth = Int where 400 <= it <= 800
type Thickness = Int where 50 <= it <= 200
type Run = Int where 500 <= it <= 1000

const strip = 100

// Adds a bench that faces one way from the middle of the van, and returns it. `way` is 1 or -1.
fn Half.add_to(self, edit plan: Plan, way: Int) -> Fixture {
  setback = if @is_behind { strip } else { 0 }
  outline = Outline.nearest(from_middle(way, setback, @depth, 1000))
  bench = Fixture { kind: :seat, name: "", outline, height: 380 }
  plan.van.fixtures += [
    bench,
    Fixture {
      ..bench,
      kind: :backrest,
      outline: Outline.nearest(from_middle(way, 0, strip, @run)),
    },
  ]

  rect = from_middle(way, 0, @thickness, @run)
  spot = Spot { x: rect.left, y: 0, lie: turned_on_edge }
  plan.put(Cushion {
    letter: plan.cushions.size,
    name: "",
    size: Dimensions { length: @run, width: 300, thickness: @thickness },
    day: :in_use(spot),
    night: :in_use(spot),
  })

  bench
}

fn from_middle(way: Int, start: Int, length: Int, width: Int) -> Rect {
  Rect.at(if way > 0 { 1400 + start } else { 1400 - start - length }, 0, length, width)
}

test "a bench isn't measured from the back cushion of the one behind it" {
  var plan = Example.empty.plan()
  roomy = Half { depth: 550, thickness: 100, run: 1000 }.add_to(edit plan, -1)
  shallow = Half { depth: 550, thickness: 200, run: 1000 }.add_to(edit plan, 1)
  expect measure_seat(plan, roomy).depth == just(450)
  expect measure_seat(plan, shallow).depth == just(350)
}

test "each of two benches that are back to back is as deep as its own back cushion leaves it" (
  first: Half,
  second: Half,
  is_first_ahead: Bool,
) {
  var plan = Example.empty.plan()
  way = if is_first_ahead { -1 } else { 1 }
  benches = [(first, first.add_to(edit plan, way)), (second, second.add_to(edit plan, -way))]
  for (half, bench) in benches {
    setback = if half.is_behind { strip } else { 0 }
    expect measure_seat(plan, bench).depth == just(setback + half.depth - half.thickness)
  }
}

test "a bench with no backrest of its own is still measured from its neighbour's" {
  var plan = Example.empty.plan()
  _ = Half { depth: 550, thickness: 100, run: 1000 }.add_to(edit plan, -1)
  bench = Fixture { ..plan.van.fixtures[0], outline: Outline.nearest(from_middle(1, 0, 700, 1000)) }
  plan.van.fixtures.push(bench)
  expect measure_seat(plan, bench).depth == just(700)
}
