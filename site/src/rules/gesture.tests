import ../testing/builders { cushion_of }
import ./choices { HeadEnd }
import ./examples { Example }

// Drags from the origin, since only the distance matters to a move or a resize.
fn dragged(time: Time, grip: Grip, x: Int, y: Int, reach: Int = 25) -> Plan {
  var plan = Example.old_cushions.plan()
  Drag { time, grip, from: Point { x: 0, y: 0 } }.apply(edit plan, Aim {
    point: Point { x, y },
    reach,
  })

  plan
}

test "a moved cushion jumps to a neighbour that's near, and otherwise to a whole centimetre" {
  infill = Target.cushion(4)
  expect infill.rect(dragged(:night, :move(infill), 103, 8), :night) == Rect.at(820, 900, 480, 300)
  expect infill.rect(dragged(:night, :move(infill), 103, 8, reach: 0), :night)
    == Rect.at(800, 910, 480, 300)
  expect infill.rect(dragged(:night, :move(infill), -9000, 9000), :night)
    == Rect.at(0, 1500, 480, 300)
}

test "an edge stops at the wall, and can't be pulled through the opposite edge" {
  infill = Target.cushion(4)
  expect infill.rect(dragged(:night, :resize(infill, :right), 9000, 77), :night)
    == Rect.at(700, 900, 1900, 300)
  expect infill.rect(dragged(:night, :resize(infill, :top_left), 9000, 9000), :night)
    == Rect.at(1150, 1170, 30, 30)
}

test "a seat is drawn in any direction, and a click draws nothing" {
  var plan = Example.empty.plan()
  drag = Drag { time: :day, grip: :draw(:fixture(:seat)), from: Point { x: 3000, y: 604 } }
  drag.apply(edit plan, Aim { point: Point { x: 2990, y: 600 } })
  expect plan.van.fixtures.is_empty()

  drag.apply(edit plan, Aim { point: Point { x: 1002, y: -50 } })
  expect plan.van.fixtures.map(it => (it.title(), it.rect()))
    == [("Seat 1", Rect.at(1000, 0, 1900, 600))]
}

test "a sleeper slides across the bed, and down it until their feet reach the end" {
  alan = dragged(:night, :move(:sleeper(1)), -500, 204).sleepers[1]
  expect alan.across == 1500 and alan.headroom == 120
}

test "the arrow keys move a sleeper the same way whichever end their head is at, but not by day" {
  var plan = Example.old_cushions.plan()
  (end, headroom) = each((HeadEnd.front, 60), (HeadEnd.rear, 40))
  plan.head_end = end
  nudge(edit plan, :sleeper(0), :day, 100, 100)
  nudge(edit plan, :sleeper(0), :night, 10, -10)
  expect plan.sleepers[0].across == 320 and plan.sleepers[0].headroom == headroom
}

type Distance = Int where -4000 <= it <= 4000

test "no drag loses a cushion, and only a resize changes a size" (
  time: Time,
  grip: Grip,
  x: Distance,
  y: Distance,
) {
  after = dragged(time, grip, x, y)
  for before in Example.old_cushions.plan().cushions {
    is_resized = grip is :resize(target, _) and target == :cushion(before.letter)
    expect cushion_of(after, before.letter).size == before.size or is_resized
  }
}
