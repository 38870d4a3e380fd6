import ../testing/builders { add, move, on_edge, resize }
import ../testing/plans { bench_with_back }
import ./cushion { Lie, Place, Spot }
import ./examples { Example }
import ./measures { Outline }
import ./van { Fixture }

test "the examples' cushions are all where they could be" {
  plan = each(Example.old_cushions, Example.dinette, Example.empty).plan()
  expect misfits(plan, each(Time.day, Time.night)).is_empty()
}

test "two cushions can't share a place on the bed" {
  var plan = Example.old_cushions.plan()
  move(edit plan, :night, 2, 700, 550)
  expect misfits(plan, :night)
    == [Misfit { letter: 2, fault: :overlaps(0), area: Rect.at(700, 550, 1900, 50) }]
}

test "a seat cushion may overhang by the gap limit and no more" {
  var plan = Example.old_cushions.plan()
  move(edit plan, :day, 0, 700, 10)
  expect misfits(plan, :day).is_empty()

  move(edit plan, :day, 0, 700, 11)
  expect misfits(plan, :day)
    == [Misfit { letter: 0, fault: :unsupported, area: Rect.at(700, 600, 1900, 11) }]
}

test "the platform holds a cushion up only at night" {
  var plan = Example.old_cushions.plan()
  move(edit plan, :day, 4, 700, 900)
  expect misfits(plan, :day).map(it => it.fault) == [:unsupported]
}

test "a cushion can't go through a wall or a cupboard, or stand by itself" {
  var plan = Example.old_cushions.plan()
  move(edit plan, :day, 0, 701, 0)
  move(edit plan, :day, 2, 699, 0, lie: on_edge)
  move(edit plan, :day, 3, 1300, 1600, lie: on_edge)
  expect misfits(plan, :day).map(it => it.fault) == [:through_wall, :in_cupboard, :no_backrest]
}

test "a backrest can't be left standing on the bed" {
  var plan = Example.old_cushions.plan()
  move(edit plan, :night, 2, 700, 0, lie: on_edge)
  expect misfits(plan, :night).map(it => it.fault) == [:stands_on_bed]
}

test "a back cushion needs its middle over the seat cushion, or else over the bench" {
  var plan = Example.old_cushions.plan()
  resize(edit plan, 0, :width, 540)
  move(edit plan, :day, 0, 700, 60)
  expect misfits(plan, :day).is_empty()
  move(edit plan, :day, 0, 700, 61)
  expect misfits(plan, :day).map(it => it.fault) == [:would_topple]

  plan.remove_cushion(0)
  for (from_wall, faults) in [(60, 0), (61, 1), (119, 1), (120, 0)] {
    plan.van.fixtures[0].outline.y = from_wall
    expect misfits(plan, :day).count(it => it.fault is :would_topple) == faults
  }
}

test "a back cushion is steady across the slot between two seat cushions" {
  var plan = Example.old_cushions.plan()
  resize(edit plan, 0, :length, 945)
  resize(edit plan, 1, :length, 945)
  move(edit plan, :day, 1, 1655, 0)
  expect misfits(plan, :day).is_empty()
}

test "a back cushion that's left standing at night can't stick out then either" {
  var plan = bench_with_back(1250, back_length: 1800)
  move(edit plan, :night, 1, 0, 0, lie: on_edge)
  expect misfits(plan, :night)
    == [Misfit { letter: 1, fault: :sticks_out(550), area: Rect.at(1250, 0, 550, 120) }]
}

test "a back cushion is said to stick out even if that would topple it too" {
  expect misfits(bench_with_back(1250, back_length: 2600), :day).map(it => it.fault)
    == [:sticks_out(1350)]
}

type Near = Int where 0 <= it <= 60
type Short = Int where 10 <= it <= 60
type Limit = Int where 0 <= it <= 12

// The stretches of a face that are bare for longer than the limit, found a millimetre at a time.
fn bare_stretches(plan: Plan, rect: Rect, along: Axis) -> List<Rect> {
  var stretches = List<Rect>(), start = rect.start(along)
  for at in rect.start(along)..=rect.end(along) {
    slice = rect.spanning(along, at, at + 1)
    if at == rect.end(along) or plan.van.fixtures.any(it => it.rect().overlaps(slice)) {
      if at - start > plan.limits.gap { stretches.push(rect.spanning(along, start, at)) }
      start = at + 1
    }
  }

  stretches
}

test "each part that sticks out is marked and measured along the face, whichever way it stands" (
  fittings: List<(Bool, Near, Near, Short, Short)>,
  anchor: (Near, Near),
  size: (Short, Short, Short),
  gap: Limit,
) {
  var plan = Example.empty.plan()
  plan.limits.gap = gap
  (is_on_end, is_turned) = (each(false, true), each(false, true))
  lie = Lie { pose: if is_on_end { :on_end } else { :on_edge }, is_turned }
  place = Place.in_use(Spot { x: 10, y: 10, lie })
  add(edit plan, "", (2 * size.0, 2 * size.1, size.2), day: place, night: place)
  rect = plan.in_use(:day)[0].rect()

  // One backrest always touches the cushion, or its first fault would be that it has none.
  touching = Rect.at(1 + anchor.0 % rect.length(), 1 + anchor.1 % rect.width(), 10, 10)
  plan.van.fixtures = [
    Fixture { kind: :backrest, name: "", outline: Outline.nearest(touching), height: 280 },
  ]
  for (is_seat, x, y, length, width) in fittings.first_items(3) {
    kind: van.Kind = if is_seat { :seat } else { :backrest }
    outline = Outline { x, y, length, width }
    plan.van.fixtures.push(Fixture { kind, name: "", outline, height: 380 })
  }

  along: Axis = if is_on_end == is_turned { :x } else { :y }
  found = misfits(plan, :day).filter(it => it.fault is not :would_topple)
  expect found.sorted_by(it => it.area.start(along))
    == bare_stretches(plan, rect, along)
      .map(area => Misfit { letter: 0, fault: :sticks_out(area.span(along)), area })
}
