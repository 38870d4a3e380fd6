import ../testing/builders { cushion_of, set_free, stow, turned_on_edge }
import ../testing/plans { cab_seats }
import ./choices { Tolerance }
import ./examples { Example }
import ./measures { Outline }
import ./review { Review }

fn without_cushions(example: Example) -> Plan {
  var plan = example.plan()
  for letter in 0..5 { plan.remove_cushion(letter) }

  plan
}

test "a cushion that comes out of a locker goes back to the hole that it left" {
  original = Example.dinette.plan()
  (time, letter) = each((Time.day, 1), (Time.day, 2), (Time.night, 1), (Time.night, 4))
  var plan = copy original
  stow(edit plan, time, letter)
  cushion = cushion_of(original, letter)
  expect somewhere_in_use(plan, time, cushion.size) == cushion.place(time)
}

test "an infill that's drawn at night is stowed by day, and is as thick as the rest" {
  plan = Example.old_cushions.plan()
  infill = drawn(plan, :night, Rect.at(1180, 900, 120, 300)) else panic("no cushion")
  expect infill.title() == "Cushion F" and infill.size.text() == "30 × 12 × 12 cm"
  expect infill.day == :stowed(0)
}

test "a new cushion goes in the first locker that's free, and stays in use if none is" {
  var plan = Example.old_cushions.plan()
  plan.remove_cushion(4)
  set_free(edit plan, 0, :night_only)
  hole = Rect.at(700, 900, 600, 300)
  expect drawn(plan, :night, hole)?.day == Place.in_use(cushion.Spot { x: 1350, y: 750 })
  plan.add_locker(van.Locker { ..cab_seats, free: :day_only })
  expect drawn(plan, :night, hole)?.day == Place.stowed(1)
}

test "backs that the bed has no room for are stowed where it's free at night" {
  var plan = without_cushions(:dinette)
  plan.van.platform.outline.length = 600
  set_free(edit plan, 0, :day_only)
  plan.add_locker(cab_seats)
  upholster(edit plan)
  expect plan.stowed(:night, 1).map(it => it.name) == ["Front backrest", "Rear backrest"]
}

test "a strip that's drawn on a backrest stands up" {
  back =
    drawn(without_cushions(:dinette), :day, Rect.at(700, 0, 110, 1250)) else panic("no cushion")
  expect back.size.text() == "125 × 30 × 11 cm"
  expect back.spot(:day)?.lie == turned_on_edge
}

test "bare benches are upholstered, and their backs are laid in the bed" {
  var plan = without_cushions(:old_cushions)
  upholster(edit plan)
  expect plan.cushions.map(it => it.size.text())
    == ["190 × 60 × 10 cm", "190 × 60 × 10 cm", "190 × 30 × 10 cm", "130 × 30 × 10 cm"]
  expect Review(plan, :day).findings().is_empty() and bare_fixtures(plan).is_empty()
  expect bed.find_gaps(plan) == [Rect.at(2000, 900, 600, 300)]
}

test "a thick backrest is given a cushion that stands in it" {
  var plan = without_cushions(:old_cushions)
  plan.van.fixtures[2].outline.width = 210
  upholster(edit plan)
  expect bare_fixtures(plan).is_empty()
  expect cushion_of(plan, 2).size.text() == "190 × 30 × 21 cm"
}

test "a seat that's only twice as wide as the gap limit isn't bare once it's covered" {
  var plan = without_cushions(:old_cushions)
  plan.limits.gap = 100
  plan.van.fixtures[0].outline.length = 200
  upholster(edit plan)
  expect bare_fixtures(plan).is_empty()
}

type Start = Int where 0 <= it <= 800
type Span = Int where 10 <= it <= 800

test "any seats and backrests are covered at one go, each by a cushion of its own" (
  fittings: List<(Bool, Start, Start, Span, Span, Span)>,
  gap: Tolerance,
) {
  var plan = Example.empty.plan()
  plan.limits.gap = gap
  for at, (is_seat, x, y, length, width, height) in fittings.first_items(26) {
    outline = Outline { x, y, length, width }
    kind: van.Kind = if is_seat { :seat } else { :backrest }
    plan.van.fixtures.push(Fixture { kind, name: "{at}", outline, height })
  }

  upholster(edit plan)
  expect bare_fixtures(plan).is_empty() and plan.cushions.size == plan.van.fixtures.size
  for fixture in plan.van.fixtures {
    piece = plan.in_use(:day).first_where(it => it.cushion.name == fixture.name)
      else panic("a fixture has no cushion")
    expect piece.rect() == fixture.rect() and piece.is_flat() == (fixture.kind is :seat)
    expect piece.is_flat() or piece.extent().z >= fixture.height
  }
}
