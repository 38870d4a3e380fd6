// Cupboards that are under the benches or the boards, such as wheel boxes.
import ../testing/builders { add }
import ../testing/plans { with_wheel_box }
import ../testing/readings { findings_in_words, steps_in_words }
import ./cushion { Place, Spot, Time }
import ./examples { Example }
import ./fit { Fault }
import ./geometry { Rect, uncovered }
import ./measures { Outline }
import ./offers/answer { Answer }
import ./offers/offer { Command }
import ./plan { Plan }
import ./review
import ./van { Fixture, Kind, Platform, Van }

test "a wheel box that's no higher than the boards or the bench over it is in nothing's way" {
  plan = with_wheel_box(each(1400, 2200), height: each(200, 380))
  expect review.warning(plan) is none
  expect steps_in_words(plan) == steps_in_words(Example.dinette.plan())
}

test "one that's a millimetre higher is" {
  expect findings_in_words(with_wheel_box(1400, height: 381), :night)
    == ["Rear seat (B) runs into a cupboard.", "Infill (E) runs into a cupboard."]
  expect findings_in_words(with_wheel_box(2200, height: 381), :day)
    == ["Rear seat (B) runs into a cupboard."]
}

test "the offers are the same with a wheel box under the bed" {
  command = each(Command.rearrange, Command.design(120))
  expect Answer(command, with_wheel_box(1400, height: 380)).offers.map(it => it.plan.cushions)
    == Answer(command, Example.dinette.plan()).offers.map(it => it.plan.cushions)
}

// The floor is a grid of square cells, so what's over what can be worked out cell by cell.
const cell = 100

type Start = Int where 0 <= it <= 2
type Span = Int where 1 <= it <= 3
type Height = Int where 379 <= it <= 381

data Furniture { x: Start, y: Start, length: Span, width: Span, height: Height }

data Layout {
  benches: List<Furniture>,
  cupboards: List<Furniture>,
  platform: Furniture,
  cushion: Furniture,
}

fn Furniture.outline(self) -> Outline {
  Outline { x: @x * cell, y: @y * cell, length: @length * cell, width: @width * cell }
}

fn Furniture.has(self, x: Int, y: Int) -> Bool { @x <= x < @x + @length and @y <= y < @y + @width }

fn Layout.plan(self) -> Plan {
  fixtures = @benches.map(it => fitting(:seat, it)) + @cupboards.map(it => fitting(:cupboard, it))
  platform = Platform { outline: @platform.outline(), height: @platform.height }
  var plan = Plan(Van { length: 5 * cell, width: 5 * cell, platform, fixtures })
  outline = @cushion.outline()
  place = Place.in_use(Spot { x: outline.x, y: outline.y })
  add(edit plan, "", (outline.length, outline.width, 120), day: place, night: place)
  plan
}

fn fitting(kind: Kind, furniture: Furniture) -> Fixture {
  Fixture { kind, name: "", outline: furniture.outline(), height: furniture.height }
}

// How high a cushion would lie on one cell, if a bench or the boards are there.
fn Layout.base_at(self, time: Time, x: Int, y: Int) -> Int? {
  if @benches.filter(it => it.has(x, y)).max_by(it => it.height) is some(bench) {
    return bench.height
  }

  if time is :night and @platform.has(x, y) { @platform.height } else { none }
}

test "a cushion runs into a cupboard just where that's higher than what's over it" (
  layout: Layout,
  time: Time,
) {
  var blocked = List<Rect>(), is_held_up = true
  for x in 0..5 {
    for y in 0..5 {
      if not layout.cushion.has(x, y) { continue }
      base = layout.base_at(time, x, y)
      if base is none { is_held_up = false }
      if layout.cupboards.any(it => it.has(x, y) and it.height > (base else 0)) {
        blocked.push(Rect.at(x * cell, y * cell, cell, cell))
      }
    }
  }

  found = fit.misfits(layout.plan(), time)
  if blocked.is_empty() {
    expect found.map(it => it.fault) == if is_held_up { [] } else { [Fault.unsupported] }
  } else {
    expect found.map(it => it.fault) == [:in_cupboard]
    expect uncovered(found[0].area, blocked).is_empty()
  }
}
