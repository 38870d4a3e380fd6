// Cupboards that are under the benches or the boards, such as wheel boxes.
import ./cushion { Time }
import ./evening
import ./examples { Example }
import ./instructions
import ./measures { Length, Offset, Outline }
import ./offers/answer { Answer }
import ./offers/offer { Command }
import ./plan { Plan }
import ./review { Review }
import ./van { Fixture }

fn with_wheel_box(x: Offset, height: Length) -> Plan {
  var plan = Example.dinette.plan()
  outline = Outline { x, y: 0, length: 300, width: 600 }
  plan.van.fixtures.push(Fixture { kind: :cupboard, name: "Wheel box", outline, height })
  plan
}

fn findings(plan: Plan, time: Time) -> List<Text> {
  Review(plan, time).findings().map(it => it.text)
}

fn steps_in_words(plan: Plan) -> List<Text> {
  steps = evening.steps(plan)
  List.filled_by(steps.size, at => instructions.describe(plan, steps[..at], steps[at]).text)
}

test "a wheel box that's no higher than the boards or the bench over it is in nothing's way" {
  plan = with_wheel_box(each(1400, 2200), height: each(200, 380))
  expect review.warning(plan) is none
  expect steps_in_words(plan) == steps_in_words(Example.dinette.plan())
}

test "one that's a millimetre higher is" {
  expect findings(with_wheel_box(1400, height: 381), :night)
    == ["Rear seat (B) runs into a cupboard.", "Infill (E) runs into a cupboard."]
  expect findings(with_wheel_box(2200, height: 381), :day)
    == ["Rear seat (B) runs into a cupboard."]
}

test "the offers are the same with a wheel box under the bed" {
  command = each(Command.rearrange, Command.design(120))
  expect Answer(command, with_wheel_box(1400, height: 380)).offers.map(it => it.plan.cushions)
    == Answer(command, Example.dinette.plan()).offers.map(it => it.plan.cushions)
}
