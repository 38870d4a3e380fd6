// What the buttons and keys do to cushions.
import widgets/toasts
import ../rules/cushion { Cushion, Letter, Lie, Side, Time }
import ../rules/edits
import ../rules/homes
import ../rules/measures { Length }
import ../rules/plan { Plan }
import ./session

// A handler knows its cushion as it was last drawn, so each change looks it up again.
fn update(letter: Letter, changed: fn(Plan, Cushion) -> Cushion) {
  cushion = session.plan.cushion(letter) else return
  next = changed(session.plan, cushion)
  session.change(plan => plan.put(next))
}

pub fn rename(letter: Letter, name: Str) {
  update(letter, (_, it) => Cushion { ..it, name: name.trim() })
}

pub fn resize(letter: Letter, side: Side, mm: Length) {
  update(letter, (plan, it) => edits.resized(plan, it, it.size.resized(side, mm)))
}

pub fn relay(letter: Letter, time: Time, lie: Lie) {
  update(letter, (plan, it) => edits.relaid(plan, it, time, lie))
}

pub fn turn(letter: Letter, time: Time) {
  spot = session.plan.cushion(letter)?.spot(time) else return
  relay(letter, time, Lie { ..spot.lie, is_turned: not spot.lie.is_turned })
}

pub fn stow(letter: Letter, time: Time, locker: Int) {
  update(letter, (_, it) => it.placed(time, :stowed(locker)))
}

pub fn take_out(letter: Letter, time: Time) {
  update(letter, (plan, it) => it.placed(time, homes.somewhere_in_use(plan, time, it.size)))
}

pub fn divide(letter: Letter, side: Side, at: Int) {
  cushion = session.plan.cushion(letter) else return
  new_letter = session.plan.free_letter() else return say_letters_are_taken()
  (first, second) = cushion.divided(side, at, new_letter)
    else return toasts.show("Each piece has to be at least 1 cm.", kind: :warning)

  session.change(plan => {
    plan.put(first)
    plan.put(second)
  })
}

pub fn say_letters_are_taken() {
  toasts.show("A plan can have 26 cushions, A to Z. Delete one first.", kind: :warning)
}
