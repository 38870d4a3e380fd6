// Adds, nudges and deletes the parts of a plan.
import widgets/toasts
import ../rules/choices { Sleeper }
import ../rules/cushion { Time }
import ../rules/gesture
import ../rules/measures { nearest_offset }
import ../rules/target { Target }
import ../rules/van { Locker }
import ../rules/wording { next_name }
import ./session

pub fn add_sleeper() {
  count = session.saved.sleepers.size
  breadth = session.saved.van.bed().span(session.saved.head_end.axis.other())

  // The first two take a side each, and any more go in the middle.
  quarters = match count {
    0 => 1
    1 => 3
    else => 2
  }

  sleeper = Sleeper {
    name: next_name("Sleeper", session.saved.sleepers.map(it => it.title())),
    height: 1700,
    across: nearest_offset(breadth * quarters / 4),
  }

  session.change(plan => plan.sleepers.push(sleeper))
  session.select(:sleeper(count))
}

pub fn add_locker() {
  count = session.saved.lockers.size
  session.change(plan => plan.add_locker(Locker {
    name: next_name("Locker", plan.lockers.map(it => it.title())),
    length: 1000,
    width: 500,
    height: 300,
  }))

  session.select(:locker(count))
}

pub fn nudge(target: Target, time: Time, x: Int, y: Int) {
  session.change(plan => gesture.nudge(edit plan, target, time, x, y))
}

pub fn delete(target: Target) {
  if target is :locker(at) and session.saved.is_locker_used(at) {
    return toasts.show("Take the cushions out first, by day and by night.", kind: :warning)
  }

  session.delete(target)
  session.select(none)
}
