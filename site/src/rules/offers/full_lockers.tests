// Spoils the bed of a ready plan whose lockers are as full as the page's check allows.
import random
import ../../testing/builders { add, add_locker, move }
import ../../testing/plans { with_short_backs }
import ../measures { Length }
import ../plan { Plan }
import ../review
import ../van { Locker }
import ./answer { Answer }

// Takes centimetres off a locker's walls, for as long as the plan stays ready.
fn tighten(edit plan: Plan, at: Int, edit rng: random.Rng) {
  for step in [160, 160, 160, 80, 80, 80, 40, 40, 40, 20, 20, 20, 10, 10, 10] {
    var next = copy plan, locker = copy plan.lockers[at]
    edit wall = match rng.below(3) {
      0 => locker.length
      1 => locker.width
      else => locker.height
    }

    wall = Length.of(wall - step) else continue
    next.set_locker(at, locker)
    if review.warning(next) is none { plan = next }
  }
}

// It has 8 to 19 cushions. Its spares spend the day in one locker, and the night among the backs.
fn fully_stowed(edit rng: random.Rng) -> Plan {
  (count, spread) = (5 + rng.below(8), [1, 5, 60][rng.below(3)])
  var lengths = List<Length>.filled_by(count - 1, _ => 1960 / count - rng.below(spread))
  lengths.push(1960 - lengths.sum(it => Int(it)))
  var plan = with_short_backs(lengths)
  plan.set_locker(0, Locker { ..plan.lockers[0], length: 1000, width: 800, height: 600 })
  plan.set_locker(1, Locker {
    ..plan.lockers[1],
    free: if rng.below(2) == 0 { :day_only } else { :day_and_night },
  })

  for _ in 0..rng.below(5) {
    add(edit plan, "Spare", (200 + rng.below(200), 200 + rng.below(50), 120), day: :stowed(1))
  }

  for _ in 0..2 { tighten(edit plan, 0, edit rng) }
  for _ in 0..2 { tighten(edit plan, 1, edit rng) }
  plan
}

// Any of the bed's three cushions may be pushed aside, or put away in a locker of its own size.
fn spoil_bed(edit plan: Plan, edit rng: random.Rng) {
  for it in copy plan.cushions[..3].list() {
    match rng.below(3) {
      0 => move(edit plan, :night, it.letter, 700, 100 * rng.below(10))
      1 => {
        add_locker(edit plan, it.size.length, it.size.width, it.size.thickness, free: :night_only)
        plan.put(it.placed(:night, :stowed(plan.lockers.size - 1)))
      }
      else => {}
    }
  }
}

test "a bed that needs only what's stowed to stay there is offered" (seed: u32) {
  set_time_limit(2m)
  var rng = random.new(seed)
  var plan = fully_stowed(edit rng)
  expect review.warning(plan) is none
  spoil_bed(edit plan, edit rng)
  answer = Answer(:rearrange, plan)
  expect answer.snags == [] and not answer.offers.is_empty()
}
