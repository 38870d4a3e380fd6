// Short ways for tests to change a plan.
import ./cushion { Cushion, Letter, Lie, Side, Spot, Time }
import ./measures { Length, Offset }
import ./plan { Plan }

pub fn cushion_of(plan: Plan, letter: Letter) -> Cushion {
  plan.cushion(letter) else panic("there's no such cushion")
}

pub fn move(edit plan: Plan, time: Time, letter: Letter, x: Offset, y: Offset, lie: Lie = Lie {}) {
  plan.put(cushion_of(plan, letter).placed(time, :in_use(Spot { x, y, lie })))
}

pub fn stow(edit plan: Plan, time: Time, letter: Letter) {
  plan.put(cushion_of(plan, letter).placed(time, :stowed(0)))
}

pub fn resize(edit plan: Plan, letter: Letter, side: Side, mm: Length) {
  cushion = cushion_of(plan, letter)
  plan.put(Cushion { ..cushion, size: cushion.size.resized(side, mm) })
}

pub const standing = Lie { pose: :on_edge }
