// The things in a plan that can be selected or dragged. All but cushions are known by position.
import ./cushion { Letter, Time }
import ./geometry { Rect }
import ./plan { Plan }

pub type Target = cushion(Letter) | fixture(Int) | platform | locker(Int) | sleeper(Int)

// The rectangle by which something is moved and resized in one view, if it has one there.
pub fn Target.rect(self, plan: Plan, time: Time) -> Rect? {
  match self {
    :cushion(letter) => {
      cushion = try plan.cushion(letter)
      (try cushion.spot(time)).footprint(cushion.size)
    }
    :fixture(at) if time is :day => (try plan.van.fixtures.get(at)).rect()
    :platform if time is :night => plan.van.bed()
    else => none
  }
}

pub fn Target.is_in(self, plan: Plan) -> Bool {
  match self {
    :cushion(letter) => plan.cushion(letter) is not none
    :fixture(at) => plan.van.fixtures.get(at) is not none
    :locker(at) => plan.lockers.get(at) is not none
    :sleeper(at) => plan.sleepers.get(at) is not none
    :platform => true
  }
}

// Whether this still means the same thing after one change. A position may not, if its list has
// grown or shrunk.
pub fn Target.outlasts(self, before: Plan, after: Plan) -> Bool {
  match self {
    :fixture(_) => after.van.fixtures.size == before.van.fixtures.size
    :locker(_) => after.lockers.size == before.lockers.size
    :sleeper(_) => after.sleepers.size == before.sleepers.size
    :cushion(_) | :platform => true
  }
}

// The platform can't be removed, since a van always has a bed.
pub fn Target.remove_from(self, edit plan: Plan) {
  claim every was in old plan.cushions {
    self == :cushion(was.letter)
      or plan.cushions.any(it => it.letter == was.letter and it.size == was.size)
  }

  if not @is_in(plan) { return }
  match self {
    :cushion(letter) => plan.remove_cushion(letter)
    :fixture(at) => _ = plan.van.fixtures.remove(at)
    :locker(at) => plan.remove_locker(at)
    :sleeper(at) => _ = plan.sleepers.remove(at)
    :platform => {}
  }
}
