// The things in a plan that can be selected or dragged. All but cushions are known by position.
import ./cushion { Letter, Time }
import ./geometry { Rect }
import ./plan { Plan }

pub type Target = cushion(Letter) | fixture(Int) | platform | locker(Int) | sleeper(Int)

// The rectangle by which something is moved and resized in one view, if it has one there.
pub fn Target.rect(self, plan: Plan, time: Time) -> Rect? {
  match self {
    :cushion(letter) => {
      cushion = try plan.cushion(letter)
      (try cushion.spot(time)).footprint(cushion.size)
    }
    :fixture(at) if time is :day => (try plan.van.fixtures.get(at)).rect()
    :platform if time is :night => plan.van.bed()
    else => none
  }
}

// The platform can't be removed, since a van always has a bed.
pub fn Target.remove_from(self, edit plan: Plan) {
  match self {
    :cushion(letter) => plan.remove_cushion(letter)
    :fixture(at) => if at < plan.van.fixtures.size { _ = plan.van.fixtures.remove(at) }
    :locker(at) => plan.remove_locker(at)
    :sleeper(at) => if at < plan.sleepers.size { _ = plan.sleepers.remove(at) }
    :platform => {}
  }
}
