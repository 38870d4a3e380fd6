// The things in a plan that can be selected or dragged. All but cushions are known by position.
import ./cushion { Letter }

pub type Target = cushion(Letter) | fixture(Int) | platform | locker(Int) | sleeper(Int)
