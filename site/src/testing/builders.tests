// Short ways for tests to build a plan or a part of one, or to change it.
import ../rules/choices { HeadEnd, Sleeper }
import ../rules/cushion { Cushion, Dimensions, Letter, Lie, Place, Side, Spot, Time }
import ../rules/measures { Length, Offset, Outline }
import ../rules/offers/effort { Effort, Rigour }
import ../rules/plan { Plan }
import ../rules/van { Availability, Fixture, Kind, Locker, Platform, Van }

pub const turned = Lie { is_turned: true }
pub const on_edge = Lie { pose: :on_edge }
pub const turned_on_edge = Lie { pose: :on_edge, is_turned: true }

pub fn add(
  edit plan: Plan,
  name: Str,
  size: (Length, Length, Length),
  day: Place = :stowed(0),
  night: Place = :stowed(0),
) {
  letter = plan.free_letter() else panic("there's no letter left")
  (length, width, thickness) = size
  plan.put(Cushion { letter, name, size: Dimensions { length, width, thickness }, day, night })
}

// Adds a cushion that's left at night where it is by day.
pub fn leave(
  edit plan: Plan,
  name: Str,
  size: (Length, Length, Length),
  x: Offset,
  y: Offset,
  lie: Lie = Lie {},
) {
  place = Place.in_use(Spot { x, y, lie })
  add(edit plan, name, size, day: place, night: place)
}

pub fn cushion_of(plan: Plan, letter: Letter) -> Cushion {
  plan.cushion(letter) else panic("there's no such cushion")
}

pub fn move(edit plan: Plan, time: Time, letter: Letter, x: Offset, y: Offset, lie: Lie = Lie {}) {
  plan.put(cushion_of(plan, letter).placed(time, :in_use(Spot { x, y, lie })))
}

pub fn stow(edit plan: Plan, time: Time, letter: Letter) {
  plan.put(cushion_of(plan, letter).placed(time, :stowed(0)))
}

pub fn resize(edit plan: Plan, letter: Letter, side: Side, mm: Length) {
  cushion = cushion_of(plan, letter)
  plan.put(Cushion { ..cushion, size: cushion.size.resized(side, mm) })
}

pub fn set_free(edit plan: Plan, at: Int, free: Availability) {
  plan.set_locker(at, Locker { ..plan.lockers[at], free })
  expect plan.lockers[at].free == free
}

pub fn locker(length: Length, width: Length, height: Length) -> Locker {
  Locker { name: "", length, width, height }
}

pub fn add_locker(
  edit plan: Plan,
  length: Length,
  width: Length,
  height: Length,
  free: Availability = :day_and_night,
) {
  plan.add_locker(Locker { name: "Locker {plan.lockers.size + 1}", length, width, height, free })
}

pub fn fixture(
  kind: Kind,
  name: Str,
  x: Offset,
  y: Offset,
  length: Length,
  width: Length,
) -> Fixture {
  Fixture { kind, name, outline: Outline { x, y, length, width }, height: kind.usual_height }
}

// Its floor is 260 × 180 cm, and the bed is against the rear and right walls.
pub fn van_with(fixtures: [Fixture], bed_width: Length = 1800, alan: Offset = 1500) -> Plan {
  outline = Outline { x: 700, y: 0, length: 1900, width: bed_width }
  platform = Platform { outline, height: 380 }
  var plan = Plan(Van { length: 2600, width: 1800, platform, fixtures: fixtures.list() })
  plan.sleepers = [
    Sleeper { name: "Jean", height: 1640, across: 300 },
    Sleeper { name: "Alan", height: 1780, across: alan },
  ]
  plan
}

// Each area is its distances from the front and the right wall, and its size along and across.
pub type Area = (Offset, Offset, Length, Length)

// A van with two benches and two backrests, where Jean and Alan sleep.
pub fn measured(
  floor: (Length, Length),
  platform: (Area, Length),
  benches: (Area, Area, Length),
  backrests: (Area, Area, Length),
  sleepers: (HeadEnd, Offset, Offset),
) -> Plan {
  var fixtures = List<Fixture>()
  for (kind, (first, second, height)) in [(Kind.seat, benches), (Kind.backrest, backrests)] {
    for area in [first, second] {
      fixtures.push(Fixture { kind, name: "", outline: outline_of(area), height })
    }
  }

  var plan = Plan(Van {
    length: floor.0,
    width: floor.1,
    platform: Platform { outline: outline_of(platform.0), height: platform.1 },
    fixtures,
  })

  plan.head_end = sleepers.0
  plan.sleepers = [
    Sleeper { name: "Jean", height: 1640, across: sleepers.1 },
    Sleeper { name: "Alan", height: 1780, across: sleepers.2 },
  ]
  plan
}

fn outline_of(area: Area) -> Outline {
  Outline { x: area.0, y: area.1, length: area.2, width: area.3 }
}

// An effort that never runs out, but takes the short cuts that go with its rigour.
pub fn endless(rigour: Rigour) -> Effort { Effort(rigour, Rigour.exhaustive.units) }
