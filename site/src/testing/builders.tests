// Short ways for tests to change a plan.
import ../rules/choices { Fabric, HeadEnd, Limits, Sleeper }
import ../rules/cushion { Cushion, Dimensions, Letter, Lie, Place, Side, Spot, Time }
import ../rules/examples { Example }
import ../rules/measures { Length, Offset, Outline }
import ../rules/plan { Plan }
import ../rules/van { Availability, Fixture, Locker, Platform, Van, free_lockers }

pub fn cushion_of(plan: Plan, letter: Letter) -> Cushion {
  plan.cushion(letter) else panic("there's no such cushion")
}

pub fn move(edit plan: Plan, time: Time, letter: Letter, x: Offset, y: Offset, lie: Lie = Lie {}) {
  plan.put(cushion_of(plan, letter).placed(time, :in_use(Spot { x, y, lie })))
}

pub fn stow(edit plan: Plan, time: Time, letter: Letter) {
  plan.put(cushion_of(plan, letter).placed(time, :stowed(0)))
}

pub fn resize(edit plan: Plan, letter: Letter, side: Side, mm: Length) {
  cushion = cushion_of(plan, letter)
  plan.put(Cushion { ..cushion, size: cushion.size.resized(side, mm) })
}

pub fn set_free(edit plan: Plan, at: Int, free: Availability) {
  plan.set_locker(at, Locker { ..plan.lockers[at], free })
  expect plan.lockers[at].free == free
}

pub const cab_seats = Locker {
  name: "Cab seats",
  length: 1400,
  width: 600,
  height: 500,
  free: :night_only,
}

pub const standing = Lie { pose: :on_edge }

pub fn dinette_at(front: Length = 380, rear: Length = 380, platform: Length = 380) -> Plan {
  var plan = Example.dinette.plan()
  plan.van.fixtures[0].height = front
  plan.van.fixtures[1].height = rear
  plan.van.platform.height = platform
  plan
}

// The dinette with no kitchen, and a platform that stops where the rear bench begins. At night the
// rear seat B lies last, and reaches `beyond` the platform onto that bench.
pub fn reaching_the_rear_bench(bench: Length, beyond: Int, platform: Length = 1900) -> Plan {
  var plan = dinette_at(rear: bench)
  plan.van.fixtures.pop()
  plan.van.platform.outline = Outline { x: 2100 - platform, y: 0, length: platform, width: 1250 }
  for (letter, x) in [(4, 100), (2, 300), (3, 600), (0, 900), (1, 1500)] {
    move(edit plan, :night, letter, x + beyond, 0, lie: Lie { is_turned: true })
  }

  plan
}

// A bed of 190 × 120 cm with a bench under one long side. One cushion covers it, day and night.
pub fn one_mattress(bench_width: Length, bench: Length, platform: Length) -> Plan {
  outline = Outline { x: 0, y: 0, length: 1900, width: 1200 }
  seat = Fixture {
    kind: :seat,
    name: "",
    outline: Outline { ..outline, width: bench_width },
    height: bench,
  }

  var plan = Plan(Van {
    length: 2600,
    width: 1800,
    platform: Platform { outline, height: platform },
    fixtures: [seat],
  })

  place = Place.in_use(Spot { x: 0, y: 0 })
  size = Dimensions { length: 1900, width: 1200, thickness: 100 }
  plan.put(Cushion { letter: 0, name: "Mattress", size, day: place, night: place })
  plan
}

// Two benches of 190 × 60 cm with their cushions A and B, and the infill C over the aisle at night.
pub fn across_the_aisle(platform: Length, infill: Length) -> Plan {
  bench = Outline { x: 0, y: 0, length: 1900, width: 600 }
  var plan = Plan(Van {
    length: 2600,
    width: 1800,
    platform: Platform { outline: Outline { ..bench, width: 1800 }, height: platform },
    fixtures: [bench, Outline { ..bench, y: 1200 }].map(outline => Fixture {
      kind: :seat,
      name: "",
      outline,
      height: 380,
    }),
  })

  plan.add_locker(Locker { name: "", length: 2000, width: 700, height: 300 })
  for it in copy plan.van.fixtures {
    place = Place.in_use(Spot { x: 0, y: it.outline.y })
    add(edit plan, "Seat", (1900, 600, 120), day: place, night: place)
  }

  add(edit plan, "Infill", (1900, 600, infill), night: :in_use(Spot { x: 0, y: 600 }))
  plan
}

// A bench that's 60 cm deep, with 125 cm of backrest. Its seat cushion is A, and its back cushion B
// stands on that from the front end. The bed is elsewhere, and both are stowed at night.
pub fn one_bench(bench_length: Length, back_length: Length) -> Plan {
  outline = Outline { x: 0, y: 0, length: bench_length, width: 600 }
  strip = Outline { x: 0, y: 0, length: 1250, width: 120 }
  var plan = Plan(Van {
    length: 3000,
    width: 1800,
    platform: Platform { outline: Outline { ..outline, y: 1200 }, height: 380 },
    fixtures: [
      Fixture { kind: :seat, name: "Bench", outline, height: 380 },
      Fixture { kind: :backrest, name: "", outline: strip, height: 280 },
    ],
  })

  plan.add_locker(Locker { name: "", length: 3000, width: 1000, height: 500 })
  add(edit plan, "Seat", (bench_length, 600, 120), day: :in_use(Spot { x: 0, y: 0 }))
  add(edit plan, "Back", (back_length, 300, 120), day: :in_use(Spot { x: 0, y: 0, lie: standing }))
  plan
}

pub fn add(
  edit plan: Plan,
  name: Str,
  size: (Length, Length, Length),
  day: Place = :stowed(0),
  night: Place = :stowed(0),
) {
  letter = plan.free_letter() else panic("there's no letter left")
  (length, width, thickness) = size
  plan.put(Cushion { letter, name, size: Dimensions { length, width, thickness }, day, night })
}

// Any plan at all, for a test to generate. `stet test --js` can't generate a Plan itself, because
// of that type's claims.
pub data AnyPlan {
  van: Van,
  cushions: List<Cushion>,
  lockers: List<Locker>,
  sleepers: List<Sleeper>,
  head_end: HeadEnd,
  limits: Limits,
  fabric: Fabric,
}

pub fn AnyPlan.plan(self) -> Plan {
  var plan = Plan(@van)
  (plan.sleepers, plan.head_end, plan.limits, plan.fabric) =
    (@sleepers, @head_end, @limits, @fabric)
  for locker in @lockers { plan.add_locker(locker) }
  for it in @cushions {
    plan.put(Cushion { ..it, day: @real(it.day, :day), night: @real(it.night, :night) })
  }

  plan
}

// `Plan.put` would drop a cushion whose locker isn't there, or isn't free.
fn AnyPlan.real(self, place: Place, time: Time) -> Place {
  :stowed(locker) = place else return place
  free = free_lockers(@lockers, time)
  if free.is_empty() { place } else { :stowed(free[locker.floor_mod(free.size)]) }
}
