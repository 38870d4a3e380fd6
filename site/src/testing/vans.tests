// The vans that the tests of offers share. Most have floors of 260 × 180 cm, and the bed is against
// the rear and right walls.
import ../rules/choices { HeadEnd, Sleeper }
import ../rules/cushion { Lie, Place, Spot }
import ../rules/examples { Example }
import ../rules/measures { Length, Offset, Outline }
import ../rules/plan { Plan }
import ../rules/van { Availability, Fixture, Kind, Locker, Platform, Van }
import ./builders { add, move }

pub fn fixture(
  kind: Kind,
  name: Str,
  x: Offset,
  y: Offset,
  length: Length,
  width: Length,
) -> Fixture {
  Fixture { kind, name, outline: Outline { x, y, length, width }, height: kind.usual_height }
}

pub fn van_with(fixtures: [Fixture], bed_width: Length = 1800, alan: Offset = 1500) -> Plan {
  outline = Outline { x: 700, y: 0, length: 1900, width: bed_width }
  platform = Platform { outline, height: 380 }
  var plan = Plan(Van { length: 2600, width: 1800, platform, fixtures: fixtures.list() })
  plan.sleepers = [
    Sleeper { name: "Jean", height: 1640, across: 300 },
    Sleeper { name: "Alan", height: 1780, across: alan },
  ]
  plan
}

pub fn add_locker(
  edit plan: Plan,
  length: Length,
  width: Length,
  height: Length,
  free: Availability = :day_and_night,
) {
  plan.add_locker(Locker { name: "Locker {plan.lockers.size + 1}", length, width, height, free })
}

pub fn two_benches(platform: Length = 380) -> Plan {
  var plan = van_with([
    fixture(:seat, "Right bench", 700, 0, 1900, 600),
    fixture(:seat, "Left bench", 700, 1200, 1900, 600),
    fixture(:backrest, "Right backrest", 700, 0, 1900, 120),
    fixture(:backrest, "Left backrest", 700, 1680, 1900, 120),
  ])

  plan.van.platform.height = platform
  plan
}

// Its floor is 260 × 150 cm, so the aisle has room for only one of the backs.
pub fn narrow_van() -> Plan {
  var plan = van_with(
    [
      fixture(:seat, "Right bench", 700, 0, 1900, 600),
      fixture(:seat, "Left bench", 700, 900, 1900, 600),
      fixture(:backrest, "Right backrest", 700, 0, 1900, 120),
      fixture(:backrest, "Left backrest", 700, 1380, 1900, 120),
    ],
    bed_width: 1500,
    alan: 1200,
  )

  plan.van.width = 1500
  plan
}

pub fn one_bench() -> Plan {
  van_with(
    [fixture(:seat, "Bench", 700, 0, 1900, 600), fixture(:backrest, "Backrest", 700, 0, 1900, 120)],
    bed_width: 1400,
    alan: 1150,
  )
}

pub fn u_shape() -> Plan {
  var plan = van_with([
    fixture(:seat, "Rear bench", 2000, 0, 600, 1800),
    fixture(:seat, "Right bench", 700, 0, 1300, 600),
    fixture(:seat, "Left bench", 700, 1200, 1300, 600),
    fixture(:backrest, "Rear backrest", 2480, 0, 120, 1800),
    fixture(:backrest, "Right backrest", 700, 0, 1780, 120),
    fixture(:backrest, "Left backrest", 700, 1680, 1780, 120),
  ])

  add_locker(edit plan, 1800, 500, 300)
  plan
}

// Each area is its distances from the front and the right wall, and its size along and across.
type Area = (Offset, Offset, Length, Length)

fn measured(
  floor: (Length, Length),
  platform: (Area, Length),
  benches: (Area, Area, Length),
  backrests: (Area, Area, Length),
  sleepers: (HeadEnd, Offset, Offset),
) -> Plan {
  var fixtures = List<Fixture>()
  for (kind, (first, second, height)) in [(Kind.seat, benches), (Kind.backrest, backrests)] {
    for area in [first, second] {
      fixtures.push(Fixture { kind, name: "", outline: outline_of(area), height })
    }
  }

  var plan = Plan(Van {
    length: floor.0,
    width: floor.1,
    platform: Platform { outline: outline_of(platform.0), height: platform.1 },
    fixtures,
  })

  plan.head_end = sleepers.0
  plan.sleepers = [
    Sleeper { name: "Jean", height: 1640, across: sleepers.1 },
    Sleeper { name: "Alan", height: 1780, across: sleepers.2 },
  ]
  plan
}

fn outline_of(area: Area) -> Outline {
  Outline { x: area.0, y: area.1, length: area.2, width: area.3 }
}

// Its rear backrest is 1 cm longer than the place beside its side bench.
pub fn l_with_a_long_backrest() -> Plan {
  var plan = measured(
    floor: (3150, 1740),
    platform: ((1190, 0, 1960, 1320), 420),
    benches: ((2500, 0, 650, 1320), (1190, 0, 1310, 650), 400),
    backrests: ((3020, 0, 130, 1320), (1190, 0, 1830, 130), 250),
    sleepers: (:front, 240, 1080),
  )
  add_locker(edit plan, 1250, 550, 400, free: :day_only)
  add_locker(edit plan, 800, 650, 400, free: :night_only)
  plan
}

// What's left of one of its backs is 2 cm shorter than the place beside its side bench.
pub fn l_with_a_short_back() -> Plan {
  var plan = measured(
    floor: (2620, 1850),
    platform: ((700, 0, 1920, 1770), 360),
    benches: ((700, 0, 1340, 580), (2040, 0, 580, 1770), 380),
    backrests: ((700, 0, 1800, 120), (2500, 0, 120, 1770), 280),
    sleepers: (:rear, 320, 1440),
  )
  add_locker(edit plan, 1800, 520, 250)
  plan
}

// The long back C lies between the seats at night. The other back is in pieces of these lengths,
// which are then in the first locker.
pub fn with_short_backs(lengths: [Length]) -> Plan {
  var plan = measured(
    floor: (2700, 1610),
    platform: ((740, 0, 1960, 1610), 400),
    benches: ((740, 0, 1960, 660), (740, 1050, 1960, 560), 400),
    backrests: ((740, 0, 1960, 110), (740, 1500, 1960, 110), 370),
    sleepers: (:front, 340, 1370),
  )
  add_locker(edit plan, 650, 600, 350, free: :night_only)
  add_locker(edit plan, 900, 550, 250, free: :day_only)
  leave(edit plan, "Right seat", (1960, 660, 120), 740, 0)
  leave(edit plan, "Left seat", (1960, 560, 120), 740, 1050)
  leave(edit plan, "Long back", (1960, 390, 120), 740, 0, lie: on_edge)
  move(edit plan, :night, 2, 740, 660)
  for at, length in lengths {
    spot = Spot { x: 740 + lengths[..at].sum(it => Int(it)), y: 1490, lie: on_edge }
    add(edit plan, "Short back", (length, 370, 120), day: :in_use(spot))
  }

  plan
}

// With gaps of up to 10 cm, its cushions make very many beds. The lockers have room only for
// those that leave the three short backs where they're stowed.
pub fn with_many_loose_beds() -> Plan {
  var plan = measured(
    floor: (2600, 1900),
    platform: ((0, 0, 1980, 1700), 380),
    benches: ((0, 0, 1916, 620), (0, 1080, 1937, 620), 380),
    backrests: ((0, 0, 1878, 120), (0, 1580, 1980, 120), 360),
    sleepers: (:rear, 340, 1370),
  )
  plan.limits.gap = 100
  add_locker(edit plan, 870, 370, 150)
  add_locker(edit plan, 910, 370, 120)
  add_locker(edit plan, 660, 100, 120)
  leave(edit plan, "Right seat", (1916, 620, 120), 0, 0)
  leave(edit plan, "Left seat", (1937, 620, 120), 0, 1080)
  for (x, length, locker) in [(0, 100, 2), (100, 868, 0), (968, 910, 1)] {
    day = Place.in_use(Spot { x, y: 0, lie: on_edge })
    add(edit plan, "Short back", (length, 360, 120), day: day, night: :stowed(locker))
  }

  leave(edit plan, "Long back", (1980, 360, 120), 0, 1580, lie: on_edge)
  for locker in 0..3 {
    add(edit plan, "Infill", (660, 100, 120), day: :stowed(locker), night: plan.cushions[0].night)
  }

  plan
}

pub const turned = Lie { is_turned: true }
pub const on_edge = Lie { pose: :on_edge }

// Adds a cushion that's left at night where it is by day.
pub fn leave(
  edit plan: Plan,
  name: Str,
  size: (Length, Length, Length),
  x: Offset,
  y: Offset,
  lie: Lie = Lie {},
) {
  place = Place.in_use(Spot { x, y, lie })
  add(edit plan, name, size, day: place, night: place)
}

// Both seats stay, and the rest lie between them, with a join under both sleepers' hips.
pub fn dinette_with_a_join() -> Plan {
  var plan = Example.dinette.plan()
  for (letter, x) in [(1, 2100), (2, 1300), (4, 1600), (3, 1800)] {
    move(edit plan, :night, letter, x, 0, lie: turned)
  }

  plan
}

pub fn two_benches_with_backs(second_back: Length) -> Plan {
  var plan = two_benches()
  leave(edit plan, "Right seat", (1900, 600, 120), 700, 0)
  leave(edit plan, "Left seat", (1900, 600, 120), 700, 1200)
  leave(edit plan, "Right back", (1900, 300, 120), 700, 0, lie: on_edge)
  leave(edit plan, "Left back", (1900, second_back, 120), 700, 1680, lie: on_edge)
  plan
}

// Its cushions are all still as they are by day.
pub fn narrow_van_with_cushions() -> Plan {
  var plan = narrow_van()
  plan.add_locker(Locker {
    name: "Under the bench",
    length: 1950,
    width: 500,
    height: 200,
    free: :day_only,
  })

  plan.add_locker(Locker { ..plan.lockers[0], name: "Cab seats", free: :night_only })
  leave(edit plan, "Right seat", (1900, 600, 120), 700, 0)
  leave(edit plan, "Left seat", (1900, 600, 120), 700, 900)
  leave(edit plan, "Right back", (1900, 300, 120), 700, 0, lie: on_edge)
  leave(edit plan, "Left back", (1900, 300, 120), 700, 1380, lie: on_edge)
  plan
}

pub fn u_with_cushions() -> Plan {
  var plan = u_shape()
  leave(edit plan, "Rear seat", (600, 1800, 120), 2000, 0)
  leave(edit plan, "Right seat", (1300, 600, 120), 700, 0)
  leave(edit plan, "Left seat", (1300, 600, 120), 700, 1200)
  leave(edit plan, "Rear back", (1800, 300, 120), 2480, 0, lie: Lie { ..on_edge, is_turned: true })
  for y in [0, 1680] {
    leave(edit plan, "Long back", (1300, 300, 120), 700, y, lie: on_edge)
    leave(edit plan, "Short back", (480, 300, 120), 2000, y, lie: on_edge)
  }

  plan
}
