// Sample plans that have cushions. vans.tests has those that have none.
import ../rules/cushion { Cushion, Dimensions, Place, Spot }
import ../rules/examples { Example }
import ../rules/measures { Length, Offset, Outline }
import ../rules/plan { Plan }
import ../rules/van { Fixture, Locker, Platform, Van }
import ./builders { add, add_locker, leave, measured, move, on_edge, turned, turned_on_edge }
import ./vans { narrow_van, two_benches, u_shape }

pub const cab_seats = Locker {
  name: "Cab seats",
  length: 1400,
  width: 600,
  height: 500,
  free: :night_only,
}

pub fn dinette_at(front: Length = 380, rear: Length = 380, platform: Length = 380) -> Plan {
  var plan = Example.dinette.plan()
  plan.van.fixtures[0].height = front
  plan.van.fixtures[1].height = rear
  plan.van.platform.height = platform
  plan
}

// The dinette with no kitchen, and a platform that stops where the rear bench begins. At night the
// rear seat B lies last, and reaches `beyond` the platform onto that bench.
pub fn reaching_the_rear_bench(bench: Length, beyond: Int, platform: Length = 1900) -> Plan {
  var plan = dinette_at(rear: bench)
  plan.van.fixtures.pop()
  plan.van.platform.outline = Outline { x: 2100 - platform, y: 0, length: platform, width: 1250 }
  for (letter, x) in [(4, 100), (2, 300), (3, 600), (0, 900), (1, 1500)] {
    move(edit plan, :night, letter, x + beyond, 0, lie: turned)
  }

  plan
}

pub fn with_wheel_box(x: Offset, height: Length) -> Plan {
  var plan = Example.dinette.plan()
  outline = Outline { x, y: 0, length: 300, width: 600 }
  plan.van.fixtures.push(Fixture { kind: :cupboard, name: "Wheel box", outline, height })
  plan
}

// Both seats stay, and the rest lie between them, with a join under both sleepers' hips.
pub fn dinette_with_a_join() -> Plan {
  var plan = Example.dinette.plan()
  for (letter, x) in [(1, 2100), (2, 1300), (4, 1600), (3, 1800)] {
    move(edit plan, :night, letter, x, 0, lie: turned)
  }

  plan
}

// A bed of 190 × 120 cm with a bench under one long side. One cushion covers it, day and night.
pub fn one_mattress(bench_width: Length, bench: Length, platform: Length) -> Plan {
  outline = Outline { x: 0, y: 0, length: 1900, width: 1200 }
  seat = Fixture {
    kind: :seat,
    name: "",
    outline: Outline { ..outline, width: bench_width },
    height: bench,
  }

  var plan = Plan(Van {
    length: 2600,
    width: 1800,
    platform: Platform { outline, height: platform },
    fixtures: [seat],
  })

  place = Place.in_use(Spot { x: 0, y: 0 })
  size = Dimensions { length: 1900, width: 1200, thickness: 100 }
  plan.put(Cushion { letter: 0, name: "Mattress", size, day: place, night: place })
  plan
}

// Two benches of 190 × 60 cm with their cushions A and B, and the infill C over the aisle at night.
pub fn across_the_aisle(platform: Length, infill: Length) -> Plan {
  bench = Outline { x: 0, y: 0, length: 1900, width: 600 }
  var plan = Plan(Van {
    length: 2600,
    width: 1800,
    platform: Platform { outline: Outline { ..bench, width: 1800 }, height: platform },
    fixtures: [bench, Outline { ..bench, y: 1200 }].map(outline => Fixture {
      kind: :seat,
      name: "",
      outline,
      height: 380,
    }),
  })

  plan.add_locker(Locker { name: "", length: 2000, width: 700, height: 300 })
  for it in copy plan.van.fixtures {
    place = Place.in_use(Spot { x: 0, y: it.outline.y })
    add(edit plan, "Seat", (1900, 600, 120), day: place, night: place)
  }

  add(edit plan, "Infill", (1900, 600, infill), night: :in_use(Spot { x: 0, y: 600 }))
  plan
}

// A bench that's 60 cm deep, with 125 cm of backrest. Its seat cushion is A, and its back cushion B
// stands on that from the front end. The bed is elsewhere, and both are stowed at night.
pub fn bench_with_back(bench_length: Length, back_length: Length) -> Plan {
  outline = Outline { x: 0, y: 0, length: bench_length, width: 600 }
  strip = Outline { x: 0, y: 0, length: 1250, width: 120 }
  var plan = Plan(Van {
    length: 3000,
    width: 1800,
    platform: Platform { outline: Outline { ..outline, y: 1200 }, height: 380 },
    fixtures: [
      Fixture { kind: :seat, name: "Bench", outline, height: 380 },
      Fixture { kind: :backrest, name: "", outline: strip, height: 280 },
    ],
  })

  plan.add_locker(Locker { name: "", length: 3000, width: 1000, height: 500 })
  add(edit plan, "Seat", (bench_length, 600, 120), day: :in_use(Spot { x: 0, y: 0 }))
  add(edit plan, "Back", (back_length, 300, 120), day: :in_use(Spot { x: 0, y: 0, lie: on_edge }))
  plan
}

pub fn two_benches_with_backs(second_back: Length) -> Plan {
  var plan = two_benches()
  leave(edit plan, "Right seat", (1900, 600, 120), 700, 0)
  leave(edit plan, "Left seat", (1900, 600, 120), 700, 1200)
  leave(edit plan, "Right back", (1900, 300, 120), 700, 0, lie: on_edge)
  leave(edit plan, "Left back", (1900, second_back, 120), 700, 1680, lie: on_edge)
  plan
}

// Its cushions are all still as they are by day.
pub fn narrow_van_with_cushions() -> Plan {
  var plan = narrow_van()
  plan.add_locker(Locker {
    name: "Under the bench",
    length: 1950,
    width: 500,
    height: 200,
    free: :day_only,
  })

  plan.add_locker(Locker { ..plan.lockers[0], name: "Cab seats", free: :night_only })
  leave(edit plan, "Right seat", (1900, 600, 120), 700, 0)
  leave(edit plan, "Left seat", (1900, 600, 120), 700, 900)
  leave(edit plan, "Right back", (1900, 300, 120), 700, 0, lie: on_edge)
  leave(edit plan, "Left back", (1900, 300, 120), 700, 1380, lie: on_edge)
  plan
}

pub fn u_with_cushions() -> Plan {
  var plan = u_shape()
  leave(edit plan, "Rear seat", (600, 1800, 120), 2000, 0)
  leave(edit plan, "Right seat", (1300, 600, 120), 700, 0)
  leave(edit plan, "Left seat", (1300, 600, 120), 700, 1200)
  leave(edit plan, "Rear back", (1800, 300, 120), 2480, 0, lie: turned_on_edge)
  for y in [0, 1680] {
    leave(edit plan, "Long back", (1300, 300, 120), 700, y, lie: on_edge)
    leave(edit plan, "Short back", (480, 300, 120), 2000, y, lie: on_edge)
  }

  plan
}

// The long back C lies between the seats at night. The other back is in pieces of these lengths,
// which are then in the first locker.
pub fn with_short_backs(lengths: [Length]) -> Plan {
  var plan = measured(
    floor: (2700, 1610),
    platform: ((740, 0, 1960, 1610), 400),
    benches: ((740, 0, 1960, 660), (740, 1050, 1960, 560), 400),
    backrests: ((740, 0, 1960, 110), (740, 1500, 1960, 110), 370),
    sleepers: (:front, 340, 1370),
  )
  add_locker(edit plan, 650, 600, 350, free: :night_only)
  add_locker(edit plan, 900, 550, 250, free: :day_only)
  leave(edit plan, "Right seat", (1960, 660, 120), 740, 0)
  leave(edit plan, "Left seat", (1960, 560, 120), 740, 1050)
  leave(edit plan, "Long back", (1960, 390, 120), 740, 0, lie: on_edge)
  move(edit plan, :night, 2, 740, 660)
  for at, length in lengths {
    spot = Spot { x: 740 + lengths[..at].sum(it => Int(it)), y: 1490, lie: on_edge }
    add(edit plan, "Short back", (length, 370, 120), day: :in_use(spot))
  }

  plan
}

// The short backs only just go into their locker.
pub fn with_six_tight_backs() -> Plan { with_short_backs([327, 327, 327, 327, 326, 326]) }

// With gaps of up to 10 cm, its cushions make very many beds. The lockers have room only for
// those that leave the three short backs where they're stowed.
pub fn with_many_loose_beds() -> Plan {
  var plan = measured(
    floor: (2600, 1900),
    platform: ((0, 0, 1980, 1700), 380),
    benches: ((0, 0, 1916, 620), (0, 1080, 1937, 620), 380),
    backrests: ((0, 0, 1878, 120), (0, 1580, 1980, 120), 360),
    sleepers: (:rear, 340, 1370),
  )
  plan.limits.gap = 100
  add_locker(edit plan, 870, 370, 150)
  add_locker(edit plan, 910, 370, 120)
  add_locker(edit plan, 660, 100, 120)
  leave(edit plan, "Right seat", (1916, 620, 120), 0, 0)
  leave(edit plan, "Left seat", (1937, 620, 120), 0, 1080)
  for (x, length, locker) in [(0, 100, 2), (100, 868, 0), (968, 910, 1)] {
    day = Place.in_use(Spot { x, y: 0, lie: on_edge })
    add(edit plan, "Short back", (length, 360, 120), day: day, night: :stowed(locker))
  }

  leave(edit plan, "Long back", (1980, 360, 120), 0, 1580, lie: on_edge)
  for locker in 0..3 {
    add(edit plan, "Infill", (660, 100, 120), day: :stowed(locker), night: plan.cushions[0].night)
  }

  plan
}
