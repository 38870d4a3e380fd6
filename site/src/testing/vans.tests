// Sample vans that have no cushions yet. plans.tests has those that do.
import ../rules/measures { Length }
import ../rules/plan { Plan }
import ./builders { add_locker, fixture, measured, van_with }

pub fn two_benches(platform: Length = 380) -> Plan {
  var plan = van_with([
    fixture(:seat, "Right bench", 700, 0, 1900, 600),
    fixture(:seat, "Left bench", 700, 1200, 1900, 600),
    fixture(:backrest, "Right backrest", 700, 0, 1900, 120),
    fixture(:backrest, "Left backrest", 700, 1680, 1900, 120),
  ])

  plan.van.platform.height = platform
  plan
}

// Its floor is 260 × 150 cm, so the aisle has room for only one of the backs.
pub fn narrow_van() -> Plan {
  var plan = van_with(
    [
      fixture(:seat, "Right bench", 700, 0, 1900, 600),
      fixture(:seat, "Left bench", 700, 900, 1900, 600),
      fixture(:backrest, "Right backrest", 700, 0, 1900, 120),
      fixture(:backrest, "Left backrest", 700, 1380, 1900, 120),
    ],
    bed_width: 1500,
    alan: 1200,
  )

  plan.van.width = 1500
  plan
}

pub fn one_bench() -> Plan {
  van_with(
    [fixture(:seat, "Bench", 700, 0, 1900, 600), fixture(:backrest, "Backrest", 700, 0, 1900, 120)],
    bed_width: 1400,
    alan: 1150,
  )
}

pub fn u_shape() -> Plan {
  var plan = van_with([
    fixture(:seat, "Rear bench", 2000, 0, 600, 1800),
    fixture(:seat, "Right bench", 700, 0, 1300, 600),
    fixture(:seat, "Left bench", 700, 1200, 1300, 600),
    fixture(:backrest, "Rear backrest", 2480, 0, 120, 1800),
    fixture(:backrest, "Right backrest", 700, 0, 1780, 120),
    fixture(:backrest, "Left backrest", 700, 1680, 1780, 120),
  ])

  add_locker(edit plan, 1800, 500, 300)
  plan
}

// Its rear backrest is 1 cm longer than the place beside its side bench.
pub fn l_with_a_long_backrest() -> Plan {
  var plan = measured(
    floor: (3150, 1740),
    platform: ((1190, 0, 1960, 1320), 420),
    benches: ((2500, 0, 650, 1320), (1190, 0, 1310, 650), 400),
    backrests: ((3020, 0, 130, 1320), (1190, 0, 1830, 130), 250),
    sleepers: (:front, 240, 1080),
  )
  add_locker(edit plan, 1250, 550, 400, free: :day_only)
  add_locker(edit plan, 800, 650, 400, free: :night_only)
  plan
}

// What's left of one of its backs is 2 cm shorter than the place beside its side bench.
pub fn l_with_a_short_back() -> Plan {
  var plan = measured(
    floor: (2620, 1850),
    platform: ((700, 0, 1920, 1770), 360),
    benches: ((700, 0, 1340, 580), (2040, 0, 580, 1770), 380),
    backrests: ((700, 0, 1800, 120), (2500, 0, 120, 1770), 280),
    sleepers: (:rear, 320, 1440),
  )
  add_locker(edit plan, 1800, 520, 250)
  plan
}
