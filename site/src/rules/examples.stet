// Plans to start from.
import ./choices { Sleeper }
import ./cushion { Cushion, Dimensions, Lie, Place, Spot }
import ./measures { Length, Offset, Outline }
import ./plan { Plan }
import ./van { Fixture, Kind, Locker, Platform, Van }

pub table Example | label: Str {
  old_cushions    | "two benches with old cushions"
  dinette         | "a dinette that works"
  empty           | "an empty van"
}

pub fn Example.plan(self) -> Plan {
  match self {
    :old_cushions => two_benches()
    :dinette => dinette()
    :empty => empty_van()
  }
}

// It has one of each fault that the page is there to expose: a gap, a step and a join under a hip.
fn two_benches() -> Plan {
  var plan = Plan(Van {
    length: 2600,
    width: 1800,
    platform: Platform { outline: outline(700, 0, 1900, 1800), height: 380 },
    fixtures: [
      fixture(:seat, "Right bench", outline(700, 0, 1900, 600)),
      fixture(:seat, "Left bench", outline(700, 1200, 1900, 600)),
      fixture(:backrest, "Right backrest", outline(700, 0, 1900, 100)),
      fixture(:backrest, "Left backrest", outline(1300, 1700, 1300, 100)),
      fixture(:cupboard, "Kitchen", outline(0, 0, 700, 550)),
    ],
  })

  plan.add_locker(Locker { name: "Over the cab", length: 1100, width: 500, height: 250 })
  add(edit plan, "Right seat", size(1900, 600, 120), flat(700, 0), flat(700, 0))
  add(edit plan, "Left seat", size(1900, 600, 120), flat(700, 1200), flat(700, 1200))
  add(edit plan, "Right back", size(1900, 300, 120), standing(700, 0), flat(700, 600))
  add(edit plan, "Left back", size(1300, 300, 100), standing(1300, 1700), flat(1300, 900))
  add(edit plan, "Infill", size(480, 300, 120), :stowed(0), flat(700, 900))
  plan.sleepers = [
    Sleeper { name: "Jean", height: 1640, across: 330 },
    Sleeper { name: "Alan", height: 1780, across: 1300 },
  ]
  plan
}

fn dinette() -> Plan {
  var plan = Plan(Van {
    length: 2700,
    width: 1800,
    platform: Platform { outline: outline(700, 0, 2000, 1250), height: 380 },
    fixtures: [
      fixture(:seat, "Front bench", outline(700, 0, 600, 1250)),
      fixture(:seat, "Rear bench", outline(2100, 0, 600, 1250)),
      fixture(:backrest, "Front backrest", outline(700, 0, 120, 1250)),
      fixture(:backrest, "Rear backrest", outline(2580, 0, 120, 1250)),
      fixture(:cupboard, "Kitchen", outline(0, 0, 700, 600)),
    ],
  })

  plan.add_locker(Locker { name: "Under the rear bench", length: 1300, width: 450, height: 300 })
  add(edit plan, "Front seat", size(1250, 600, 120), turned(flat(700, 0)), turned(flat(700, 0)))
  add(edit plan, "Rear seat", size(1250, 600, 120), turned(flat(2100, 0)), turned(flat(1500, 0)))
  add(
    edit plan,
    "Front back",
    size(1250, 300, 120),
    turned(standing(700, 0)),
    turned(flat(2100, 0)),
  )
  add(
    edit plan,
    "Rear back",
    size(1250, 300, 120),
    turned(standing(2580, 0)),
    turned(flat(2400, 0)),
  )
  add(edit plan, "Infill", size(1250, 200, 120), :stowed(0), turned(flat(1300, 0)))
  plan.sleepers = [
    Sleeper { name: "Jean", height: 1640, across: 320 },
    Sleeper { name: "Alan", height: 1780, across: 920 },
  ]
  plan
}

fn empty_van() -> Plan {
  platform = Platform { outline: outline(1000, 0, 1900, 1750), height: 380 }
  Plan(Van { length: 2900, width: 1750, platform, fixtures: [] })
}

fn outline(x: Offset, y: Offset, length: Length, width: Length) -> Outline {
  Outline { x, y, length, width }
}

fn fixture(kind: Kind, name: Str, outline: Outline) -> Fixture {
  Fixture { kind, name, outline, height: kind.usual_height }
}

fn size(length: Length, width: Length, thickness: Length) -> Dimensions {
  Dimensions { length, width, thickness }
}

fn flat(x: Offset, y: Offset) -> Place { :in_use(Spot { x, y }) }

fn standing(x: Offset, y: Offset) -> Place { :in_use(Spot { x, y, lie: Lie { pose: :on_edge } }) }

fn turned(place: Place) -> Place {
  :in_use(spot) = place else return place
  :in_use(Spot { ..spot, lie: Lie { ..spot.lie, is_turned: true } })
}

fn add(edit plan: Plan, name: Str, size: Dimensions, day: Place, night: Place) {
  letter = plan.free_letter() else panic("an example has too many cushions")
  plan.put(Cushion { letter, name, size, day, night })
}
