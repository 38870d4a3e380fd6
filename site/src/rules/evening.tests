import ./bed
import ./cushion { Dimensions, Place, Spot }
import ./examples { Example }
import ./fit
import ./helpers { cushion_of, move, one_mattress, standing, stow }
import ./instructions
import ./plan { Piece }

fn said(plan: Plan) -> List<Text> {
  all = steps(plan)
  List.filled_by(all.size, at => instructions.describe(plan, all[..at], all[at]).text)
}

test "the dinette's back comes off before its seat slides, and goes down where the seat was" {
  expect said(Example.dinette.plan()) == [
    "Fetch Infill (E) from “Under the rear bench”, and set it aside.",
    "Set up the platform.",
    "Lay Infill (E) flat, across the van.",
    "Lift off Rear back (D), and set it aside.",
    "Slide Rear seat (B) 60 cm toward the front.",
    "Lay Front back (C) flat, across the van.",
    "Lay Rear back (D) flat, across the van.",
  ]
}

test "a back that stays is lifted while the seat under it is stowed" {
  var plan = Example.old_cushions.plan()
  for letter in [1, 3, 4] { plan.remove_cushion(letter) }

  move(edit plan, :night, 2, 700, 0, lie: standing)
  stow(edit plan, :night, 0)
  expect said(plan) == [
    "Lift off Right back (C), and set it aside.",
    "Stow Right seat (A) in “Over the cab”.",
    "Set up the platform.",
    "Stand Right back (C) on edge, along the van.",
  ]
}

test "a bed that lies wholly on a bench has no platform to set up" {
  plan = one_mattress(1200, bench: 350, platform: each(320, 350, 380))
  expect bed.passes(plan) and said(plan).is_empty()
}

// Few places, so that cushions are often in each other's way.
type Slot = Int where 0 <= it <= 3
type Where = lying(Slot) | upright(Slot) | in_locker

fn Where.place(self) -> Place {
  match self {
    :lying(slot) => :in_use(Spot { x: 700 + slot * 300, y: 0 })
    :upright(slot) => :in_use(Spot { x: 700 + slot * 300, y: 0, lie: standing })
    :in_locker => :stowed(0)
  }
}

fn clashes(plan: Plan, time: Time) -> Bool {
  fit.misfits(plan, time).any(it => it.fault is :overlaps(_))
}

// The other cushions that share some floor with this one, as the day view has them.
fn sharing(plan: Plan, letter: Letter) -> List<Piece> {
  own = plan.in_use(:day).first_where(it => it.cushion.letter == letter) else return []
  plan.in_use(:day).filter(it => it.cushion.letter != letter and it.rect().overlaps(own.rect()))
}

fn is_pinned(plan: Plan, letter: Letter) -> Bool {
  lies_flat(cushion_of(plan, letter), :day) and sharing(plan, letter).any(it => not it.is_flat())
}

test "acting the steps out makes the bed, and nothing is ever in the way" (
  places: List<(Where, Where)>,
) {
  var plan = Example.old_cushions.plan()
  for letter in 0..5 { plan.remove_cushion(letter) }

  size = Dimensions { length: 500, width: 400, thickness: 100 }
  for letter, (day, night) in places.first_items(26) {
    plan.put(Cushion { letter, name: "", size, day: day.place(), night: night.place() })
    if clashes(plan, :day) or clashes(plan, :night) { plan.remove_cushion(letter) }
  }

  // The day view of this copy is the van as it stands, and its locker is the pile that's set aside.
  var van = copy plan
  for step in steps(plan) {
    (:set_aside(letter) | :move(letter)) = step else continue
    expect not is_pinned(van, letter)
    cushion = cushion_of(van, letter)
    van.put(cushion.placed(:day, if step is :move(_) { cushion.night } else { :stowed(0) }))
    expect not clashes(van, :day) and not is_pinned(van, letter)
  }

  expect van.cushions.all(it => it.day == it.night)
  expect plan.cushions.all(it => steps(plan).count(step => step == :move(it.letter)) <= 1)
}
