import ../../testing/builders { add_locker, endless }
import ../../testing/vans { one_bench }
import ../plan { Plan }
import ../review
import ./dressing
import ./new_cushions { furnished }

// Makes cushions for a van with one bench, whose seat stays where it is.
fn made(plan: Plan, placements: [Placement], saves_room: Bool = false) -> List<Text>? {
  foam = Foam(plan, 120)
  pattern = Pattern {
    dressing: dressing.all(plan, foam)[0],
    sources: [:row(0)],
    ground: Ground(plan),
    foam,
  }

  var dividers = Dividers(plan.lockers), effort = endless(:usual)
  cushions = try pattern.cushions(placements, saves_room, edit dividers, edit effort)
  expect review.faults(try furnished(plan, cushions)).is_empty()
  cushions.map(it => "{it.name}: {it.size.text()}")
}

fn placement(supply: Int?, x: Int, y: Int, length: Int, width: Int) -> Placement {
  Placement { supply, rect: Rect.at(x, y, length, width), along: :x }
}

test "an infill is divided to fit the locker by day" {
  var plan = one_bench()
  placements = [placement(none, 700, 600, 1900, 320), placement(0, 700, 920, 1900, 480)]
  expect made(plan, placements) is none
  add_locker(edit plan, 1000, 450, 250)
  expect made(plan, placements) == some([
    "Bench: 190 × 60 × 12 cm",
    "Backrest: 190 × 48 × 12 cm",
    "Infill: 95 × 32 × 12 cm",
    "Infill: 95 × 32 × 12 cm",
  ])
}

test "the part of a back that isn't slept on keeps the chosen thickness, and is stowed" {
  var plan = one_bench()
  plan.sleepers = []
  plan.van.platform.height = 400
  plan.van.platform.outline.length = 700
  plan.van.platform.outline.width = 1000
  add_locker(edit plan, 600, 450, 250)
  expect made(plan, [placement(0, 700, 600, 700, 400)])?.last() == "Backrest: 120 × 40 × 12 cm"
  plan.van.platform.outline.x = 1900
  expect made(plan, [placement(0, 1900, 600, 700, 400)], saves_room: true) == some([
    "Bench: 190 × 60 × 12 cm",
    "Backrest: 70 × 40 × 10 cm",
    "Backrest: 60 × 28 × 12 cm",
    "Backrest: 60 × 28 × 12 cm",
  ])
}
