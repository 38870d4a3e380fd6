import ../testing/builders { add, move, on_edge, resize, stow, turned_on_edge }
import ../testing/generated { AnyPlan }
import ../testing/plans { across_the_aisle, bench_with_back, dinette_at, one_mattress }
import ../testing/readings { findings_in_words }
import ./choices { HeadEnd, Sleeper }
import ./cushion { Spot }
import ./examples { Example }
import ./geometry { Rect }
import ./measures { Outline }
import ./van { Fixture }

test "the old cushions make good seats and a poor bed" {
  plan = Example.old_cushions.plan()
  expect findings_in_words(plan, :day).is_empty()
  expect findings_in_words(plan, :night) == [
    "There's a gap of 12 × 30 cm in the bed.",
    "The top is uneven by 2 cm: Left back (D) is 2 cm low.",
    "Alan's hips are on a join, across Left seat (B) and Left back (D).",
  ]
}

test "the dinette passes every check" {
  expect Review(Example.dinette.plan(), each(Time.day, Time.night)).checks
    .all(it => it.verdict is :good)
}

test "a table that's too high is worded as one that's too low is" {
  expect findings_in_words(dinette_at(platform: 400), :night)
    == ["The top is uneven by 2 cm: Rear seat (B) is 2 cm high and Infill (E) is 2 cm high."]
  expect findings_in_words(dinette_at(platform: 360), :night)
    == ["The top is uneven by 2 cm: Rear seat (B) is 2 cm low and Infill (E) is 2 cm low."]
}

test "a high table passes at the limit, and fails a millimetre over" {
  expect faults(dinette_at(platform: 385)).is_empty()
  expect findings_in_words(dinette_at(platform: 386), :night)
    == ["The top is uneven by 0.6 cm: Rear seat (B) is 0.6 cm high and Infill (E) is 0.6 cm high."]
}

test "low benches need a low table" {
  expect findings_in_words(dinette_at(front: 350, rear: 350), :night)
    == ["The top is uneven by 3 cm: Rear seat (B) is 3 cm high and Infill (E) is 3 cm high."]
  expect faults(dinette_at(front: 350, rear: 350, platform: 350)).is_empty()
}

test "one low bench needs thicker foam" {
  var plan = dinette_at(front: 360)
  expect findings_in_words(plan, :night)
    == ["The top is uneven by 2 cm: Front seat (A) is 2 cm low."]
  resize(edit plan, 0, :thickness, 140)
  expect faults(plan).is_empty()
}

test "of a cushion that lies across a bench and higher boards, the part on the boards is marked" {
  plan = one_mattress(700, bench: 380, platform: 400)
  expect findings_in_words(plan, :night)
    == ["The top is uneven by 2 cm: part of Mattress (A) is 2 cm high."]
  expect Review(plan, :night).marks()
    == [Mark { kind: :step, rect: Rect.at(0, 700, 1900, 500), label: "2 cm high" }]
}

test "where two benches of one height overlap, that part of the bed counts once" {
  var plan = one_mattress(500, bench: 380, platform: 400)
  plan.van.fixtures.push(plan.van.fixtures[0])
  expect Review(plan, :night).marks()
    == [Mark { kind: :step, rect: Rect.at(0, 0, 1900, 500), label: "2 cm low" }]
}

test "each limit for comfort is held to" {
  var plan = Example.old_cushions.plan()
  resize(edit plan, 0, :thickness, 70)
  resize(edit plan, 2, :thickness, 190)
  resize(edit plan, 2, :width, 270)
  resize(edit plan, 1, :thickness, 160)
  resize(edit plan, 3, :length, 1200)
  expect findings_in_words(plan, :day) == [
    "Right bench has only 7 cm of foam, and you want at least 8.",
    "Right bench is 41 cm deep, and you want 42 to 58.",
    "Left bench is 54 cm high, and you want 40 to 53.",
    "Right backrest rises only 27 cm above the seat, and you want 28.",
    "There's a gap of 10 cm along Left backrest.",
  ]
}

test "a seat of two thicknesses is uneven" {
  var plan = Example.old_cushions.plan()
  resize(edit plan, 1, :length, 1420)
  resize(edit plan, 4, :width, 600)
  resize(edit plan, 4, :thickness, 100)
  move(edit plan, :day, 4, 2120, 1200)
  expect findings_in_words(plan, :day) == ["Left bench is uneven by 2 cm."]
}

test "a seat that runs on to a higher bench is uneven, unless thinner foam makes up for it" {
  var plan = Example.old_cushions.plan()
  corner = Outline { x: 700, y: 1200, length: 600, width: 600 }
  plan.van.fixtures.push(Fixture { kind: :seat, name: "Corner", outline: corner, height: 400 })
  resize(edit plan, 3, :width, 320)
  expect findings_in_words(plan, :day) == ["Left bench is uneven by 2 cm."]

  resize(edit plan, 1, :length, 1300)
  move(edit plan, :day, 1, 1300, 1200)
  resize(edit plan, 4, :length, 600)
  resize(edit plan, 4, :width, 600)
  resize(edit plan, 4, :thickness, 100)
  move(edit plan, :day, 4, 700, 1200)
  expect findings_in_words(plan, :day).is_empty()
}

test "a bench is held to its depth at each of the backrests along it" {
  var plan = Example.old_cushions.plan()
  strip = Outline { x: 700, y: 1700, length: 600, width: 100 }
  plan.van.fixtures.push(Fixture { kind: :backrest, name: "Short", outline: strip, height: 280 })
  resize(edit plan, 4, :length, 600)
  resize(edit plan, 4, :thickness, 250)
  move(edit plan, :day, 4, 700, 1550, lie: on_edge)
  expect findings_in_words(plan, :day) == ["Left bench is 35 to 50 cm deep, and you want 42 to 58."]
}

test "a corner seat is measured from the backrest along it, whichever is drawn first" {
  var plan = bench_with_back(1900, back_length: 1780)
  plan.van.fixtures[1].outline = Outline { x: 120, y: 0, length: 1780, width: 120 }
  move(edit plan, :day, 1, 120, 0, lie: on_edge)

  outline = Outline { x: 0, y: 0, length: 120, width: 600 }
  plan.van.fixtures.insert(each(1, 2), Fixture {
    kind: :backrest,
    name: "End",
    outline,
    height: 280,
  })

  spot = Spot { x: 0, y: 0, lie: turned_on_edge }
  add(edit plan, "End", (600, 300, 120), day: :in_use(spot))
  expect titles(plan, :day) == ["The seats are comfortable"]
  expect Review(plan, :day).checks[0].notes == ["Bench: 50 cm high and 48 cm deep."]
}

test "a bench with no backrest is held to the least depth" {
  var plan = one_mattress(150, bench: 380, platform: 380)
  resize(edit plan, 0, :width, 150)
  expect findings_in_words(plan, :day) == ["Seat is only 15 cm deep, and you want at least 42."]
  plan.limits.least_depth = 150
  expect findings_in_words(plan, :day).is_empty()
}

test "a back cushion that only catches the edge of the seat cushion isn't taken to stand on it" {
  var plan = Example.old_cushions.plan()
  resize(edit plan, 0, :width, 480)
  move(edit plan, :day, 0, 700, 120)
  expect findings_in_words(plan, :day)
    == ["Right backrest rises only 18 cm above the seat, and you want 28."]

  resize(edit plan, 2, :thickness, each(121, 140))
  expect findings_in_words(plan, :day)
    == ["Right back (C) would topple off the edge that it stands on."]
}

fn titles(plan: Plan, time: Time) -> List<Text> { Review(plan, time).checks.map(it => it.title) }

test "a back cushion may stick out past its bench by the gap limit and no more" {
  expect titles(bench_with_back(1250, back_length: 1260), :day) == ["The seats are comfortable"]
  expect titles(bench_with_back(1250, back_length: 1261), :day) == ["The seats need work"]

  plan = bench_with_back(1250, back_length: 1800)
  expect findings_in_words(plan, :day)
    == ["Back (B) sticks out 55 cm, where there's no seat or backrest."]
  expect Review(plan, :day).marks() == [Mark { kind: :misfit, rect: Rect.at(1250, 0, 550, 120) }]
}

test "a back cushion may be longer than its backrest, if it's over the bench all the way" {
  expect titles(bench_with_back(1900, back_length: 1800), :day) == ["The seats are comfortable"]
}

test "a level bed doesn't pass with too little foam over a high table" {
  plan = across_the_aisle(platform: 490, infill: 10)
  expect faults(plan) == ["the bed doesn't pass"]
  expect findings_in_words(plan, :night)
    == ["Infill (C) is only 1 cm thick, and you want at least 8."]
  expect Review(plan, :night).marks() == [Mark { kind: :misfit, rect: Rect.at(0, 600, 1900, 600) }]
  expect findings_in_words(across_the_aisle(platform: 421, infill: 79), :night)
    == ["Infill (C) is only 7.9 cm thick, and you want at least 8."]
}

test "the bed passes with exactly the least foam, however thin a stowed cushion is" {
  var plan = across_the_aisle(platform: 420, infill: 80)
  expect faults(plan).is_empty()
  add(edit plan, "Spare", (500, 500, 10))
  expect faults(plan).is_empty()
}

test "of two cushions in a locker, it's the one that's too long that is named" {
  var plan = Example.old_cushions.plan()
  stow(edit plan, :day, 3)
  resize(edit plan, 3, :length, 1100)
  resize(edit plan, 4, :length, 1101)
  expect findings_in_words(plan, :day).last()
    == "Infill (E) is too big for Over the cab, which is 110 × 50 × 25 cm."
}

test "a cushion that's too long for its locker is named" {
  var plan = Example.old_cushions.plan()
  stow(edit plan, :day, 3)
  expect findings_in_words(plan, :day) == [
    "Left backrest has no cushion.",
    "Left back (D) is too big for Over the cab, which is 110 × 50 × 25 cm.",
  ]
}

test "a sleeper who is taller than the bed is told so" {
  var plan = Example.dinette.plan()
  plan.sleepers[1].height = 1951
  expect findings_in_words(plan, :night) == ["Alan hangs over the edge of the bed."]
}

test "someone who lies between two sleepers is said to overlap both" {
  var plan = Example.dinette.plan()
  plan.sleepers.push(Sleeper { name: "Sam", height: 1700, across: 620 })
  expect findings_in_words(plan, :night)
    == ["Sam overlaps Jean and Alan, as each takes 46 cm across the bed."]
}

test "two children can lie head to toe in one line, and are checked even on a bare platform" {
  var plan = Example.empty.plan()
  plan.head_end = each(HeadEnd.front, :rear, :right, :left)
  child = Sleeper { name: "Kim", height: 800, across: 400, headroom: 0 }
  plan.sleepers = [child, Sleeper { ..child, name: "Lee", headroom: 800 }]
  expect titles(plan, :night)[1] == "Hips aren't checked"
  plan.sleepers[1].headroom = 799
  expect titles(plan, :night)[1] == "Someone won't sleep well"
  expect findings_in_words(plan, :night)[1..]
    == ["Lee overlaps Kim, as each takes 46 cm across the bed."]
}

test "any plan that can be saved is reviewed, and a check that fails says why" (
  given: AnyPlan,
  time: Time,
) {
  for check in Review(given.plan(), time).checks {
    expect (check.verdict is :bad) == not check.findings.is_empty()
  }
}
