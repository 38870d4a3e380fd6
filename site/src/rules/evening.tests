import ../testing/builders { move, on_edge, resize, stow, turned }
import ../testing/plans { dinette_at, one_mattress }
import ../testing/readings { steps_in_words }
import ./bed
import ./examples { Example }
import ./review

test "the dinette's back comes off before its seat slides, and goes down where the seat was" {
  expect steps_in_words(Example.dinette.plan()) == [
    "Fetch Infill (E) from “Under the rear bench”, and set it aside.",
    "Set up the platform.",
    "Lay Infill (E) flat, across the van.",
    "Lift off Rear back (D), and set it aside.",
    "Slide Rear seat (B) 60 cm toward the front.",
    "Lay Front back (C) flat, across the van.",
    "Lay Rear back (D) flat, across the van.",
  ]
}

test "a back that stays is lifted while the seat under it is stowed" {
  var plan = Example.old_cushions.plan()
  for letter in [1, 3, 4] { plan.remove_cushion(letter) }

  move(edit plan, :night, 2, 700, 0, lie: on_edge)
  stow(edit plan, :night, 0)
  expect steps_in_words(plan) == [
    "Lift off Right back (C), and set it aside.",
    "Stow Right seat (A) in “Over the cab”.",
    "Set up the platform.",
    "Stand Right back (C) on edge, along the van.",
  ]
}

test "a bed that lies wholly on a bench has no platform to set up" {
  plan = one_mattress(1200, bench: 350, platform: each(320, 350, 380))
  expect bed.passes(plan) and steps_in_words(plan).is_empty()
}

test "a seat that overhangs where higher boards go is lifted, with the back that stands on it" {
  var plan = dinette_at(platform: each(379, 380, 381))
  resize(edit plan, 0, :width, 610)
  resize(edit plan, 4, :width, 190)
  move(edit plan, :night, 4, 1310, 0, lie: turned)
  expect review.faults(plan).is_empty()

  before_boards = steps_in_words(plan)[1..steps_in_words(plan).find("Set up the platform.") else 0]
  expect before_boards
    == if plan.van.platform.height > 380 {
      ["Lift off Front back (C), and set it aside.", "Lift off Front seat (A), and set it aside."]
    } else {
      []
    }
}

test "a back that stands on the floor between the benches is lifted before the boards go in" {
  var plan = Example.old_cushions.plan()
  move(edit plan, :day, 2, 700, 600, lie: on_edge)
  expect steps_in_words(plan)[1..3]
    == ["Lift off Right back (C), and set it aside.", "Set up the platform."]
}

test "a seat isn't slid into the edge of a higher table" {
  expect steps_in_words(dinette_at(platform: each(360, 380)))[4]
    == "Slide Rear seat (B) 60 cm toward the front."
  expect steps_in_words(dinette_at(platform: 381))[4] == "Lay Rear seat (B) flat, across the van."
}

test "a seat is slid only while no other cushion lies in its path" {
  var plan = Example.dinette.plan()
  for letter in [2, 3, 4] { plan.remove_cushion(letter) }

  resize(edit plan, 1, :width, 300)
  move(edit plan, :night, 0, 1000, 0, lie: turned)
  move(edit plan, :night, 1, 700, 0, lie: turned)
  expect steps_in_words(plan)[1..]
    == ["Slide Front seat (A) 30 cm toward the rear.", "Lay Rear seat (B) flat, across the van."]
}

test "a seat is slid to the other bench only if there are boards between them" {
  var plan = Example.old_cushions.plan()
  for letter in [1, 2, 3, 4] { plan.remove_cushion(letter) }

  move(edit plan, :night, 0, 700, 1200)
  expect steps_in_words(plan)
    == ["Set up the platform.", "Slide Right seat (A) 120 cm toward the left side."]

  plan.van.platform.outline = plan.van.fixtures[1].outline
  expect bed.passes(plan) and steps_in_words(plan) == ["Lay Right seat (A) flat, along the van."]
}
