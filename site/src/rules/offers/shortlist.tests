import ../../testing/builders { add, cushion_of, move, turned }
import ../cushion { Letter }
import ../examples { Example }

// The dinette, with its cushions in this order from the front of the bed.
fn laid(order: [Letter]) -> Plan {
  var plan = Example.dinette.plan(), x = 700
  for letter in order {
    move(edit plan, :night, letter, x, 0, lie: turned)
    x += cushion_of(plan, letter).size.width
  }

  plan
}

fn kept(plans: [Plan]) -> List<Plan> {
  var shortlist = Shortlist()
  for plan in plans { shortlist.add(plan) }

  shortlist.plans
}

test "the three with the fewest cushions are kept, and then those that move the fewest" {
  (three, four, five) = (laid([0, 2, 4, 3, 1]), laid([0, 4, 1, 2, 3]), laid([4, 0, 1, 2, 3]))
  var larger = laid([0, 4, 2, 3, 1])
  add(edit larger, "Spare", (300, 300, 100))
  expect [three, four, five, larger].map(it => (it.cushions.size, moved_count(it)))
    == [(5, 3), (5, 4), (5, 5), (6, 3)]
  expect kept([larger, five, three, four]) == [three, four, five]
  expect kept([larger, five]) == [five, larger]
}

test "of two that only swap cushions of the same size, the one that moves fewer is kept" {
  (plain, swapped) = (laid([0, 2, 4, 3, 1]), laid([1, 3, 4, 2, 0]))
  expect kept([plain, swapped]) == [plain] and kept([swapped, plain]) == [plain]
}
