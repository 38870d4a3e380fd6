import ../../testing/builders { fixture, van_with }
import ../../testing/vans { one_bench, two_benches, u_shape }
import ../measures { Outline }

fn sound(plan: Plan, thickness: Length = 120) -> List<Dressing> {
  all(plan, Foam(plan, thickness)).filter(it => it.faults.is_empty())
}

fn footprints(dressing: Dressing, thickness: Int) -> List<Rect> {
  dressing.rows.filter_map(row => {
    back = try row.back(0, row.length, row.lowest, thickness)
    (try back.spot(:day)).footprint(back.size)
  })
}

test "each bench has a cushion of its own size and name, and a lower one has thicker foam" {
  var plan = two_benches()
  plan.van.fixtures[1].height = 360
  plan.van.fixtures.push(Fixture { ..fixture(:seat, "Cab", 0, 0, 500, 600), height: 340 })
  expect sound(plan)[0].seats.map(it => "{it.name}: {it.size.text()}")
    == ["Right bench: 190 × 60 × 12 cm", "Left bench: 190 × 60 × 14 cm", "Cab: 60 × 50 × 12 cm"]
}

test "thin backs stand against the walls, unless the seats would then be too deep" {
  var plan = two_benches(platform: 400)
  expect footprints(sound(plan)[0], 100)
    == [Rect.at(700, 0, 1900, 100), Rect.at(700, 1700, 1900, 100)]
  plan.limits.most_depth = 490
  expect footprints(sound(plan)[0], 100)
    == [Rect.at(700, 20, 1900, 100), Rect.at(700, 1680, 1900, 100)]
}

test "a back that's thicker than its backrest shortens those that meet it" {
  expect sound(u_shape(), thickness: 140).map(it => it.rows.map(row => row.length))
    == [[1800, 1760, 1760]]
}

test "where benches or backrests overlap, either may have the corner" {
  plan = van_with([
    fixture(:seat, "Side", 700, 0, 1900, 600),
    fixture(:seat, "Rear", 2000, 0, 600, 1800),
    fixture(:backrest, "", 700, 0, 1900, 120),
    fixture(:backrest, "", 2480, 0, 120, 1800),
  ])

  expect sound(plan).map(it => (it.seats[0].size.length, it.rows[0].length))
    == [(1300, 1780), (1900, 1900), (1300, 1900), (1900, 1780)]
}

test "a back that stands on the floor is taller by the seat's height" {
  var plan = one_bench()
  plan.van.fixtures[0].outline = Outline { x: 700, y: 120, length: 1900, width: 500 }
  expect sound(plan)[0].rows.map(it => (it.lowest, it.tallest)) == [(780, 980)]
}
