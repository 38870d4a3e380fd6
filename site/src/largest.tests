import test_tabs { css }
import ./rules/cushion { Cushion, Dimensions, Spot }
import ./rules/examples { Example }
import ./rules/van { Locker }
import ./testing/page { drag, footprint, open_laptop, store_plan }

with test_tabs

test "26 cushions that leave many gaps, and can't quite be packed, are planned to the end" {
  var plan = Example.old_cushions.plan()
  plan.set_locker(0, Locker { name: "Cube", length: 890, width: 890, height: 430 })
  for letter in 0..26 {
    size = Dimensions { length: 300 + letter, width: 300, thickness: 120 }
    spot = Spot { x: 700 + letter % 5 * 370, y: letter / 5 * 300 }
    plan.put(Cushion { letter, name: "", size, day: :stowed(0), night: :in_use(spot) })
  }

  tab = open_laptop()
  store_plan(tab, plan)
  expect tab.is_visible("What's stowed doesn't fit")
  drag(tab, "night", (850, 150), (300, 900))
  expect footprint(tab, "night", "A") != "700 0 300 300"
  tab.click("Evening")
  expect tab.count(css(".steps li")) == 26 + 1 + 26
  tab.click("Order")
  expect tab.count(css(".swatch")) == 26 * 6
}
