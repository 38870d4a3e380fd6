import test_tabs { css }
import ./testing/page { drawn_at, enter, findings, open_with }
import ./testing/plans { dinette_at, one_mattress, reaching_the_rear_bench, with_wheel_box }

with test_tabs

test "a table that rests on the benches' edges is marked, warned of and mended" {
  tab = open_with(dinette_at())
  tab.click("Van")
  tab.click("Sleeping platform")
  expect tab.screen().contains("on its top, whether that's higher or lower")
  enter(tab, "Platform height", "40")
  for stage in ["Evening", "Order"] {
    tab.click(stage)
    expect tab.is_visible("This plan isn't ready: the bed doesn't pass.")
  }

  tab.click("See why")
  expect findings(tab, "night")
    == ["The top is uneven by 2 cm: Rear seat (B) is 2 cm high and Infill (E) is 2 cm high."]
  expect tab.texts(css(".night .tag.step")) == ["2 cm high", "2 cm high"]
  tab.click("Make Rear seat (B) 10 cm thick and Infill (E) 10 cm thick")
  expect tab.is_visible("The bed passes")
  tab.click("Order")
  expect tab.count(css(".caution")) == 0
}

test "a saved plan whose boards are higher than its bench opens with the boards marked" {
  tab = open_with(one_mattress(700, bench: 380, platform: 400))
  expect tab.is_visible("The bed doesn't pass")
  expect drawn_at(tab, ".night .mark.step") == "0 700 1900 500"
}

test "a bed that lies wholly on a low bench takes no steps" {
  tab = open_with(one_mattress(1200, bench: 350, platform: 380))
  expect tab.is_visible("The bed passes")
  tab.click("Evening")
  expect tab.is_visible("Every evening, in 0 steps") and tab.count(css(".scene .timber")) == 1
}

test "an end that's propped on a bench beyond the platform is marked, and the order warns of it" {
  tab = open_with(reaching_the_rear_bench(410, beyond: 100))
  expect findings(tab, "night")[0]
    == "The top is uneven by 3 cm: part of Rear seat (B) is 3 cm high."
  expect drawn_at(tab, ".night .mark.step") == "2100 0 100 1250"
  expect tab.texts(css(".night .tag.step")) == ["3 cm high"]
  tab.click("Order")
  expect tab.is_visible("This plan isn't ready: the bed doesn't pass.")
}

test "a cupboard's panel says when it's in the way, and its height decides" {
  tab = open_with(with_wheel_box(1400, height: 381))
  expect findings(tab, "night").size == 2
  tab.click("Van")
  tab.click("Wheel box")
  expect tab.screen().contains("is no higher than that, it's in no cushion's way")
  enter(tab, "Height", "38")
  tab.click("Cushions")
  expect tab.is_visible("The bed passes")
}
