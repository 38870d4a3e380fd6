import test_tabs { css }
import ./rules/examples { Example }
import ./testing/page {
  drag, drawn_at, enter, findings, line_at, open_laptop, open_with, store_plan,
}

with test_tabs

const alans_hips = "Alan's hips are on a join, across Left seat (B) and Left back (D)."

test "dragging a sleeper by the head takes their hips off the join" {
  tab = open_laptop()
  expect findings(tab, "night").has(alans_hips)
  expect drawn_at(tab, ".hips.on-join") == "1546 1120 300 360"
  expect line_at(tab, ".mark.join:last-of-type") == "1546 1200 1846 1200"
  drag(tab, "night", (2430, 1300), (2430, 1450))
  expect tab.is_visible("No join is under anyone's hips") and tab.count(css(".mark.join")) == 0
}

test "a cut that falls under a sleeper's hips is exposed, unless they're tall enough to miss it" {
  tab = open_laptop()
  tab.focus("Right seat (A) by day")
  tab.click("Half length")
  jeans_hips = "Jean's hips are on a join, across Right seat (A) and Right seat (F)."
  expect findings(tab, "night").has(jeans_hips)

  tab.focus("Jean on the bed")
  enter(tab, "Height", "150")
  expect not findings(tab, "night").has(jeans_hips)
}

test "sleepers are added, turned and deleted" {
  tab = open_laptop()
  tab.type("Heads toward", "The right side")
  expect findings(tab, "night").has("Alan hangs over the edge of the bed.")
  for name in ["Alan", "Jean"] {
    tab.focus("{name} on the bed")
    tab.press("delete")
  }

  expect tab.is_visible("Hips aren't checked")
  tab.click("Add a sleeper")
  expect tab.value("Name") == "Sleeper 1" and tab.count(css(".sleeper")) == 1
}

test "two sleepers may touch, but if they overlap the plan isn't ready, though the bed passes" {
  tab = open_laptop()
  store_plan(tab, Example.dinette.plan())
  tab.focus("Alan on the bed")
  enter(tab, "Spine from the side", "78")
  tab.click("Order")
  expect tab.count(css(".caution")) == 0

  tab.click("Cushions")
  tab.focus("Alan on the bed")
  enter(tab, "Spine from the side", "77.9")
  expect tab.texts(css(".night .check h3")) == ["The bed passes", "Someone won't sleep well"]
  expect findings(tab, "night") == ["Alan overlaps Jean, as each takes 46 cm across the bed."]
  tab.click("Order")
  expect tab.is_visible("This plan isn't ready: someone won't sleep well.")
}

test "a plan with no sleepers is ready, and a third sleeper is put between the first two" {
  tab = open_with(Example.dinette.plan())
  for name in ["Alan", "Jean"] {
    tab.focus("{name} on the bed")
    tab.press("delete")
  }

  expect tab.texts(css(".night .check h3")) == ["The bed passes", "Hips aren't checked"]
  tab.click("Order")
  expect tab.count(css(".caution")) == 0

  tab.click("Cushions")
  for spine in ["31.2", "93.7", "62.5"] {
    tab.click("Add a sleeper")
    expect tab.value("Spine from the side") == spine
    tab.click("Done")
  }

  expect findings(tab, "night")
    == ["Sleeper 3 overlaps Sleeper 1 and Sleeper 2, as each takes 46 cm across the bed."]
}
