// The example in README.md, step by step. If this has to change, so does that.
import test_tabs { css, open_tab }
import ./testing/page { choose, findings }

with test_tabs

test "the example goes from the opening van to a ready order" {
  tab = open_tab("/")
  if each(false, true) { choose(tab, "Start from two benches with old cushions") }
  expect tab.is_visible("The seats are comfortable")
  expect findings(tab, "night") == [
    "There's a gap of 12 × 30 cm in the bed.",
    "The top is uneven by 2 cm: Left back (D) is 2 cm low.",
    "Alan's hips are on a join, across Left seat (B) and Left back (D).",
  ]

  tab.click("Make Infill (E) 60 cm long")
  tab.click("Make Left back (D) 12 cm thick")
  expect tab.is_visible("The bed passes")
  expect findings(tab, "night")
    == ["Alan's hips are on a join, across Left seat (B) and Left back (D)."]
  tab.click("Move Alan 8 cm over")
  expect tab.is_visible("No join is under anyone's hips")

  tab.click("Evening")
  expect tab.is_visible("Every evening, in 5 steps") and not tab.is_disabled("Make the bed")

  tab.click("Order")
  expect tab.count(css(".caution")) == 0
  expect tab.texts(css(".stats dd"))[..5]
    == ["5 pieces", "411 litres in all", "8.4 m", "from a roll 140 cm wide", "7.6 m"]
  tab.click("Copy the order")
  expect tab.copied()?.lines().first_items(5).list() == [
    "Foam (length × width × thickness)",
    "2 of 190 × 60 × 12 cm, for Right seat (A) and Left seat (B)",
    "1 of 190 × 30 × 12 cm, for Right back (C)",
    "1 of 130 × 30 × 12 cm, for Left back (D)",
    "1 of 60 × 30 × 12 cm, for Infill (E)",
  ]
}
