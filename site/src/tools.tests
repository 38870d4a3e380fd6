import test_tabs { css }
import ./testing/page { begin_drag, drag, footprint, line_at, open_laptop, point }

with test_tabs

test "an infill is drawn into the gap, and is stowed by day" {
  tab = open_laptop()
  tab.click("New cushion")
  drag(tab, "night", (1170, 890), (1310, 1210))
  expect footprint(tab, "night", "F") == "1180 900 120 300"
  expect tab.texts(css(".day .stowed-cushion"))
    == ["E · Infill 48 × 30 × 12 cm", "F 30 × 12 × 12 cm"]
  expect tab.value("Length") == "30" and tab.attribute("Move", "aria-pressed") == "true"
}

test "a drawing that's called off adds nothing" {
  tab = open_laptop()
  tab.click("New cushion")
  begin_drag(tab, "day", (800, 700), (1500, 1100))
  expect tab.count(css("[data-letter=F]")) == 2
  tab.press("escape")
  tab.pointer_up()
  expect tab.count(css("[data-letter=F]")) == 0 and tab.is_disabled("Undo")
}

test "the scissors show their cut in both views, and make it once" {
  tab = open_laptop()
  tab.click("Cut")
  point(tab, "day", 1100, 60)
  expect tab.texts(css(".cut text")) == ["40 + 150 cm", "40 + 150 cm"]
  expect line_at(tab, ".night .cut line") == "1100 600 1100 900"
  drag(tab, "day", (1100, 60), (1100, 60))
  expect footprint(tab, "night", "C") == "700 600 400 300"
  expect footprint(tab, "night", "F") == "1100 600 1500 300"

  drag(tab, "day", (2000, 60), (2000, 60))
  expect tab.count(css("[data-letter=G]")) == 0
}

test "a 27th cushion is refused" {
  set_time_limit(2m)
  tab = open_laptop()
  for _ in 5..26 {
    tab.click("New cushion")
    tab.click("add one and type its size")
  }

  expect tab.count(css(".day [data-letter]")) == 26 and tab.count(css(".night [data-letter]")) == 26
  tab.click("Half length")
  expect tab.is_visible("A plan can have 26 cushions, A to Z. Delete one first.")
  expect tab.count(css(".day [data-letter]")) == 26
}
