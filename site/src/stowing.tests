import test_tabs { BrowserTab, css }
import ./page_helpers { enter, findings, footprint, open_laptop, point }

with test_tabs

fn letters(tab: BrowserTab, time: Str) -> List<Int> {
  ["A", "B", "C", "D", "E"].map(letter => tab.count(css(".{time} [data-letter={letter}]")))
}

test "a cushion that's dragged into a locker shows once all the way, and leaves a gap" {
  tab = open_laptop()
  point(tab, "night", 900, 1050)
  tab.pointer_down()
  tab.point_at(css("#locker-night-0"), 200.0, 30.0)
  expect letters(tab, "night") == [1, 1, 1, 1, 1]
  tab.pointer_up()
  expect tab.texts(css(".night .stowed-cushion")) == ["E · Infill 48 × 30 × 12 cm"]
  expect tab.count(css(".night .scene .cloth-4")) == 1
  expect findings(tab, "night").has("There's a gap of 60 × 30 cm in the bed.")
}

test "a cushion is dragged out of a locker by its middle" {
  tab = open_laptop()
  tab.point_at("Infill (E) by day", 10.0, 10.0)
  tab.pointer_down()
  point(tab, "day", 1500, 1000)
  point(tab, "day", 945, 755)
  expect letters(tab, "day") == [1, 1, 1, 1, 1]
  tab.pointer_up()
  expect footprint(tab, "day", "E") == "700 600 480 300"
}

test "a stowed cushion that's made too long no longer fits" {
  tab = open_laptop()
  tab.focus("Infill (E) by day")
  enter(tab, "Length", "110")
  expect tab.is_visible("What's stowed fits") and tab.count(css(".overfull")) == 0
  enter(tab, "Length", "110.1")
  expect tab.count(css(".day .overfull")) == 1
  expect findings(tab, "day")
    == ["Infill (E) is too big for Over the cab, which is 110 × 50 × 25 cm."]
}

test "a cushion is stowed and taken out again without the pointer" {
  tab = open_laptop()
  tab.focus("Right back (C) by day")
  tab.type("Where by day", "Stowed: Over the cab")
  expect tab.count(css(".day .stowed-cushion")) == 2 and letters(tab, "day") == [1, 1, 1, 1, 1]
  tab.type("Where by day", "In use")
  expect footprint(tab, "day", "C") == "700 0 1900 120"
}
