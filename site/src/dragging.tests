import test_tabs { css, open_tab }
import ./testing/page { begin_drag, drag, drawn_at, findings, footprint, open_laptop, point }

with test_tabs

test "pulling a backrest by day closes the gap at night, before it's let go" {
  tab = open_laptop()
  drag(tab, "day", (1600, 1750), (1600, 1750))
  expect tab.count(css(".selection")) == 2 and tab.is_disabled("Undo")

  begin_drag(tab, "day", (1300, 1750), (1180, 1750))
  expect footprint(tab, "night", "D") == "1180 900 1420 300"
  expect tab.texts(css(".night .tag")) == ["2 cm low"]

  tab.pointer_up()
  tab.click("Undo")
  expect footprint(tab, "night", "D") == "1300 900 1300 300" and tab.is_disabled("Undo")
}

test "a dragged cushion snaps to its neighbour, and the gap moves" {
  tab = open_laptop()
  drag(tab, "night", (900, 1050), (1005, 1060))
  expect footprint(tab, "night", "E") == "820 900 480 300"
  expect drawn_at(tab, ".night .mark.gap") == "700 900 120 300"
}

test "Escape or Undo calls a drag off" {
  tab = open_laptop()
  begin_drag(tab, "night", (900, 1050), (900, 700))
  expect findings(tab, "night").has("Infill (E) overlaps Right back (C) by 48 × 25 cm.")

  tab.press(each("escape", "ctrl+z"))
  point(tab, "night", 900, 400)
  tab.pointer_up()
  expect footprint(tab, "night", "E") == "700 900 480 300" and tab.is_disabled("Undo")
}

test "the keys move, turn and delete a cushion in the view that has the focus" {
  tab = open_laptop()
  tab.focus("Right back (C) by night")
  tab.press("down")
  tab.press("shift+left")
  expect footprint(tab, "night", "C") == "600 610 1900 300"
  expect footprint(tab, "day", "C") == "700 0 1900 120"

  tab.focus("Infill (E) by night")
  tab.press("r")
  expect footprint(tab, "night", "E") == "700 720 300 480"
  tab.press("delete")
  expect tab.count(css("[data-letter=E]")) == 0
  tab.press("ctrl+z")
  expect footprint(tab, "night", "E") == "700 720 300 480"
}

test "a size that's half typed goes to its own cushion when another is pressed" {
  tab = open_laptop()
  drag(tab, "night", (900, 1050), (900, 1050))
  tab.type("Length", "60")
  drag(tab, "night", (1500, 750), (1500, 750))
  expect footprint(tab, "night", "E") == "700 900 600 300"
  expect footprint(tab, "night", "C") == "700 600 1900 300" and tab.value("Length") == "190"
}

test "the drawing holds still under a drag, though the list below it gets shorter" {
  tab = open_laptop()
  tab.resize(1366, 700)
  drag(tab, "night", (900, 1050), (900, 1050))
  tab.scroll_by(css("html"), 0.0, 90.0)
  before = tab.bounding_box(css("#plan-night"))
  begin_drag(tab, "night", (1180, 1050), (1300, 1050))
  expect tab.texts(css(".night .tag")) == ["2 cm low"]
  expect tab.bounding_box(css("#plan-night")) == before
}

test "Enter on a cushion goes to its details" {
  tab = open_laptop()
  tab.focus("Right seat (A) by day")
  tab.press("enter")
  expect tab.is_focused(css("aside")) and tab.value("Name") == "Right seat"
}

test "Backspace deletes a cushion, and either shortcut for Redo deletes it again after an Undo" {
  tab = open_tab("/")
  tab.focus("Infill (E) by night")
  tab.press("backspace")
  expect tab.count(css("[data-letter=E]")) == 0
  for redo in ["ctrl+y", "ctrl+shift+z"] {
    tab.press("ctrl+z")
    expect ["day", "night"].map(time => tab.count(css(".{time} [data-letter=E]"))) == [1, 1]
    tab.press(redo)
    expect tab.count(css("[data-letter=E]")) == 0
  }
}
