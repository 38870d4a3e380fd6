import test_tabs { BrowserTab, css, open_blank_tab }
import ./page_helpers { footprint }

with test_tabs

fn open_phone() -> BrowserTab {
  tab = open_blank_tab()
  tab.add_touch_screen()
  tab.resize(390, 800)
  tab.visit("/")
  tab
}

test "every stage fits a phone" {
  tab = open_phone()
  for stage in ["Van", "Cushions", "Evening", "Order"] {
    tab.click(stage)
    expect not tab.overflows_horizontally(css("html"))
  }
}

test "a finger drags a cushion, and its details come up afterward" {
  tab = open_phone()
  tab.finger_down(css("#plan-day"), 1500.0, 400.0)
  tab.finger_move(css("#plan-day"), 1500.0, 700.0)
  tab.finger_move(css("#plan-day"), 1500.0, 1000.0)
  expect not tab.is_visible("Done")
  tab.finger_up()
  expect footprint(tab, "day", "A") == "700 600 1900 600" and tab.is_visible("Done")
}

fn touch(tab: BrowserTab, time: Str, x: F64, y: F64) {
  tab.finger_down(css("#plan-{time}"), x, y)
  tab.finger_up()
}

test "a size that's typed is kept when a finger goes on to another cushion" {
  tab = open_phone()
  touch(tab, "day", 1500.0, 400.0)
  tab.type("Length", "150")
  touch(tab, "day", 1500.0, 1400.0)
  expect footprint(tab, "day", "A") == "1100 0 1500 600"
  expect footprint(tab, "day", "B") == "700 1200 1900 600" and tab.value("Name") == "Left seat"
}
