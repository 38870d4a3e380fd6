import json
import random
import test_tabs { BrowserTab, css, wait }
import ./rules/cushion { Time }
import ./rules/examples { Example }
import ./testing/builders { leave }
import ./testing/page { footprint, open_phone, saved_plan, store_plan }

with test_tabs

test "every stage fits a phone" {
  tab = open_phone()
  for stage in ["Van", "Cushions", "Evening", "Order"] {
    tab.click(stage)
    expect not tab.overflows_horizontally(css("html"))
  }
}

test "a finger drags a cushion, and its details come up afterward" {
  tab = open_phone()
  tab.finger_down(css("#plan-day"), 1500.0, 400.0)
  tab.finger_move(css("#plan-day"), 1500.0, 700.0)
  tab.finger_move(css("#plan-day"), 1500.0, 1000.0)
  expect not tab.is_visible("Done")
  tab.finger_up()
  expect footprint(tab, "day", "A") == "700 600 1900 600" and tab.is_visible("Done")
}

fn touch(tab: BrowserTab, time: Str, x: F64, y: F64) {
  tab.finger_down(css("#plan-{time}"), x, y)
  tab.finger_up()
}

test "a size that's typed is kept when a finger goes on to another cushion" {
  tab = open_phone()
  touch(tab, "day", 1500.0, 400.0)
  tab.type("Length", "150")
  touch(tab, "day", 1500.0, 1400.0)
  expect footprint(tab, "day", "A") == "1100 0 1500 600"
  expect footprint(tab, "day", "B") == "700 1200 1900 600" and tab.value("Name") == "Left seat"
}

// Each panel, by its stage, the button that opens it if one does, and one of its fields.
const panels: List<(Text, Text?, Text)> = [
  ("Cushions", "Edit Left back (D)", "Length"),
  ("Cushions", "Edit Left back (D)", "Name"),
  ("Cushions", "Jean, 164 cm", "Height"),
  ("Cushions", none, "Widest gap"),
  ("Van", "Kitchen", "Height"),
  ("Van", "Over the cab", "Width"),
  ("Van", "Sleeping platform", "Platform height"),
  ("Van", none, "Floor length"),
]

// Types into a field, leaves it somehow, and returns the plan that's saved.
fn saved_after(panel: (Text, Text?, Text), leave: fn(BrowserTab)) -> Text? {
  (stage, opener, field) = panel
  tab = open_phone(width: 1200, height: 900)
  store_plan(tab, Example.old_cushions.plan())
  tab.click(stage)
  if opener is some(button) { tab.click(button) }
  tab.type(field, "{tab.value(field)}.5")
  leave(tab)
  saved = tab.stored(:local, "plan")
  tab.close()
  saved
}

test "in any panel, a touch anywhere on the drawings saves what's typed, as Enter does" {
  set_time_limit(2m)
  panel = panels[each(0..panels.size)]
  entered = saved_after(panel, tab => tab.press("enter"))
  expect entered != json.encode(Example.old_cushions.plan())

  // The bare floor, a bench or its cushion, and the platform or a sleeper's head.
  for (time, x, y) in [("day", 300.0, 1200.0), ("day", 1500.0, 400.0), ("night", 2430.0, 1300.0)] {
    expect saved_after(panel, tab => touch(tab, time, x, y)) == entered
  }
}

// Taps a point of the window, which mustn't have been scrolled.
fn tap_at(tab: BrowserTab, x: F64, y: F64) {
  tab.finger_down(css("html"), x, y)
  tab.finger_up()
}

test "a tap on a cushion doesn't press the Delete that comes up under it, but the next tap does" {
  tab = open_phone()
  tap_at(tab, 332.0, 527.0)
  expect tab.count(css("[data-letter=B]")) == 2 and tab.is_disabled("Undo")
  expect tab.value("Name") == "Left seat"
  wait(1s)
  tap_at(tab, 332.0, 527.0)
  expect tab.count(css("[data-letter=B]")) == 0
}

test "a tap that cuts a cushion keeps both pieces" {
  tab = open_phone()
  tab.tap("Cut")
  tap_at(tab, 332.0, 535.0)
  expect saved_plan(tab).cushions.filter(it => it.name == "Left seat").map(it => it.size.text())
    == ["190 × 38 × 12 cm", "190 × 22 × 12 cm"]
}

test "a tap on a bench selects it and keeps it" {
  tab = open_phone()
  tab.resize(360, 640)
  tab.tap("Van")
  tap_at(tab, 302.0, 428.0)
  expect tab.is_disabled("Undo") and tab.value("Name") == "Left bench"
}

table Tap    | stage: Str | tool: Str {
  on_cushion | "Cushions" | "Move"
  to_cut     | "Cushions" | "Cut"
  on_fitting | "Van"      | "Move"
}

// A place on a bench, in millimetres, in a window that ends `lift` pixels below it.
data Aim { tap: Tap, width: Int, time: Time, x: Int, y: Int, lift: Int }

// The plan that's saved after one press, and what the panel then says.
fn outcome(aim: Aim, press: fn(BrowserTab, Str, F64, F64)) -> (Text?, List<Text>) {
  tab = open_phone()
  tab.resize(aim.width, 2000)
  store_plan(tab, Example.old_cushions.plan())
  tab.click(aim.tap.stage)
  tab.click(aim.tap.tool)
  floor = tab.bounding_box(css("#plan-{aim.time.name} .floor"))
  y = floor.y + floor.height * F64(aim.y) / 1800.0
  tab.resize(aim.width, y.to_int_clamped(0, 2000) + aim.lift)

  press(tab, css("#plan-{aim.time.name}"), F64(aim.x), F64(aim.y))
  expect tab.count(css("#details :focus")) == 0
  left = (tab.stored(:local, "plan"), tab.texts(css("#details")))
  tab.close()
  left
}

test "a tap on a drawing does just what a mouse does there, whatever comes up under it" {
  set_time_limit(2m)

  // Each takes seconds in a browser, so it draws only so many.
  seed = each(0..24)
  var rng = random.new(seed)
  aim = Aim {
    tap: Tap.all[seed % 3],
    width: [360, 390, 768, 1024][seed % 4],
    time: Time.all[rng.below(2)],
    x: 750 + rng.below(1800),
    y: 1200 * rng.below(2) + 150 + rng.below(300),
    lift: 10 + 11 * seed,
  }

  tapped = outcome(aim, (tab, drawing, x, y) => {
    tab.finger_down(drawing, x, y)
    tab.finger_up()
  })

  expect tapped == outcome(aim, (tab, drawing, x, y) => {
    tab.point_at(drawing, x, y)
    tab.pointer_down()
    tab.pointer_up()
  })
}

test "after a tap on a drawing, the keys still nudge the cushion and press buttons" {
  tab = open_phone()
  tap_at(tab, 332.0, 527.0)
  tab.press("up")
  expect footprint(tab, "day", "B") == "700 1190 1900 600"
  tab.press_in("Undo", "enter")
  expect footprint(tab, "day", "B") == "700 1200 1900 600"
}

test "a double click on a cushion doesn't delete it" {
  tab = open_phone()
  tab.point_at(css("html"), 332.0, 527.0)
  tab.double_click(css("html"))
  expect tab.count(css("[data-letter=B]")) == 2
}
