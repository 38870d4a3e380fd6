// Storage that's free only by day, or only at night.
import json
import test_tabs { BrowserTab, css, open_tab }
import ./rules/examples { Example }
import ./rules/plan { Plan }
import ./rules/van { Locker }
import ./testing/builders { set_free, stow }
import ./testing/page {
  choose, enter, findings, open_file, open_laptop, open_phone, open_with, point, saved_plan,
  store_plan,
}
import ./testing/plans { cab_seats }

with test_tabs

const setting = "Free for cushions"
const bench = "Under the rear bench"

fn lockers(tab: BrowserTab, time: Str) -> List<Text> { tab.texts(css(".{time} .locker p strong")) }

fn places(tab: BrowserTab, time: Str) -> List<Text> {
  tab.texts(css(`[aria-label="Where by ` + time + `"] option`))
}

fn steps(tab: BrowserTab) -> List<Text> {
  tab.click("Evening")
  tab.texts(css(".steps li"))
}

fn open_locker(tab: BrowserTab, name: Str) {
  tab.click("Van")
  tab.click(name)
}

fn dinette_with_cab_seats() -> Plan {
  var plan = Example.dinette.plan()
  plan.add_locker(cab_seats)
  plan
}

test "a locker that's free by day only leaves Night, and one Undo brings it back" {
  tab = open_with(Example.dinette.plan())
  before = steps(tab)
  open_locker(tab, bench)
  expect tab.texts(css(".panel option")) == ["Day and night", "By day only", "At night only"]
  expect tab.value(setting) == "day_and_night"
  tab.type(setting, "By day only")
  tab.click("Done")
  expect tab.is_visible("Under the rear bench (by day only)")

  tab.click("Cushions")
  expect lockers(tab, "day") == [bench] and lockers(tab, "night").is_empty()
  expect tab.texts(css(".day .stowed-cushion")) == ["E · Infill 125 × 20 × 12 cm"]
  expect steps(tab) == before and not before.is_empty() and tab.count(css(".caution")) == 0

  tab.click("Cushions")
  tab.click("Undo")
  expect lockers(tab, "night") == [bench] and tab.is_disabled("Undo")
}

test "cab seats take a back at night but not by day, and are kept in the browser and in a file" {
  tab = open_with(Example.dinette.plan())
  open_locker(tab, "Add storage")
  expect tab.value(setting) == "day_and_night"
  for (field, text) in [
    ("Name", "Cab seats"), ("Length", "140"), ("Width", "60"), ("Height", "50"),
  ] {
    enter(tab, field, text)
  }

  tab.type(setting, "At night only")
  tab.click("Cushions")
  expect lockers(tab, "day") == [bench] and lockers(tab, "night") == [bench, "Cab seats"]
  tab.focus("Front back (C) by day")
  expect places(tab, "day") == ["In use", "Stowed: {bench}"]
  expect places(tab, "night") == ["In use", "Stowed: {bench}", "Stowed: Cab seats"]
  tab.type("Where by night", "Stowed: Cab seats")
  expect tab.texts(css(".night .check.good h3")).has("What's stowed fits")
  expect findings(tab, "night") == ["There's a gap of 30 × 125 cm in the bed."]

  if each(true, false) {
    tab.reload()
  } else {
    choose(tab, "Save to a file")
    choose(tab, "Start from an empty van")
    tab.click("Replace it")
    open_file(tab, tab.downloads()[0].text())
  }

  expect tab.texts(css("#locker-night-1 .stowed-cushion")) == ["C · Front back 125 × 30 × 12 cm"]
  open_locker(tab, "Cab seats (at night only)")
  expect tab.value(setting) == "night_only"
}

test "a plan from before there was a choice has every locker free day and night" {
  earlier = json.encode(dinette_with_cab_seats())
    .replace(`,"free":"day_and_night"`, "")
    .replace(`,"free":"night_only"`, "")
  expect not earlier.contains("free")
  tab = open_tab("/")
  if each(true, false) { open_file(tab, earlier) } else { tab.store(:local, "plan", earlier) }
  for name in [bench, "Cab seats"] {
    open_locker(tab, name)
    expect tab.value(setting) == "day_and_night"
    tab.click("Done")
  }
}

test "a time can't be taken from a locker until the cushions that are there then have come out" {
  var plan = Example.dinette.plan()
  stow(edit plan, :night, 2)
  stow(edit plan, :night, 3)
  tab = open_with(plan)
  open_locker(tab, bench)
  expect tab.texts(css(".panel option[disabled]")) == ["By day only", "At night only"]
  expect tab.texts(css("#shut-out p")) == [
    "To choose “By day only”, first take Front back (C) and Rear back (D) out at night, under Cushions.",
    "To choose “At night only”, first take Infill (E) out by day, under Cushions.",
  ]

  tab.click("Cushions")
  tab.focus("Infill (E) by day")
  tab.type("Where by day", "In use")
  open_locker(tab, bench)
  expect tab.texts(css(".panel option[disabled]")) == ["By day only"]
  tab.type(setting, "At night only")
  expect saved_plan(tab).lockers[0].free is :night_only
}

test "a locker's other fields, and deleting another, leave its setting alone" {
  var plan = dinette_with_cab_seats()
  plan.add_locker(Locker { ..cab_seats, name: "Boot", free: :day_only })
  tab = open_with(plan)
  open_locker(tab, "Boot (by day only)")
  enter(tab, "Name", "Garage")
  enter(tab, "Length", "90")
  tab.click("Done")
  tab.click("Cab seats (at night only)")
  tab.click("Delete")
  expect saved_plan(tab).lockers[1..] == [Locker { ..plan.lockers[2], name: "Garage", length: 900 }]
}

test "a cushion is dragged into a locker that comes after one that's left out" {
  var plan = dinette_with_cab_seats()
  set_free(edit plan, 0, :day_only)
  tab = open_laptop()
  store_plan(tab, plan)
  point(tab, "night", 1400, 620)
  tab.pointer_down()
  tab.point_at(css(".night .locker"), 200.0, 30.0)
  tab.pointer_up()
  expect saved_plan(tab).stowed(:night, 1).map(it => it.name) == ["Infill"]
}

test "the arrow keys change the setting, and get past a choice that's disabled" {
  var plan = dinette_with_cab_seats()
  set_free(edit plan, 1, :day_and_night)
  plan.put(plan.cushions[2].placed(:night, :stowed(1)))
  tab = open_laptop()
  store_plan(tab, plan)
  open_locker(tab, "Cab seats")
  tab.focus("Height")
  tab.press("tab")
  tab.press("down")
  expect saved_plan(tab).lockers[1].free is :night_only and tab.is_focused(setting)
}

test "on a phone, the setting is in reach and a long name leaves room to say it" {
  name = "The two cab seats, and the floor between"
  tab = open_phone(width: 360, height: 740)
  tab.tap("Van")
  tab.tap("Add storage")
  enter(tab, "Name", name)
  box = tab.bounding_box(css(".panel select"))
  expect box.x + box.width <= 360.0 and box.y + box.height <= tab.bounding_box("Done").y
  tab.type(setting, "At night only")
  tab.tap("Done")
  expect tab.is_visible("{name} (at night only)") and not tab.overflows_horizontally(css("html"))
}
