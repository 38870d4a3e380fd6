import test_tabs { BrowserTab, css }
import ./rules/cushion { Cushion, Dimensions, Spot }
import ./rules/examples { Example }
import ./rules/measures { Outline }
import ./rules/van { Fixture, Locker }
import ./testing/builders { add }
import ./testing/page { enter, findings, footprint, open_laptop, open_with, point, store_plan }

with test_tabs

fn letters(tab: BrowserTab, time: Str) -> List<Int> {
  ["A", "B", "C", "D", "E"].map(letter => tab.count(css(".{time} [data-letter={letter}]")))
}

test "a cushion that's dragged into a locker shows once all the way, and leaves a gap" {
  tab = open_laptop()
  point(tab, "night", 900, 1050)
  tab.pointer_down()
  tab.point_at(css("#locker-night-0"), 200.0, 30.0)
  expect letters(tab, "night") == [1, 1, 1, 1, 1]
  tab.pointer_up()
  expect tab.texts(css(".night .stowed-cushion")) == ["E · Infill 48 × 30 × 12 cm"]
  expect tab.count(css(".night .scene .cloth-4")) == 1
  expect findings(tab, "night").has("There's a gap of 60 × 30 cm in the bed.")
}

test "a cushion is dragged out of a locker by its middle" {
  tab = open_laptop()
  tab.point_at("Infill (E) by day", 10.0, 10.0)
  tab.pointer_down()
  point(tab, "day", 1500, 1000)
  point(tab, "day", 945, 755)
  expect letters(tab, "day") == [1, 1, 1, 1, 1]
  tab.pointer_up()
  expect footprint(tab, "day", "E") == "700 600 480 300"
}

test "a stowed cushion that's made too long no longer fits" {
  tab = open_laptop()
  tab.focus("Infill (E) by day")
  enter(tab, "Length", "110")
  expect tab.is_visible("What's stowed fits") and tab.count(css(".overfull")) == 0
  enter(tab, "Length", "110.1")
  expect tab.count(css(".day .overfull")) == 1
  expect findings(tab, "day")
    == ["Infill (E) is too big for Over the cab, which is 110 × 50 × 25 cm."]
}

test "a cushion is stowed and taken out again without the pointer" {
  tab = open_laptop()
  tab.focus("Right back (C) by day")
  tab.type("Where by day", "Stowed: Over the cab")
  expect tab.count(css(".day .stowed-cushion")) == 2 and letters(tab, "day") == [1, 1, 1, 1, 1]
  tab.type("Where by day", "In use")
  expect footprint(tab, "day", "C") == "700 0 1900 120"
}

test "three cushions that only just fit a locker are drawn in it, until it's a millimetre lower" {
  var plan = Example.empty.plan()
  plan.add_locker(Locker { name: "Box", length: 1200, width: 400, height: 190 })
  add(edit plan, "", (530, 300, 110))
  add(edit plan, "", (560, 330, 90))
  add(edit plan, "", (490, 360, 100))
  tab = open_with(plan)
  expect tab.texts(css(".day .check.good h3")) == ["What's stowed fits"]
  expect [0, 1, 2].all(at => tab.count(css(".day .scene .cloth-{at}")) == 1)

  plan.set_locker(0, Locker { ..plan.lockers[0], height: 189 })
  store_plan(tab, plan)
  expect tab.texts(css(".day .check.bad h3")) == ["What's stowed doesn't fit"]
}

test "storage that's too small in either view is enough for a warning on the steps and the order" {
  var plan = Example.dinette.plan()
  time = each("day", "night")
  if time == "day" {
    plan.set_locker(0, Locker { ..plan.lockers[0], length: 1249 })
  } else {
    // A spare seat, whose cushion is a millimetre too long to put away.
    outline = Outline { x: 700, y: 1350, length: 1301, width: 450 }
    plan.van.fixtures.push(Fixture { kind: :seat, name: "", outline, height: 380 })
    plan.put(Cushion {
      letter: 5,
      name: "",
      size: Dimensions { length: 1301, width: 450, thickness: 100 },
      day: :in_use(Spot { x: 700, y: 1350 }),
      night: :stowed(0),
    })
  }

  tab = open_with(plan)
  expect tab.texts(css(".check.bad h3")) == ["What's stowed doesn't fit"]
  expect tab.count(css(".{time} .check.bad")) == 1
  for stage in ["Evening", "Order"] {
    tab.click(stage)
    expect tab.is_visible("This plan isn't ready: what's stowed doesn't fit.")
  }
}

test "a locker that's too low says whether no way was found, or there's too little room" {
  tab = open_with(Example.dinette.plan())
  for name in ["Front back (C)", "Rear back (D)", "Infill (E)"] {
    tab.focus("{name} by day")
    tab.type("Where by night", "Stowed: Under the rear bench")
  }

  all = "Front back (C), Rear back (D) and Infill (E)"
  locker = "Under the rear bench, which is 130 × 45"
  (height, words) = each(
    ("24", "What's stowed fits"),
    ("23.9", "No way was found to pack {all} into {locker} × 23.9 cm."),
    ("20", "{all} take more room than there is in {locker} × 20 cm."),
  )
  tab.click("Van")
  tab.click("Under the rear bench")
  enter(tab, "Height", height)
  tab.click("Cushions")
  expect tab.texts(css(".night .check :is(h3, p)")).last() == words
}
