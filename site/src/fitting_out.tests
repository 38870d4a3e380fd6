import test_tabs { BrowserTab, css, open_tab }
import ./rules/examples { Example }
import ./testing/page { drag, drawn_at, enter, findings, footprint, open_laptop, store_plan }

with test_tabs

test "an empty van is drawn, upholstered and made into a bed" {
  tab = open_laptop()
  store_plan(tab, Example.empty.plan())
  expect tab.is_visible("There are no seats yet") and tab.is_visible("There are none yet.")

  tab.click("Van")
  tab.click("Seat")
  drag(tab, "day", (1010, 10), (2890, 600))
  expect tab.value("Along the van") == "190"
  enter(tab, "Across the van", "60")
  tab.click("Backrest")
  drag(tab, "day", (1010, 10), (2890, 100))
  tab.click("Platform")
  drag(tab, "night", (1010, 10), (2890, 800))
  enter(tab, "Across the van", "90")

  tab.click("Cushions")
  expect findings(tab, "day") == ["Seat 1 has no cushion.", "Backrest 1 has no cushion."]
  tab.click("Cover the bare seats and backs")
  expect footprint(tab, "night", "B") == "1000 600 1900 300"
  expect tab.is_visible("The seats are comfortable") and tab.is_visible("The bed passes")
}

test "a lower platform puts a step in the bed" {
  tab = open_laptop()
  tab.click("Van")
  tab.click("Sleeping platform")
  enter(tab, "Platform height", "37")
  tab.click("Cushions")
  expect tab.texts(css(".night .tag.step")) == ["1 cm low", "3 cm low", "1 cm low"]
}

test "a narrower van brings the left bench and its cushions in with the wall" {
  tab = open_laptop()
  tab.click("Van")
  enter(tab, "Floor width", "175")
  expect drawn_at(tab, ".night .platform") == "700 0 1900 1750"
  tab.click("Cushions")
  expect footprint(tab, "day", "B") == "700 1150 1900 600" and findings(tab, "day").is_empty()
}

test "a shorter floor trims the platform and moves the cushions, and only Undo puts them back" {
  tab = open_tab("/")
  tab.click("Van")
  for length in ["180", "260"] {
    enter(tab, "Floor length", length)
    expect drawn_at(tab, ".night .platform") == "0 0 1800 1800"
  }

  tab.click("Cushions")
  expect footprint(tab, "day", "A") == "0 0 1900 600"
  for _ in 0..2 { tab.click("Undo") }

  expect drawn_at(tab, ".night .platform") == "700 0 1900 1800"
  expect footprint(tab, "day", "A") == "700 0 1900 600"
}

test "a bench is dragged, resized by a handle and deleted" {
  tab = open_laptop()
  tab.click("Van")
  drag(tab, "day", (1000, 1400), (310, 1400))
  drag(tab, "day", (1900, 1500), (2590, 1500))
  expect tab.value("From the front") == "0" and tab.value("Along the van") == "260"
  tab.click("Delete")
  expect tab.count(css(".day .fixture.seat")) == 1
}

test "storage can't be deleted while a cushion is in it, and can be made too small" {
  tab = open_laptop()
  tab.click("Van")
  tab.click("Add storage")
  tab.click("Delete")
  tab.click("Over the cab")
  tab.click("Delete")
  expect tab.is_visible("Take the cushions out first, by day and by night.")
  enter(tab, "Height", "11")
  tab.click("Cushions")
  expect tab.count(css(".day .locker")) == 1 and tab.is_visible("What's stowed doesn't fit")
}

test "new storage isn't given the name of some that's already there" {
  tab = open_laptop()
  tab.click("Van")
  for _ in 0..2 { _ = Thing.locker.add(tab) }

  tab.click("Locker 2")
  tab.click("Delete")
  _ = Thing.locker.add(tab)
  expect tab.texts(css(".picks button")).filter(it => it.starts_with("Locker"))
    == ["Locker 3", "Locker 4"]
}

// The things that the page numbers, and that are known by their positions in a list.
table Thing | stage: Str | stem: Str {
  locker    | "Van"      | "Locker"
  seat      | "Van"      | "Seat"
  backrest  | "Van"      | "Backrest"
  cupboard  | "Van"      | "Cupboard"
  sleeper   | "Cushions" | "Sleeper"
}

// Adds one, and returns the name that it's given.
fn Thing.add(self, tab: BrowserTab) -> Text {
  match self {
    :locker => tab.click("Add storage")
    :sleeper => tab.click("Add a sleeper")
    else => {
      tab.click(@stem)
      tab.click("add one and type its size")
    }
  }

  name = tab.value("Name")
  tab.click("Done")
  name
}

fn Thing.pick(self, tab: BrowserTab, name: Str) {
  tab.click(if self is :sleeper { "{name}, 170 cm" } else { name })
}

test "whatever is added gets a name of its own, whichever was deleted before" {
  thing = Thing.all[each(0..Thing.all.size)]
  tab = open_laptop()
  tab.click(thing.stage)
  var names = List.filled_by(3, _ => thing.add(tab))
  for at in [0, 1, 2] {
    thing.pick(tab, names.remove(at))
    tab.click("Delete")
    name = thing.add(tab)
    expect name.starts_with(thing.stem) and not names.has(name)
    names.push(name)
  }
}

test "Undo doesn't put another bench in the place of the one that's selected" {
  tab = open_laptop()
  tab.click("Van")
  tab.click("Right bench")
  tab.click("Delete")
  tab.click("Left bench")
  tab.click("Undo")
  expect tab.is_visible("Your van") and tab.count(css(".selection")) == 0
}

type Upset = undo | redo | other_tab

test "whatever is selected stays selected or is let go, and never becomes another" {
  set_time_limit(2m)
  (thing, upset) = (each(Thing.locker, Thing.seat, Thing.sleeper), Upset.all[each(0..3)])
  tab = open_laptop()
  tab.click(thing.stage)
  names = List.filled_by(3, _ => thing.add(tab))
  thing.pick(tab, names[0])
  tab.click("Delete")
  without_first = tab.stored(:local, "plan") else panic("the plan wasn't saved")
  if upset is not :undo { tab.click("Undo") }

  // Undoing a change to the thing itself leaves it selected.
  thing.pick(tab, names[1])
  if upset is not :redo {
    enter(tab, "Name", "Renamed")
    tab.click("Undo")
    expect tab.value("Name") == names[1]
  }

  match upset {
    :undo => tab.click("Undo")
    :redo => tab.click("Redo")
    :other_tab => tab.store(:local, "plan", without_first)
  }

  expect not tab.is_visible("Done") or tab.value("Name") == names[1]
}
