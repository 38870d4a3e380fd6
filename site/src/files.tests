import json
import test_tabs { BrowserTab, css, open_tab }
import ./rules/examples { Example }
import ./testing/page { choose, enter, open_file }

with test_tabs

test "an example replaces the plan, and Undo brings it back" {
  tab = open_tab("/")
  choose(tab, "Start from a dinette that works")
  expect tab.is_visible("The bed passes")
  choose(tab, "Start from an empty van")
  expect tab.is_visible("Your van") and tab.count(css(".fixture")) == 0
  tab.click("Undo")
  expect tab.count(css(".day .fixture")) == 5
}

// A page whose plan is someone's own work.
fn open_own_plan() -> BrowserTab {
  tab = open_tab("/")
  tab.click("Edit Infill (E)")
  enter(tab, "Name", "Ours")
  tab.click("Done")
  tab
}

test "one click on an example can't lose someone's own plan" {
  tab = open_own_plan()
  choose(tab, "Start from a dinette that works")
  tab.reload()
  expect tab.is_visible("Edit Ours (E)")
}

test "a file replaces someone's own plan only if they agree, and Undo brings it back" {
  tab = open_own_plan()
  dinette = json.encode(Example.dinette.plan())
  open_file(tab, dinette)
  tab.click("Cancel")
  expect tab.is_visible("Edit Ours (E)") and not tab.is_visible("The bed passes")

  open_file(tab, dinette)
  tab.click("Replace it")
  expect tab.is_visible("The bed passes") and not tab.is_visible("Edit Ours (E)")
  tab.click("Undo")
  expect tab.is_visible("Edit Ours (E)")
}

test "a plan that's saved to a file opens again" {
  tab = open_tab("/")
  choose(tab, "Start from a dinette that works")
  choose(tab, "Save to a file")
  choose(tab, "Start from an empty van")
  open_file(tab, tab.downloads()[0].text())
  expect tab.is_visible("The bed passes") and tab.count(css(".night .cushion")) == 5
}

test "a file that isn't a plan, or that has a cushion twice, changes nothing" {
  twice = json.encode(Example.dinette.plan()).replace(`"letter":1`, `"letter":0`)
  tab = open_tab("/")
  open_file(tab, each("", "[1, 2]", twice))
  expect tab.is_visible("That file isn't a plan from this page, so nothing has changed.")
  expect tab.is_disabled("Undo")
}

test "the page says so if what it had saved can't be read" {
  tab = open_tab("/")
  notice = "Your saved plan couldn't be read, so this is the example."
  expect not tab.is_visible(notice)
  tab.store(:local, "plan", "oops")
  expect tab.is_visible(notice)
}

test "nothing that someone clicks or types at random breaks the page" {
  set_time_limit(4m)
  tab = open_tab("/")
  tab.set_frame_rate(4)
  tab.click(each("Van", "Cushions", "Evening", "Order"))
  tab.run_random_steps(120)
}
