import test_tabs { BrowserTab, css, open_tab, wait }

with test_tabs

fn open_evening() -> BrowserTab {
  tab = open_tab("/")
  tab.set_frame_rate(10)
  tab.click("Evening")
  tab
}

fn current_step(tab: BrowserTab) -> List<Text> { tab.texts(css("li[aria-current=step] strong")) }

test "the steps say what goes where, and what stays" {
  tab = open_evening()
  expect tab.texts(css(".steps strong")) == [
    "Fetch Infill (E) from “Over the cab”, and set it aside.",
    "Set up the platform.",
    "Lay Right back (C) flat, along the van.",
    "Lay Left back (D) flat, along the van.",
    "Lay Infill (E) flat, along the van.",
  ]
  expect tab.texts(css(".steps small")) == [
    "Its top goes 38 cm above the floor.",
    "It goes at the bed's front edge, and 60 cm from its right edge.",
    "It goes at the bed's rear edge, and 60 cm from its left edge.",
    "It goes at the bed's front edge, and 60 cm from its left edge.",
  ]
  expect tab.texts(css(".untouched")) == ["Right seat (A) and Left seat (B) stay where they are."]
}

test "a plan with faults comes with a warning" {
  tab = open_evening()
  expect tab.is_visible("This plan isn't ready: the bed doesn't pass and someone won't sleep well.")
  tab.click("See why")
  expect tab.is_visible("There's a gap of 12 × 30 cm in the bed.")
}

test "the evening plays, pauses, ends and starts over" {
  tab = open_evening()
  tab.click("Make the bed")
  wait(2200ms)
  tab.click("Pause")
  wait(5s)
  expect current_step(tab) == ["Set up the platform."]
  tab.click("Make the bed")
  wait(10s)
  expect current_step(tab) == ["Lay Infill (E) flat, along the van."]
  expect tab.texts(css(".sky g text")).sorted() == ["A", "B", "C", "D", "E"]
  tab.click("Make the bed")
  wait(700ms)
  expect current_step(tab) == ["Fetch Infill (E) from “Over the cab”, and set it aside."]
}

test "a step that's clicked is acted out by itself" {
  tab = open_evening()
  tab.click(css("li:nth-child(3) button"))
  wait(5s)
  expect current_step(tab) == ["Lay Right back (C) flat, along the van."]
  expect tab.value("Steps taken") == "3"
}

test "the picture moves a cushion at its own step, and leaves the rest alone" {
  tab = open_evening()
  shapes = ["0", "2", "3"].map(steps => {
    tab.type("Steps taken", steps)
    [2, 3].map(cloth => tab.attribute(css(".sky .cloth-{cloth} .stitching"), "points"))
  })

  expect shapes[0] == shapes[1]
  expect shapes[1][0] != shapes[2][0] and shapes[1][1] == shapes[2][1]
}
