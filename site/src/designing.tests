import test_tabs { BrowserTab, css }
import ./rules/examples { Example }
import ./testing/builders { add_locker }
import ./testing/page {
  ask, await_answer, enter, figures, open_phone, open_with, saved_plan, store_plan,
}
import ./testing/vans { narrow_van, one_bench, two_benches, u_shape }

with test_tabs

const design = "Design new cushions"
const first = `[aria-label="Offer 1"]`

fn first_sizes(tab: BrowserTab) -> List<Text> { tab.texts(css("{first} .sizes small")) }
fn obstacles(tab: BrowserTab) -> List<Text> { tab.texts(css("dialog .check h3")) }

test "the dinette's first design has four cushions, and can be left, or taken and undone" {
  dinette = Example.dinette.plan()
  tab = open_with(dinette)
  ask(tab, design)
  shown = figures(tab, 1)
  expect shown[..3] == ["4 cushions", "2 moved", "300 litres of foam"]
  expect tab.texts(css("{first} .advice")) == ["Nothing is stowed.", "Nothing is stowed."]
  expect tab.screen().contains("Taking a design replaces all of your cushions.")
  tab.click("Keep my plan")
  expect saved_plan(tab) == dinette and tab.is_disabled("Undo")

  ask(tab, design)
  tab.click("Take offer 1")
  expect tab.texts(css(".cushion-list span:not(.letter)"))
    == ["Front bench", "Rear bench", "Front backrest", "Rear backrest"]
  tab.click("Order")
  expect "{tab.texts(css(".stats dd"))[2]} of fabric" == shown[3]
    and tab.count(css(".caution")) == 0
  tab.click("Undo")
  expect saved_plan(tab) == dinette
}

test "neither command offers anything to sleepers who overlap" {
  var plan = Example.dinette.plan()
  plan.sleepers[1].across = 779
  tab = open_with(plan)
  ask(tab, each("Design new cushions", "Rearrange my cushions"))
  expect tab.count(css(".offer")) == 0 and tab.is_visible("No plan was found.")
  expect obstacles(tab) == ["The sleepers overlap"]
}

test "two benches get four cushions of the same thickness" {
  tab = open_with(two_benches())
  ask(tab, design)
  expect tab.value("Foam thickness") == "12"
  expect figures(tab, 1)[..3] == ["4 cushions", "2 moved", "411 litres of foam"]
  expect first_sizes(tab) == [
    "190 × 60 × 12 cm",
    "190 × 60 × 12 cm",
    "190 × 30 × 12 cm, moved",
    "190 × 30 × 12 cm, moved",
  ]
}

test "a higher platform takes thinner backs" {
  tab = open_with(two_benches(platform: 400))
  ask(tab, design)
  expect first_sizes(tab) == [
    "190 × 60 × 12 cm",
    "190 × 60 × 12 cm",
    "190 × 30 × 10 cm, moved",
    "190 × 30 × 10 cm, moved",
  ]
}

test "a platform that's too high for the foam is got round by choosing thicker" {
  tab = open_with(two_benches(platform: 440))
  ask(tab, design)
  expect tab.count(css(".offer")) == 0 and obstacles(tab) == ["Foam would be under your least"]
  expect tab.is_visible(
    "A level bed would have only 6 cm for foam over the platform, and you want at least 8 cm."
  )
  enter(tab, "Foam thickness", "14")
  await_answer(tab)
  expect first_sizes(tab)
    == ["190 × 60 × 14 cm", "190 × 60 × 14 cm", "190 × 30 × 8 cm, moved", "190 × 30 × 8 cm, moved"]
  expect obstacles(tab).is_empty() and saved_plan(tab) == two_benches(platform: 440)
}

test "one bench has nowhere to stow its infills until it has a locker" {
  var plan = one_bench()
  tab = open_with(plan)
  ask(tab, design)
  expect tab.count(css(".offer")) == 0
    and obstacles(tab) == ["There's nowhere to stow a cushion that's needed"]
  add_locker(edit plan, 1000, 450, 250)
  store_plan(tab, plan)
  ask(tab, "Look again")
  expect figures(tab, 1)[0] == "4 cushions"
  expect tab.texts(css("{first} .advice")) == ["Stowed: C and D (Locker 1).", "Nothing is stowed."]
}

test "one bench's infills are stowed in a locker that's free by day only" {
  var plan = one_bench()
  add_locker(edit plan, 1000, 450, 250, free: :day_only)
  tab = open_with(plan)
  ask(tab, design)
  expect figures(tab, 1)[0] == "4 cushions"
  expect tab.texts(css("{first} .advice")) == ["Stowed: C and D (Locker 1).", "Nothing is stowed."]
}

test "a narrow van's spare back is stowed in a locker that's free at night only" {
  var plan = narrow_van()
  add_locker(edit plan, 1950, 500, 200, free: :night_only)
  tab = open_with(plan)
  ask(tab, design)
  expect figures(tab, 1)[..2] == ["4 cushions", "2 moved"]
  expect tab.texts(css("{first} .advice")) == ["Nothing is stowed.", "Stowed: D (Locker 1)."]
  expect tab.texts(css("{first} .sizes span:not(.letter)"))[3] == "Left backrest"
}

test "neither van has anywhere to stow them if its locker is free only at the other time" {
  var bench = one_bench(), narrow = narrow_van()
  add_locker(edit bench, 1000, 450, 250, free: :night_only)
  add_locker(edit narrow, 1950, 500, 200, free: :day_only)
  tab = open_with(if each(true, false) { bench } else { narrow })
  ask(tab, design)
  expect tab.count(css(".offer")) == 0
    and obstacles(tab) == ["There's nowhere to stow a cushion that's needed"]
}

test "a U gets a design of eight cushions or fewer" {
  tab = open_with(u_shape())
  ask(tab, design)
  tab.click("Take offer 1")
  expect 6 <= saved_plan(tab).cushions.size <= 8 and tab.count(css(".check.bad")) == 0
}

test "the keyboard can ask for a design, leave it and take it" {
  tab = open_with(Example.dinette.plan())
  tab.focus(design)
  tab.press("enter")
  await_answer(tab)
  tab.press("escape")
  expect tab.count(css(".offer")) == 0 and tab.is_focused(design)
  tab.press("enter")
  await_answer(tab)
  tab.press("tab")
  expect tab.is_focused("Foam thickness")
  tab.press("tab")
  tab.press("enter")
  expect saved_plan(tab).cushions.size == 4 and tab.is_focused(design)
}

test "the offers fit a phone, and a finger takes one" {
  tab = open_phone(width: 360, height: 740)
  tab.tap(design)
  await_answer(tab)
  box = tab.bounding_box(css("dialog"))
  expect box.x >= 0.0
    and box.x + box.width <= 360.0
    and not tab.overflows_horizontally(css("dialog"))
  tab.tap("Take offer 1")
  expect tab.is_visible("The bed passes")
}

test "a double click on a command leaves its offers showing" {
  tab = open_with(Example.dinette.plan())
  tab.resize(1366, 900)
  tab.double_click(design)
  await_answer(tab)
  expect tab.is_visible("Take offer 1")
}

test "the views stay put when the tool changes, however wide the window is" {
  tab = open_with(Example.dinette.plan())
  for width in [800, 1250, 1310, 1360] {
    tab.resize(width, 900)
    tops = ["Cut", "New cushion", "Move"].map(tool => {
      tab.click(tool)
      tab.bounding_box(css("#plan-day")).y
    })

    expect tops.min() == tops.max()
  }
}

test "a bench that's 1 cm short of the bed's edge puts no sliver in the order" {
  var plan = Example.dinette.plan()
  plan.van.fixtures[1].outline.width = 1240
  tab = open_with(plan)
  ask(tab, design)
  expect figures(tab, 1)[0] == "4 cushions" and first_sizes(tab)[1] == "124 × 60 × 12 cm"
  tab.click("Take offer 1")
  tab.click("Order")
  expect tab.count(css(".caution")) == 0
}

test "the foam's thickness is kept for the next design, until the page is reloaded" {
  tab = open_with(Example.dinette.plan())
  ask(tab, design)
  enter(tab, "Foam thickness", "10")
  tab.click("Keep my plan")
  ask(tab, design)
  expect tab.value("Foam thickness") == "10"
  expect figures(tab, 1)[..3] == ["4 cushions", "2 moved", "250 litres of foam"]
  tab.reload()
  ask(tab, design)
  expect tab.value("Foam thickness") == "12"
}
