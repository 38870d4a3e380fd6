import test_tabs { BrowserTab, css }
import ./rules/cushion { Time }
import ./rules/examples { Example }
import ./rules/mends
import ./rules/plan { Plan }
import ./rules/review { Review }
import ./testing/page { open_laptop, saved_plan, store_plan }

with test_tabs

test "a length that's typed is saved, and a click on a mend that it does away with makes no other" {
  (cushion, typed, back, infill) = each(
    ("Left back (D)", "142", "142 × 30 × 10 cm", "48 × 30 × 12 cm"),
    ("Infill (E)", "59.5", "130 × 30 × 10 cm", "59.5 × 30 × 12 cm"),
  )
  tab = open_laptop()
  tab.click("Edit {cushion}")
  tab.type("Length", typed)
  tab.hover("Make Infill (E) 60 cm long")
  tab.pointer_down()
  tab.pointer_up()
  expect saved_plan(tab).cushions[3..].map(it => it.size.text()) == [back, infill]
}

// The plan as it is, and as it would be after any mend of its own that has this label.
fn allowed(plan: Plan, label: Str) -> List<Plan> {
  var plans: List<Plan> = [plan]
  for time in Time.all {
    for found in Review(plan, time).findings() {
      if mends.suggest(plan, time, found.subject) is some(mend) and mend.label == label {
        var next = copy plan
        mend.apply(edit next)
        plans.push(next)
      }
    }
  }

  plans
}

// Each is the button that opens a panel, a field there, and what's typed. Between them they take
// each mend away, change it, put another before it, or leave them all alone.
const entries: List<(Text?, Text, Text)> = [
  ("Edit Left back (D)", "Length", "142"),
  ("Edit Left back (D)", "Length", "125"),
  ("Edit Left back (D)", "Thickness", "12"),
  ("Edit Infill (E)", "Length", "60"),
  ("Edit Infill (E)", "Thickness", "9"),
  ("Edit Right back (C)", "Width", "27"),
  ("Edit Right seat (A)", "Name", "Window seat"),
  ("Alan, 178 cm", "Spine from the side", "125"),
  (none, "Widest gap", "10"),
  (none, "Height difference", "2"),
]

fn start_typing(tab: BrowserTab, entry: (Text?, Text, Text)) {
  (opener, field, typed) = entry
  store_plan(tab, Example.old_cushions.plan())
  tab.reload()
  if opener is some(button) { tab.click(button) }
  tab.type(field, typed)
}

test "whatever is typed is saved, and then a press makes the mend that it was on, or none" {
  set_time_limit(2m)
  entry = entries[each(0..entries.size)]
  tab = open_laptop()
  labels = tab.texts(css(".mend"))
  start_typing(tab, entry)
  tab.press("enter")
  entered = saved_plan(tab)
  expect labels.size == 3 and entered != Example.old_cushions.plan()
  for label in labels {
    start_typing(tab, entry)
    tab.hover(label)
    tab.pointer_down()
    tab.pointer_up()
    expect allowed(entered, label).has(saved_plan(tab))

    start_typing(tab, entry)
    tab.finger_down(label, 40.0, 12.0)
    tab.finger_up()
    expect allowed(entered, label).has(saved_plan(tab))
  }
}

test "a mend that typing leaves alone is made, by a click, a tap or a key" {
  (tab, label) = (open_laptop(), "Make Infill (E) 60 cm long")
  start_typing(tab, ("Edit Right seat (A)", "Name", "Window seat"))
  match each(0..3) {
    0 => tab.click(label)
    1 => tab.tap(label)
    else => tab.press_in(label, "enter")
  }

  cushions = saved_plan(tab).cushions
  expect cushions[0].name == "Window seat" and cushions[4].size.length == 600
}
