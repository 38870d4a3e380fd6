import test_tabs
import ./page_helpers { open_laptop, saved_plan }

with test_tabs

test "a length that's typed is saved, and a click on a mend that it does away with makes no other" {
  (cushion, typed, back, infill) = each(
    ("Left back (D)", "142", "142 × 30 × 10 cm", "48 × 30 × 12 cm"),
    ("Infill (E)", "59.5", "130 × 30 × 10 cm", "59.5 × 30 × 12 cm"),
  )
  tab = open_laptop()
  tab.click("Edit {cushion}")
  tab.type("Length", typed)
  tab.hover("Make Infill (E) 60 cm long")
  tab.pointer_down()
  tab.pointer_up()
  expect saved_plan(tab).cushions[3..].map(it => it.size.text()) == [back, infill]
}
