import test_tabs { css, open_tab }
import ./testing/page {
  ask, await_answer, drawn_at, enter, figures, findings, footprint, open_with, saved_plan,
  store_plan,
}
import ./testing/plans {
  dinette_with_a_join, narrow_van_with_cushions, two_benches_with_backs, u_with_cushions,
  with_six_tight_backs,
}

with test_tabs

const rearrange = "Rearrange my cushions"
const too_late = "Your plan has changed, so these offers can no longer be taken."

test "the first offer takes the dinette's join away, and one Undo brings it back" {
  before = dinette_with_a_join()
  tab = open_with(before)
  expect findings(tab, "night").size == 2
  tab.click("Order")
  (foam, fabric) = (tab.texts(css("table")), tab.texts(css(".stats dd"))[2])
  tab.click("Cushions")
  ask(tab, rearrange)
  expect figures(tab, 1) == ["5 cushions", "4 moved", "300 litres of foam", "{fabric} of fabric"]
  expect tab.count(css(".offer")) == 3 and tab.count(css(".offer .night .sleeper")) == 6
  expect saved_plan(tab) == before and tab.count(css(".offer .on-join")) == 0

  tab.click("Take offer 1")
  after = saved_plan(tab)
  expect after.cushions.map(it => (it.size, it.day)) == before.cushions.map(it => (it.size, it.day))
  expect tab.count(css(".offer")) == 0 and tab.count(css(".check.bad")) == 0
  tab.click("Order")
  expect tab.count(css(".caution")) == 0 and tab.texts(css("table")) == foam
  tab.click("Undo")
  tab.click("Cushions")
  expect saved_plan(tab) == before and findings(tab, "night").size == 2 and tab.is_disabled("Undo")
}

test "taking any offer gives just the plan that it showed" {
  tab = open_with(dinette_with_a_join())
  ask(tab, rearrange)
  number = each(1..=3)
  card = `[aria-label="Offer ` + "{number}" + `"]`
  places = [
    ("day", "A"), ("day", "B"), ("day", "C"), ("day", "D"), ("night", "A"), ("night", "B"),
    ("night", "C"), ("night", "D"), ("night", "E"),
  ]
  shown =
    places.map(((time, letter)) => drawn_at(tab, "{card} .{time} [data-letter={letter}] .cover"))
  expect tab.texts(css("{card} .advice"))
    == ["Stowed: E (Under the rear bench).", "Nothing is stowed."]
  tab.click("Take offer {number}")
  expect places.map(((time, letter)) => footprint(tab, time, letter)) == shown
}

test "backs that leave a gap within the limit are moved, but not if it's over the limit" {
  tab = open_with(two_benches_with_backs(295))
  ask(tab, rearrange)
  expect tab.texts(css(`[aria-label="Offer 1"] .sizes small`)) == [
    "190 × 60 × 12 cm",
    "190 × 60 × 12 cm",
    "190 × 30 × 12 cm, moved",
    "190 × 29.5 × 12 cm, moved",
  ]
  tab.click("Keep my plan")
  tab.click("Edit Left back (D)")
  enter(tab, "Width", "28")
  tab.click("Done")
  enter(tab, "Widest gap", "0")
  before = saved_plan(tab)
  ask(tab, rearrange)
  expect tab.is_visible("No plan was found.") and tab.count(css(".offer")) == 0
  expect saved_plan(tab) == before
}

test "a U's first offer moves its five backs, and stows three" {
  tab = open_with(u_with_cushions())
  ask(tab, rearrange)
  expect figures(tab, 1)[..2] == ["8 cushions", "5 moved"]
  expect tab.texts(css(".offer .night .advice"))[0] == "Stowed: D, F and H (Locker 1)."
}

test "a narrow van's spare back goes on the cab seats, and never under the bench" {
  tab = open_with(narrow_van_with_cushions())
  ask(tab, rearrange)
  expect tab.texts(css(".offer .night .advice"))[0] == "Stowed: D (Cab seats)."
  expect not tab.texts(css(".offer .advice")).any(it => it.contains("Under the bench"))
  tab.click("Take offer 1")
  expect ["A", "C", "B"].map(letter => footprint(tab, "night", letter))
    == ["700 0 1900 600", "700 600 1900 300", "700 900 1900 600"]
  tab.click("Evening")
  expect tab.count(css(".caution")) == 0 and tab.is_visible("Stow Left back (D) in “Cab seats”.")
}

test "offers can't be taken once another tab has changed the plan, even if it changes it back" {
  tab = open_with(dinette_with_a_join())
  other = open_tab("/")
  ask(tab, rearrange)
  expect not tab.is_disabled("Take offer 1") and not tab.is_visible(too_late)
  enter(other, "Widest gap", "2")
  expect tab.is_disabled("Take offer 1") and tab.is_visible(too_late)
  other.click("Undo")
  expect tab.is_disabled("Take offer 1") and saved_plan(tab) == dinette_with_a_join()
  ask(tab, "Look again")
  tab.click("Take offer 1")
  expect other.is_visible("No join is under anyone's hips")
}

test "nor if it changed while the search went on" {
  tab = open_with(dinette_with_a_join())
  tab.click(rearrange)
  expect tab.screen().contains("Looking for plans")
  store_plan(tab, two_benches_with_backs(300))
  await_answer(tab)
  expect tab.is_disabled("Take offer 1")
}

test "when two tabs have offers, only the first to take one does" {
  tab = open_with(dinette_with_a_join())
  other = open_tab("/")
  ask(tab, rearrange)
  ask(other, rearrange)
  other.click("Take offer 2")
  expect tab.is_disabled("Take offer 1")
}

test "an offer of the plan that you have is a step for Undo too" {
  tab = open_with(dinette_with_a_join())
  ask(tab, rearrange)
  tab.click("Take offer 1")
  mended = saved_plan(tab)
  ask(tab, rearrange)
  expect tab.count(css(".badge", text: "As you have it now")) == 1
  tab.click("Take offer 1")
  tab.click("Undo")
  expect saved_plan(tab) == mended
}

test "a back is put back on the bed, and the six that are tightly stowed stay where they are" {
  ready = with_six_tight_backs()
  tab = open_with(ready)
  tab.click("Edit Long back (C)")
  enter(tab, "From the right wall by night", "60")
  expect tab.is_visible("The bed doesn't pass")
  ask(tab, rearrange)
  expect tab.count(css("dialog .check")) == 0
  tab.click("Take offer 1")
  expect saved_plan(tab) == ready
}
