import test_tabs { BrowserTab, css, open_tab }
import ./rules/cushion { Cushion, Dimensions }
import ./rules/examples { Example }
import ./testing/page { drawn_at, enter, open_with }

with test_tabs

fn open_order_of(count: Int, size: Dimensions) -> BrowserTab {
  var plan = Example.dinette.plan()
  model = copy plan.cushions[4]
  for letter in 0..5 { plan.remove_cushion(letter) }
  for letter in 0..count { plan.put(Cushion { ..model, letter, name: "", size }) }

  tab = open_with(plan)
  tab.click("Order")
  tab
}

test "the foam is listed by size, and follows a change to a cushion" {
  tab = open_tab("/")
  tab.click("Make Infill (E) 60 cm long")
  tab.click("Order")
  expect tab.texts(css(".foam tbody td")).chunks(5).list().map(row => row.join(" | ")) == [
    "Right seat (A) and Left seat (B) | 2 | 190 cm | 60 cm | 12 cm",
    "Right back (C) | 1 | 190 cm | 30 cm | 12 cm",
    "Left back (D) | 1 | 130 cm | 30 cm | 10 cm",
    "Infill (E) | 1 | 60 cm | 30 cm | 12 cm",
  ]

  // That's 273.6 + 68.4 + 39 + 21.6 litres, and 3 × 1.9 + 1.3 + 0.6 metres of zip.
  figures = tab.texts(css(".stats dd"))
  expect figures[..2] == ["5 pieces", "403 litres in all"] and figures[4] == "7.6 m"
  expect tab.texts(css(".covers tbody td"))[6..8]
    == ["Left back (D)", "2 of 133 × 33, 2 of 133 × 13, 2 of 33 × 13"]
  expect tab.count(css(".swatch")) == 30
}

test "the fabric follows the roll, the seam and the direction" {
  tab = open_order_of(1, Dimensions { length: 2000, width: 600, thickness: 100 })
  enter(tab, "Seam allowance", "0")
  expect tab.texts(css(".stats dd"))[2] == "2.1 m"
  tab.click(css("[type=checkbox]"))
  expect tab.texts(css(".stats dd"))[2] == "2.6 m"
  enter(tab, "Roll width", "160")
  expect tab.texts(css(".stats dd"))[2..4] == ["2.0 m", "from a roll 160 cm wide"]
  expect drawn_at(tab, ".bolt") == "0 0 2000 1600"
}

test "the copied order has every figure, and says if the plan isn't ready" {
  tab = open_order_of(1, Dimensions { length: 1250, width: 200, thickness: 125 })
  tab.click("Copy the order")
  expect tab.copied() == """
    This plan isn't ready: the seats need work, the bed doesn't pass and someone won't sleep well.

    Foam (length × width × thickness)
    1 of 125 × 20 × 12.5 cm, for Cushion A

    Fabric: 1.0 m of a roll 140 cm wide
    Zip: 1.3 m

    Panels to cut, in cm, with 1.5 cm seams included
    Cushion A: 2 of 128 × 23, 2 of 128 × 15.5, 2 of 23 × 15.5
    """
}

test "all 26 cushions are listed, and an empty plan has nothing to order" {
  size = Dimensions { length: 400, width: 300, thickness: 100 }
  expect open_order_of(26, size).count(css(".covers tbody tr")) == 26
  expect open_order_of(0, size).is_visible("There's nothing to order yet. Add some cushions first.")
}

test "each panel is drawn at its own place on the roll" {
  tab = open_order_of(1, Dimensions { length: 2000, width: 600, thickness: 100 })
  enter(tab, "Seam allowance", "0")

  // The first rectangle is the roll itself.
  expect [2, 3, 4, 5, 6, 7].map(nth => drawn_at(tab, ".roll rect:nth-of-type({nth})")) == [
    "0 0 2000 600", "0 600 2000 600", "0 1200 2000 100", "0 1300 2000 100", "2000 0 100 600",
    "2000 600 100 600",
  ]
}

test "a mattress that's too wide for the roll is pieced, until the roll is just wide enough" {
  tab = open_tab("/")
  for name in ["Left seat (B)", "Right back (C)", "Left back (D)", "Infill (E)"] {
    tab.focus("{name} by night")
    tab.press("delete")
  }

  tab.click("Edit Right seat (A)")
  enter(tab, "Width", "140")
  enter(tab, "Thickness", "10")
  tab.click("Order")
  expect tab.texts(css(".stats dd"))[1..3] == ["266 litres in all", "7.8 m"]
  expect tab.texts(css(".covers tbody td"))
    == ["Right seat (A)", "4 of 193 × 73 (pieced), 2 of 193 × 13, 2 of 143 × 13"]
  enter(tab, "Roll width", "143")
  expect tab.texts(css(".stats dd"))[2] == "5.8 m"
  expect tab.texts(css(".covers tbody td"))[1] == "2 of 193 × 143, 2 of 193 × 13, 2 of 143 × 13"
}
