import test_tabs { css, open_tab }
import ./testing/page { drawn_at, enter, findings, footprint }

with test_tabs

test "the first screen shows good seats, and what's wrong with the bed" {
  tab = open_tab("/")
  expect tab.texts(css(".day .check h3")) == ["The seats are comfortable", "What's stowed fits"]
  expect tab.texts(css(".day .note"))
    == ["Right bench: 50 cm high and 48 cm deep.", "Left bench: 50 cm high and 50 cm deep."]
  expect tab.texts(css(".night .check h3")) == ["The bed doesn't pass", "Someone won't sleep well"]
  expect tab.texts(css(".night .tag")) == ["gap", "2 cm low"]
}

test "the gap is drawn where it is" {
  expect drawn_at(open_tab("/"), ".night .mark.gap") == "1180 900 120 300"
}

test "a size that's typed changes both views, and the bed passes once it's mended" {
  tab = open_tab("/")
  tab.focus("Left back (D) by day")
  enter(tab, "Thickness", "12")
  expect footprint(tab, "day", "D") == "1300 1680 1300 120"
  enter(tab, "Length", "142")
  expect footprint(tab, "day", "D") == "1180 1680 1420 120"
  expect footprint(tab, "night", "D") == "1180 900 1420 300"
  expect tab.texts(css(".night .check.good")) == [
    "The bed passes It's 190 × 180 cm, with no gap over 1 cm and no height difference over 0.5 cm.",
  ]
}

test "a size that makes no sense is turned down" {
  tab = open_tab("/")
  tab.focus("Left back (D) by day")
  enter(tab, "Length", each("0", "-5", "801"))
  expect tab.is_visible("Length has to be from 1 to 800 cm.")
  expect footprint(tab, "night", "D") == "1300 900 1300 300" and tab.is_disabled("Undo")
}

test "the checks follow the chosen limits" {
  tab = open_tab("/")
  enter(tab, "Height difference", "2")
  expect tab.texts(css(".night .tag")) == ["gap"]
  tab.click(css("summary"))
  enter(tab, "Least depth", "49")
  expect findings(tab, "day") == ["Right bench is 48 cm deep, and you want 49 to 58."]
}

test "one limit for foam is shown, and holds for both the seats and the bed" {
  tab = open_tab("/")
  expect tab.is_visible("For both the seats and the bed")
  enter(tab, "Least foam", "10.1")
  expect findings(tab, "day").is_empty()
  expect findings(tab, "night")[2]
    == "Left back (D) is only 10 cm thick, and you want at least 10.1."
  expect drawn_at(tab, ".night .mark.misfit") == "1300 900 1300 300"
  enter(tab, "Least foam", "12.1")
  expect findings(tab, "day")[0]
    == "Right bench has only 12 cm of foam, and you want at least 12.1."
}

test "a cushion is divided in both views, and Undo and Redo follow" {
  tab = open_tab("/")
  tab.focus("Right back (C) by night")
  tab.click("Half length")
  expect footprint(tab, "day", "F") == "1650 0 950 120"
  expect footprint(tab, "night", "F") == "1650 600 950 300"
  tab.click("Undo")
  expect tab.count(css("[data-letter=F]")) == 0 and footprint(tab, "day", "C") == "700 0 1900 120"
  tab.click("Redo")
  expect tab.count(css("[data-letter=F]")) == 2
}

test "laying, turning and placing a cushion in one view leave the other alone" {
  tab = open_tab("/")
  tab.focus("Left back (D) by day")
  tab.type("Which way up by day", "Lying flat")
  expect footprint(tab, "day", "D") == "1300 1500 1300 300"
  tab.click("Turn by day")
  enter(tab, "From the front by day", "100")
  expect footprint(tab, "day", "D") == "1000 500 300 1300"
  expect footprint(tab, "night", "D") == "1300 900 1300 300"
}

test "the plan outlasts a reload, and another tab's change can't be undone from this one" {
  tab = open_tab("/")
  tab.focus("Right seat (A) by day")
  enter(tab, "Name", "Window seat")
  other = open_tab("/")
  other.focus("Window seat (A) by night")
  other.click("Delete")
  expect tab.count(css("[data-letter=A]")) == 0 and tab.is_disabled("Undo")
  tab.reload()
  expect tab.count(css(".night .cushion")) == 4
}

test "the page's own suggestions mend the bed, and leave the seats comfortable" {
  tab = open_tab("/")
  tab.click("Make Infill (E) 60 cm long")
  tab.click("Make Left back (D) 12 cm thick")
  tab.click("Move Alan 8 cm over")
  expect tab.texts(css(".check h3")) == [
    "The seats are comfortable",
    "What's stowed fits",
    "The bed passes",
    "No join is under anyone's hips",
  ]
  expect tab.count(css(".mark")) == 0
}

test "a cushion is lettered with the same size in both views, and in the list" {
  tab = open_tab("/")
  expect tab.texts(css(".day [data-letter=D] text")) == ["D · Left back · 130 × 30 × 10"]
  expect tab.texts(css(".night [data-letter=D] text")) == ["D · Left back", "130 × 30 × 10"]
  expect tab.texts(css(".cushion-list small"))[3..] == ["130 × 30 × 10 cm", "48 × 30 × 12 cm"]
}

test "a gap passes once the limit is as wide as it is" {
  tab = open_tab("/")
  tab.click("Edit Infill (E)")
  enter(tab, "Length", "57")
  tab.click("Done")
  enter(tab, "Widest gap", "2.9")
  expect findings(tab, "night")[0] == "There's a gap of 3 × 30 cm in the bed."
  enter(tab, "Widest gap", "3")
  expect tab.texts(css(".night .tag")) == ["2 cm low"]
}

test "the least depth can be as much as the most, and no more" {
  tab = open_tab("/")
  tab.click(css("summary", text: "Your limits for the seats"))
  enter(tab, "Least depth", "58.1")
  expect tab.is_visible("Least depth has to be from 1 to 58 cm.") and tab.is_disabled("Undo")
  enter(tab, "Least depth", "58")
  expect findings(tab, "day") == [
    "Right bench is 48 cm deep, and you want 58 to 58.",
    "Left bench is 50 cm deep, and you want 58 to 58.",
  ]
}

test "a back that's cut to half its width leaves its second half standing in front of it" {
  tab = open_tab("/")
  tab.click("Edit Right back (C)")
  tab.click("Half width")
  expect footprint(tab, "night", "C") == "700 600 1900 150"
  expect footprint(tab, "night", "F") == "700 750 1900 150"
  expect footprint(tab, "day", "F") == "700 120 1900 120"
  expect findings(tab, "day") == [
    "Right back (F) is standing where there's no backrest.",
    "Right backrest rises only 15 cm above the seat, and you want 28.",
  ]
}

test "a cushion is only halved if each piece would be at least 1 cm" {
  tab = open_tab("/")
  tab.click("Edit Infill (E)")
  enter(tab, "Width", "1.9")
  tab.click("Half width")
  expect tab.is_visible("Each piece has to be at least 1 cm.")
  expect tab.count(css("[data-letter=F]")) == 0 and footprint(tab, "night", "E") == "700 900 480 19"
  enter(tab, "Width", "2")
  tab.click("Half width")
  expect ["E", "F"].map(letter => footprint(tab, "night", letter))
    == ["700 900 480 10", "700 910 480 10"]
}
