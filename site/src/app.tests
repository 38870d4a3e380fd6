import test_tabs { css, open_tab }

with test_tabs

test "the first screen shows good seats, and what's wrong with the bed" {
  tab = open_tab("/")
  expect tab.texts(css(".day .check h3")) == ["The seats are comfortable", "What's stowed fits"]
  expect tab.texts(css(".day .note"))
    == ["Right bench: 50 cm high and 48 cm deep.", "Left bench: 50 cm high and 50 cm deep."]
  expect tab.texts(css(".night .check h3")) == ["The bed doesn't pass", "Someone won't sleep well"]
  expect tab.texts(css(".night .tag")) == ["gap", "2 cm low"]
}

test "the gap is drawn where it is" {
  tab = open_tab("/")
  drawn =
    ["x", "y", "width", "height"].map(name => tab.attribute(css(".night .mark.gap"), name) else "")
  expect drawn == ["1180", "900", "120", "300"]
}
