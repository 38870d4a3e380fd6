// Steps and questions that the page's tests share.
import test_tabs { BrowserTab, css }

pub fn enter(tab: BrowserTab, field: Str, text: Str) {
  tab.type(field, text)
  tab.press("enter")
}

pub fn findings(tab: BrowserTab, time: Str) -> List<Text> { tab.texts(css(".{time} .finding p")) }

// Where an SVG rectangle is drawn, as "x y width height".
pub fn drawn_at(tab: BrowserTab, selector: Str) -> Text {
  ["x", "y", "width", "height"].map(name => tab.attribute(css(selector), name) else "?").join(" ")
}

pub fn footprint(tab: BrowserTab, time: Str, letter: Str) -> Text {
  drawn_at(tab, ".{time} .cushion[data-letter={letter}] .cover")
}
