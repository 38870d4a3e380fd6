// Steps and questions that the page's tests share.
import json
import test_tabs { BrowserTab, becomes_true, css, open_blank_tab, open_tab }
import ../rules/plan { Plan }

pub fn open_with(plan: Plan) -> BrowserTab {
  tab = open_tab("/")
  store_plan(tab, plan)
  tab
}

pub fn open_laptop() -> BrowserTab {
  tab = open_tab("/")
  tab.resize(1366, 900)
  tab
}

// It has a touch screen.
pub fn open_phone(width: Int = 390, height: Int = 800) -> BrowserTab {
  tab = open_blank_tab()
  tab.add_touch_screen()
  tab.resize(width, height)
  tab.visit("/")
  tab
}

// Saves a plan as another tab would, and the page then shows it.
pub fn store_plan(tab: BrowserTab, plan: Plan) { tab.store(:local, "plan", json.encode(plan)) }

pub fn saved_plan(tab: BrowserTab) -> Plan {
  text = tab.stored(:local, "plan") else panic("no plan is saved")
  json.try_decode<Plan>(text) else panic("the saved plan can't be read")
}

pub fn enter(tab: BrowserTab, field: Str, text: Str) {
  tab.type(field, text)
  tab.press("enter")
}

pub fn findings(tab: BrowserTab, time: Str) -> List<Text> { tab.texts(css(".{time} .finding p")) }

// Where an SVG rectangle is drawn, as "x y width height".
pub fn drawn_at(tab: BrowserTab, selector: Str) -> Text {
  ["x", "y", "width", "height"].map(name => tab.attribute(css(selector), name) else "?").join(" ")
}

pub fn footprint(tab: BrowserTab, time: Str, letter: Str) -> Text {
  drawn_at(tab, ".{time} .cushion[data-letter={letter}] .cover")
}

// Points at a place on the van's floor, which is given in millimetres.
pub fn point(tab: BrowserTab, time: Str, x: Int, y: Int) {
  tab.point_at(css("#plan-{time}"), F64(x), F64(y))
}

pub fn begin_drag(tab: BrowserTab, time: Str, from: (Int, Int), to: (Int, Int)) {
  point(tab, time, from.0, from.1)
  tab.pointer_down()
  point(tab, time, to.0, to.1)
}

pub fn drag(tab: BrowserTab, time: Str, from: (Int, Int), to: (Int, Int)) {
  begin_drag(tab, time, from, to)
  tab.pointer_up()
}

// The ends of an SVG line, as "x1 y1 x2 y2".
pub fn line_at(tab: BrowserTab, selector: Str) -> Text {
  ["x1", "y1", "x2", "y2"].map(name => tab.attribute(css(selector), name) else "?").join(" ")
}

// Chooses from the Plan menu.
pub fn choose(tab: BrowserTab, item: Str) {
  tab.click("Plan")
  tab.click(item)
}

pub fn open_file(tab: BrowserTab, text: Str) {
  tab.add_file("plan.json", "application/json", text.bytes)
  tab.type("Plan file", "plan.json")
}

pub fn await_answer(tab: BrowserTab) {
  expect becomes_true(10s, () => not tab.screen().contains("Looking for plans"))
}

pub fn ask(tab: BrowserTab, command: Str) {
  tab.click(command)
  await_answer(tab)
}

// The figures that an offer gives, in the order that they're shown.
pub fn figures(tab: BrowserTab, number: Int) -> List<Text> {
  tab.texts(css(`[aria-label="Offer ` + "{number}" + `"] .figures li`))
}
