// A file as the page first saved it, with every part of that format, whole and then damaged.
import json
import ./cushion { Time }
import ./evening
import ./instructions
import ./mends
import ./order
import ./plan { Plan }
import ./review { Review }
import ./scene { Scene }

const sample = `{"van":{"length":2600,"width":1800,"platform":{"outline":{"x":700,"y":0,"length":1900,"width":1200},"height":380},"fixtures":[`
  + `{"kind":"seat","name":"Bench","outline":{"x":700,"y":0,"length":1900,"width":600},"height":380},`
  + `{"kind":"backrest","name":"","outline":{"x":700,"y":0,"length":1900,"width":100},"height":280},`
  + `{"kind":"cupboard","name":"Kitchen","outline":{"x":0,"y":0,"length":700,"width":550},"height":850}]},"cushions":[`
  + `{"letter":0,"name":"Seat","size":{"length":1900,"width":600,"thickness":120},"day":{"in_use":{"x":700,"y":0,"lie":{"pose":"flat","is_turned":false}}},"night":{"in_use":{"x":700,"y":0,"lie":{"pose":"flat","is_turned":false}}}},`
  + `{"letter":1,"name":"Back","size":{"length":1900,"width":300,"thickness":120},"day":{"in_use":{"x":700,"y":0,"lie":{"pose":"on_edge","is_turned":false}}},"night":{"in_use":{"x":700,"y":600,"lie":{"pose":"flat","is_turned":false}}}},`
  + `{"letter":2,"name":"","size":{"length":300,"width":1900,"thickness":120},"day":{"stowed":0},"night":{"in_use":{"x":700,"y":900,"lie":{"pose":"flat","is_turned":true}}}}],`
  + `"lockers":[{"name":"Roof","length":2000,"width":500,"height":250}],"sleepers":[{"name":"Jean","height":1640,"across":330,"headroom":50}],"head_end":"rear",`
  + `"limits":{"gap":10,"step":5,"least_foam":80,"least_depth":420,"most_depth":580,"least_height":400,"most_height":530},"fabric":{"roll_width":1400,"seam":15,"has_direction":false}}`

test "a file that was saved earlier opens ready to order, with its locker free day and night" {
  plan = json.try_decode<Plan>(sample) else panic("the file was refused")
  expect review.warning(plan) is none
  expect json.encode(plan)
    == sample.replace(`"height":250}`, `"height":250,"free":"day_and_night"}`)
}

// Puts new numbers in place of some of the sample's, which are known by their order.
fn damaged(changes: [(u8, i16)]) -> Text {
  var text = "", count = 0
  for at, part in sample.split(':').list() {
    digits = part.bytes.skip(0, ascii_set("0123456789"))
    if at > 0 { text.add(":") }
    if digits > 0 and changes.first_where(it => it.0 == count) is some((_, number)) {
      text.add("{number}{part[digits..]}")
    } else {
      text.add(part)
    }

    if digits > 0 { count += 1 }
  }

  text
}

test "a file with wrong numbers is refused, or else gets through every stage" (
  changes: List<(u8, i16)>,
) {
  plan = json.try_decode<Plan>(damaged(changes)) else return
  for time in Time.all {
    for found in Review(plan, time).findings() {
      if mends.suggest(plan, time, found.subject) is some(mend) { expect not mend.label.is_empty() }
    }
  }

  steps = evening.steps(plan)
  for at, step in steps {
    expect instructions.describe(plan, steps[..at], step).text.ends_with(".")
  }

  expect not Scene(plan).limits().is_empty()
  expect plan.cushions.all(it => order.as_text(plan).contains(it.title()))
}
