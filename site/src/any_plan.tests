// Reads both views back, for any plan that can be saved.
import test_tabs { css }
import ./rules/cushion { Cushion, Spot, Time, letter_text }
import ./testing/generated { AnyPlan }
import ./testing/page { footprint, open_with }

with test_tabs

// Where a cushion should be drawn, as "x y width height".
fn outline_of(cushion: Cushion, spot: Spot) -> Text {
  size = cushion.size
  (along, across) = match spot.lie.pose {
    :flat => (size.length, size.width)
    :on_edge => (size.length, size.thickness)
    :on_end => (size.thickness, size.width)
  }

  "{spot.x} {spot.y} {if spot.lie.is_turned { "{across} {along}" } else { "{along} {across}" }}"
}

test "each view shows every cushion once, in its place and at its one size" (given: AnyPlan) {
  set_time_limit(2m)
  plan = given.plan()
  tab = open_with(plan)
  for time in Time.all {
    expect tab.count(css(".{time.name} [data-letter]")) == plan.cushions.size
    free = plan.lockers.count(it => it.free is :day_and_night or it.free.name == "{time.name}_only")
    expect tab.count(css(".{time.name} .locker")) == free
    for cushion in plan.cushions {
      letter = letter_text(cushion.letter)
      match cushion.place(time) {
        :in_use(spot) => expect footprint(tab, time.name, letter) == outline_of(cushion, spot)
        :stowed(at) => {
          shown = tab.texts(css("#locker-{time.name}-{at} [data-letter={letter}]"))
          expect shown.size == 1 and shown[0].ends_with(" {cushion.size.text()}")
        }
      }
    }
  }
}
