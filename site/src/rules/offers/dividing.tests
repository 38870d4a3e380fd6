import ../../testing/builders { endless, locker }
import ../van

fn infill(length: Int, width: Int) -> Slab {
  Slab { area: Rect.at(0, 0, length, width), thickness: 120, axes: [:x, :y] }
}

// The length, the width and the locker of each piece.
fn pieces(slabs: [Slab], lockers: [Locker], time: Time = :day) -> List<(Int, Int, Int)>? {
  var dividers = Dividers(lockers), effort = endless(:usual)
  (try dividers.at(time).divide(slabs, edit effort)).flatten()
    .map(it => (it.rect.length(), it.rect.width(), it.locker))
}

test "an infill is left whole if it fits, and halved if it has to be" {
  expect pieces([infill(1900, 320)], [locker(1900, 450, 250)]) == some([(1900, 320, 0)])
  expect pieces([infill(1900, 320)], [locker(1000, 450, 250)])
    == some([(950, 320, 0), (950, 320, 0)])
  expect pieces([infill(1900, 320)], [locker(1000, 300, 230)]) is none
  expect pieces([infill(1900, 320)], []) is none and pieces([], []) == some([])
}

test "no cut goes under the hips, and a back isn't cut into tiers" {
  under_hips = Slab { ..infill(1900, 400), hips: [Rect.at(850, 20, 300, 360)] }
  expect pieces([under_hips], [locker(1100, 450, 250)]) == some([(850, 400, 0), (1050, 400, 0)])
  shelf = [locker(1900, 250, 250)]
  expect pieces([infill(1900, 400)], shelf) == some([(1900, 200, 0), (1900, 200, 0)])
  expect pieces([Slab { ..infill(1900, 400), axes: [:x] }], shelf)?.size == 8
}

test "the pieces are unequal if the lockers are" {
  expect pieces([infill(1900, 400)], [locker(1300, 400, 120), locker(600, 400, 120)])
    == some([(600, 400, 1), (1300, 400, 0)])
}

test "pieces are cut to suit the lockers that are free, however large the others are" {
  at_night = Locker { ..locker(2000, 2000, 2000), free: :night_only }
  lockers = [at_night, at_night, at_night, locker(1300, 400, 120), locker(600, 400, 120)]
  expect pieces([infill(1900, 400)], lockers) == some([(600, 400, 4), (1300, 400, 3)])
  expect pieces([infill(1900, 400)], lockers, time: :night) == some([(1900, 400, 0)])
}

test "what's been worked out is remembered, and for both times only if they have the same lockers" {
  (free, then) = each(
    (van.Availability.day_and_night, Time.night),
    (van.Availability.day_only, Time.night),
    (van.Availability.night_only, Time.day),
  )
  var dividers = Dividers([Locker { ..locker(1000, 450, 250), free }])
  var plenty = endless(:usual), nothing = Effort(:usual, 0)
  found = dividers.at(then.other()).divide([infill(1900, 320)], edit plenty)
  expect found is not none
  expect dividers.at(then.other()).divide([infill(1900, 320)], edit nothing) == found
  expect dividers.at(then).divide([infill(1900, 320)], edit nothing)
    == if free is :day_and_night { found } else { none }
}

test "having nothing to stow takes no effort" {
  var divider = Divider([], :day), nothing = Effort(:usual, 0)
  expect divider.divide([], edit nothing) == some([])
}

type Count = Int where 0 <= it <= 3

test "whenever the effort runs out, every slab is divided whole or there's no answer" (
  units: u16,
  count: Count,
) {
  var divider = Divider([locker(1000, 450, 500)], :day), effort = Effort(:usual, units)
  found = divider.divide(List.filled(count, infill(1900, 200)), edit effort) else return
  expect found.map(shares => shares.sum(it => it.rect.area())) == List.filled(count, 1900 * 200)
}
