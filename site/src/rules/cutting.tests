import ./examples { Example }

fn cut(time: Time, x: Int, y: Int) -> Cut? {
  cut_at(Example.old_cushions.plan(), time, Point { x, y }, 25)
}

test "scissors go in from the nearest edge" {
  expect cut(:night, 1403, 550) == Cut { letter: 0, side: :length, at: 700 }
  expect cut(:night, 750, 204) == Cut { letter: 0, side: :width, at: 200 }
}

test "they cut the cushion that's on top, and never its thickness" {
  expect cut(:day, 740, 60) == Cut { letter: 2, side: :length, at: 40 }
}

test "they cut nothing on the floor, or at a cushion's very end" {
  expect cut(:day, 1500, 900) is none and cut(:day, 705, 60) is none
}
