import ./cushion { Place }
import ./measures { Length }

fn cushions_of(sizes: [(Length, Length, Length)]) -> List<Cushion> {
  List.filled_by(sizes.size, letter => {
    (length, width, thickness) = sizes[letter]
    Cushion {
      letter,
      name: "",
      size: Dimensions { length, width, thickness },
      day: :stowed(0),
      night: :stowed(0),
    }
  })
}

fn outcome(sizes: [(Length, Length, Length)], x: Int, y: Int, z: Int) -> Outcome {
  pack(cushions_of(sizes), Extent { x, y, z })
}

test "an empty locker is packed" { expect outcome([], 10, 10, 10) == :fits([]) }

test "a cushion is stood on end if that's the only way in" {
  expect outcome([(900, 300, 100)], 300, 100, 900)
    == :fits([Solid { x: 0, y: 0, z: 0, extent: Extent { x: 300, y: 100, z: 900 } }])
  expect outcome([(200, 50, 50), (900, 300, 100)], 300, 100, 899) == :too_big(1)
}

test "enough room by volume isn't enough" {
  expect outcome([(600, 600, 120), (600, 600, 120)], 1000, 1000, 200) == :no_way_found
  expect outcome([(600, 600, 120), (600, 600, 120)], 1000, 1000, 240) is :fits(_)
  expect outcome([(600, 600, 120), (600, 600, 120)], 600, 600, 239) == :overfull
}

test "four cushions that only fit as a pinwheel are packed" {
  expect outcome([(600, 400, 100); 4], 1000, 1000, 100) is :fits(_)
}

test "a whole alphabet is packed, or given up on, without a long wait" {
  expect outcome([(300, 300, 100); 26], 900, 900, 300) is :fits(_)
  expect outcome([(300, 300, 300); 26], 899, 899, 899) == :no_way_found
}

type Thin = Int where 10 <= it <= 150

test "a stack that's exactly as tall as its locker fits" (a: Thin, b: Thin, c: Thin) {
  expect outcome([(500, 400, a), (400, 500, b), (500, 400, c)], 500, 400, a + b + c) is :fits(_)
}

test "six cushions that stand side by side, like books on a shelf, fit" {
  expect outcome([(540, 270, 120); 6], 720, 561, 285) is :fits(_)
}
