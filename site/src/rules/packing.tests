import ./measures { Length }

fn dimensions_of(sizes: [(Length, Length, Length)]) -> List<Dimensions> {
  sizes.map(((length, width, thickness)) => Dimensions { length, width, thickness })
}

fn outcome(sizes: [(Length, Length, Length)], x: Int, y: Int, z: Int) -> Outcome {
  pack(dimensions_of(sizes), Extent { x, y, z })
}

test "an empty locker is packed" { expect outcome([], 10, 10, 10) == :fits([]) }

test "a cushion is stood on end if that's the only way in" {
  expect outcome([(900, 300, 100)], 300, 100, 900)
    == :fits([Solid { x: 0, y: 0, z: 0, extent: Extent { x: 300, y: 100, z: 900 } }])
  expect outcome([(200, 50, 50), (900, 300, 100)], 300, 100, 899) == :too_big(1)
}

test "enough room by volume isn't enough" {
  expect outcome([(600, 600, 120), (600, 600, 120)], 1000, 1000, 200) == :no_way_found
  expect outcome([(600, 600, 120), (600, 600, 120)], 1000, 1000, 240) is :fits(_)
  expect outcome([(600, 600, 120), (600, 600, 120)], 600, 600, 239) == :overfull
}

test "four cushions that only fit as a pinwheel are packed" {
  expect outcome([(600, 400, 100); 4], 1000, 1000, 100) is :fits(_)
}

test "a whole alphabet is packed, or given up on, without a long wait" {
  expect outcome([(300, 300, 100); 26], 900, 900, 300) is :fits(_)
  expect outcome([(300, 300, 300); 26], 899, 899, 899) == :no_way_found
}

type Thin = Int where 10 <= it <= 150

test "a stack that's exactly as tall as its locker fits" (a: Thin, b: Thin, c: Thin) {
  expect outcome([(500, 400, a), (400, 500, b), (500, 400, c)], 500, 400, a + b + c) is :fits(_)
}

test "six cushions that stand side by side, like books on a shelf, fit" {
  expect outcome([(540, 270, 120); 6], 720, 561, 285) is :fits(_)
}

test "two cushions in a pile and one beside them fit, with no height to spare" {
  sizes: List<(Length, Length, Length)> = [(530, 300, 110), (560, 330, 90), (490, 360, 100)]
  expect outcome(sizes, 1200, 400, 190) is :fits(_)
  expect outcome(sizes, 1200, 400, 189) == :no_way_found
}

test "four mixed cushions fit in one layer" {
  expect outcome(
    [(700, 500, 100), (780, 600, 100), (500, 370, 100), (620, 200, 100)],
    1200,
    1070,
    100,
  ) is :fits(_)
}

test "four mixed cushions fit in two layers" {
  expect outcome(
    [(1200, 800, 100), (800, 420, 100), (680, 530, 100), (940, 270, 100)],
    1450,
    920,
    200,
  ) is :fits(_)
}

type Long = Int where 400 <= it <= 600
type Wide = Int where 250 <= it <= 400
type Thick = Int where 80 <= it <= 120
type Count = Int where 1 <= it <= 12
type Few = Int where 1 <= it <= 2
type Spare = Int where 0 <= it <= 50

// `lie` turns the locker, so that the piles may run along it, across it or upward.
fn fits_in(sizes: [(Length, Length, Length)], room: Dimensions, lie: Lie) -> Bool {
  pack(dimensions_of(sizes), lie.extent(room)) is :fits(_)
}

test "cushions of any sizes fit a locker that holds them in one pile" (
  foam: List<(Long, Wide, Thick, Bool)>,
  lie: Lie,
) {
  sizes: List<(Length, Length, Length)> = foam.first_items(26)
    .map(((long, wide, thick, is_turned)) => {
      if is_turned { (wide, long, thick) } else { (long, wide, thick) }
    })

  pile = max(10, sizes.sum(it => Int(it.2)))
  expect fits_in(sizes, Dimensions { length: 600, width: 400, thickness: pile }, lie)
}

test "cushions of one size fit a locker that holds them in rows of piles" (
  size: (Long, Wide, Thick),
  counts: (Few, Few, Count),
  spare: (Spare, Spare, Spare),
  lie: Lie,
) {
  room = Dimensions {
    length: counts.0 * size.0 + spare.0,
    width: counts.1 * size.1 + spare.1,
    thickness: counts.2 * size.2 + spare.2,
  }

  sizes = List<(Length, Length, Length)>.filled(min(26, counts.0 * counts.1 * counts.2), size)
  expect fits_in(sizes, room, lie)
}

type Way = Int where 0 <= it <= 2

// Packs some blocks by saying, for each pair, which way they're apart and whether the earlier one
// is first. Returns the locker that just holds them, or none if those answers go round in a circle.
fn locker_around(blocks: [[Int; 3]], pairs: [(Way, Bool)]) -> Extent? {
  var corners = List.filled(blocks.size, [0, 0, 0])
  for _ in 0..=blocks.size {
    before = copy corners
    for later in 0..blocks.size {
      for earlier in 0..later {
        (way, is_in_order) = pairs[later * (later - 1) / 2 + earlier]
        (near, far) = if is_in_order { (earlier, later) } else { (later, earlier) }
        corners[far][way] = max(corners[far][way], corners[near][way] + blocks[near][way])
      }
    }

    if corners != before { continue }
    ends = [0, 1, 2].map(way => {
      List.filled_by(blocks.size, at => corners[at][way] + blocks[at][way]).max() else 0
    })

    return Extent { x: ends[0], y: ends[1], z: ends[2] }
  }

  none
}

test "up to four cushions fit a locker that's built around any packing of them" (
  foam: [(Long, Wide, Thick, Lie); 4],
  pairs: [(Way, Bool); 6],
) {
  load = foam[..each(2, 3, 4)]
  sizes = dimensions_of(load.map(it => (it.0, it.1, it.2)))
  blocks = List.filled_by(sizes.size, at => {
    extent = load[at].3.extent(sizes[at])
    [extent.x, extent.y, extent.z]
  })

  room = locker_around(blocks, pairs) else return
  expect pack(sizes, room) is :fits(_)
}

test "a mixed load is packed or given up on, and its packing is never unsound" (
  foam: List<(Long, Wide, Thick)>,
  room: (Long, Long, Long),
) {
  sizes: List<(Length, Length, Length)> = foam.first_items(12).map(it => (it.0, it.1, it.2))
  if outcome(sizes, 2 * room.0, room.1, room.2) is :fits(solids) {
    expect solids.size == sizes.size
  }
}
