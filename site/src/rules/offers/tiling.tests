import ../benches { Level }

fn flat_ground(length: Int, width: Int) -> Ground {
  bed = Rect.at(100, 200, length, width)
  Ground { bed, levels: [Level { rect: bed, height: 380 }], hips: [] }
}

fn tile(length: Int, width: Int, thickness: Int = 120) -> Tile {
  Tile { length, width, thickness, cost: 0 }
}

fn beds(ground: Ground, tiles: [Tile], fixed: [Fixed] = []) -> List<List<Laid>> {
  var all = List<List<Laid>>(), effort = Rigour.exhaustive.effort()
  puzzle = Puzzle {
    ground,
    limits: Limits {},
    leeway: :exact,
    tiles: tiles.list(),
    fixed: fixed.list(),
  }

  search(puzzle, 0, edit effort, (laid, _) => {
    all.push(laid.list())
    0
  })

  all
}

test "eight dominoes cover a square in each of the 36 ways, once" {
  expect beds(flat_ground(400, 400), [tile(200, 100), tile(100, 200)].repeat(4)).size == 36
}

test "four cushions go round one that's fixed, as either pinwheel" {
  middle = Fixed { rect: Rect.at(500, 600, 200, 200), thickness: 120 }
  expect beds(flat_ground(1000, 1000), [tile(600, 400); 4], fixed: [middle]).size == 2
}

test "a thinner cushion goes only where the base is higher, and no join goes under the hips" {
  var ground = flat_ground(900, 500)
  tiles = [tile(500, 400, thickness: 100), tile(500, 300), tile(500, 200)]
  expect beds(ground, tiles).is_empty()
  ground.levels = [
    Level { rect: Rect.at(100, 200, 500, 500), height: 380 },
    Level { rect: Rect.at(600, 200, 400, 500), height: 400 },
  ]
  expect beds(ground, tiles).size == 4
  ground.hips = [Rect.at(100, 200, 300, 360)]
  expect beds(ground, tiles).size == 1
}
