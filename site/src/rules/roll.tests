import ./cushion { Dimensions }
import ./examples { Example }
import ./foam
import ./measures { Length }

fn sized(length: Length, width: Length, thickness: Length) -> Cushion {
  Cushion {
    letter: 0,
    name: "",
    size: Dimensions { length, width, thickness },
    day: :stowed(0),
    night: :stowed(0),
  }
}

fn cuts(cushion: Cushion, fabric: Fabric) -> List<(Int, Int)> {
  covers.panels(cushion, fabric).map(it => (it.length, it.width))
}

test "a cover has six panels, with a seam all round each" {
  expect cuts(sized(1900, 600, 120), Fabric {})
    == [(1930, 630), (1930, 630), (1930, 150), (1930, 150), (630, 150), (630, 150)]
}

test "a face that's wider than the roll is turned, or else pieced" {
  expect cuts(sized(1000, 1500, 100), Fabric {})[..2] == [(1030, 1530), (1030, 1530)]
  expect cuts(sized(1000, 1500, 100), Fabric { has_direction: true })[..4] == [(1030, 780); 4]
}

test "a cover that tiles the roll exactly wastes nothing" {
  // The top, the bottom and two sides lie abreast, and the two ends take 10 cm more if they turn.
  expect lay_out([sized(2000, 600, 100)], Fabric { seam: 0 }).length == 2100
  expect lay_out([sized(2000, 600, 100)], Fabric { seam: 0, has_direction: true }).length == 2600
}

test "no cushions take no fabric" { expect lay_out([], Fabric {}).length == 0 }

test "the examples waste less than a quarter of their fabric" {
  layout = lay_out(each(Example.old_cushions, Example.dinette).plan().cushions, Fabric {})
  expect 4 * layout.rects.sum(it => it.area()) > 3 * layout.length * 1400
}

test "foam of one size is one batch, whichever way round it was drawn" {
  batches = foam.batches([sized(600, 900, 100), sized(900, 600, 120), sized(900, 600, 100)])
  expect batches.map(it => (it.size.text(), Int(it.cushions.size)))
    == [("90 × 60 × 10 cm", 2), ("90 × 60 × 12 cm", 1)]
}
