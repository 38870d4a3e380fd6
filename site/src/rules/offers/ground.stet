// What a search has to know about the bed, before any cushion is on it.
import ../bed
import ../benches { Level }
import ../geometry { Rect }
import ../hips
import ../plan { Plan }
import ../spread { Spread }

pub data Ground { bed: Rect, levels: List<Level>, hips: List<Rect> }

pub fn Ground.new(plan: Plan) -> Ground {
  area = plan.van.bed()
  var levels = bed.base_in(plan.van, area)
  if levels.all(it => it.height == levels[0].height) {
    levels = [Level { rect: area, height: levels[0].height }]
  }

  Ground { bed: area, levels, hips: plan.sleepers.map(it => hips.zone(plan, it).meet(area)) }
}

// The lowest and the highest of the base, under an area that's at least partly on the bed.
pub fn Ground.heights_under(self, area: Rect) -> Spread {
  var least = Int.max_value(), most = 0
  for level in @levels {
    if level.rect.overlaps(area) {
      (least, most) = (min(least, level.height), max(most, level.height))
    }
  }

  Spread { least, most }
}

// Whether a cushion could lie here with none of its edges under anyone's hips.
pub fn Ground.spares_hips(self, area: Rect) -> Bool {
  @hips.all(zone => area.contains(zone) or not area.overlaps(zone))
}
