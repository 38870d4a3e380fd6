// What the owners choose for themselves: their limits, how they sleep and what fabric they'll buy.
import json { Json }
import ./geometry { Axis }
import ./measures { Length, Offset }

// Any more than a hand's breadth couldn't be called a complete mattress.
pub const widest_tolerance = 100

pub type Tolerance = Int where 0 <= it <= widest_tolerance

pub data Limits is Json {
  gap: Tolerance = 10,
  step: Tolerance = 5,
  least_foam: Length = 80,
  least_depth: Length = 420,
  most_depth: Length = 580,
  least_height: Length = 400,
  most_height: Length = 530,
}

// `axis` is the way that the sleepers lie. The top of the plan is the van's right side.
pub table HeadEnd | label: Str       | axis: Axis | is_at_start: Bool {
  front           | "The front"      | :x         | true
  rear            | "The rear"       | :x         | false
  right           | "The right side" | :y         | true
  left            | "The left side"  | :y         | false
}

pub HeadEnd is Json

pub const shortest_sleeper = 500
pub const tallest_sleeper = 2500

pub type Stature = Int where shortest_sleeper <= it <= tallest_sleeper

// `across` is from the side of the bed to the spine, and `headroom` from its end to the crown.
pub data Sleeper is Json { name: Text, height: Stature, across: Offset, headroom: Offset = 50 }

pub fn Sleeper.title(self) -> Text {
  if @name.is_blank() { "Someone" } else { @name }
}

pub const narrowest_roll = 600
pub const widest_roll = 3200
pub const widest_seam = 50

pub type RollWidth = Int where narrowest_roll <= it <= widest_roll
pub type Seam = Int where 0 <= it <= widest_seam

// A fabric with a stripe or a pile has a direction, so its panels can't be turned to save cloth.
pub data Fabric is Json {
  roll_width: RollWidth = 1400,
  seam: Seam = 15,
  has_direction: Bool = false,
}
