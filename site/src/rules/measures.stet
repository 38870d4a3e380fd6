// Every measure is a whole number of millimetres, so sums are exact. People read centimetres.
import json { Json }
import ./geometry { Rect }

// No van that can be driven on an ordinary licence has a longer floor.
pub const longest = 8000
pub const shortest = 10

pub type Length = Int where shortest <= it <= longest
pub type Offset = Int where 0 <= it <= longest

pub fn nearest_length(mm: Int) -> Length { mm.clamp(shortest, longest) }
pub fn nearest_offset(mm: Int) -> Offset { mm.clamp(0, longest) }

// A rectangle as it's saved, which can't be empty or far outside any van.
pub data Outline is Json { x: Offset, y: Offset, length: Length, width: Length }

pub fn Outline.rect(self) -> Rect { Rect.at(@x, @y, @length, @width) }

pub fn Outline.nearest(rect: Rect) -> Outline {
  Outline {
    x: nearest_offset(rect.left),
    y: nearest_offset(rect.top),
    length: nearest_length(rect.length()),
    width: nearest_length(rect.width()),
  }
}

// The room that something takes along the van, across it and upward.
pub data Extent { x: Int, y: Int, z: Int }

pub fn Extent.volume(self) -> Int { @x * @y * @z }

// Writes millimetres as centimetres, with a decimal only where one is needed.
pub fn cm(mm: Int) -> Text {
  sign = if mm < 0 { "−" } else { "" }
  (whole, tenths) = (mm.abs() / 10, mm.abs() % 10)
  if tenths == 0 { "{sign}{whole}" } else { "{sign}{whole}.{tenths}" }
}

expect cm(1900) == "190" and cm(125) == "12.5" and cm(0) == "0" and cm(-5) == "−0.5"
