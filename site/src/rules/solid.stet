// Blocks that are square to the van, for whatever has to be worked out in three dimensions.
import ./geometry { Rect }
import ./measures { Extent }

pub data Solid { x: Int, y: Int, z: Int, extent: Extent }

pub fn Solid.over(rect: Rect, bottom: Int, height: Int) -> Solid {
  Solid {
    x: rect.left,
    y: rect.top,
    z: bottom,
    extent: Extent { x: rect.length(), y: rect.width(), z: height },
  }
}

pub fn Solid.rect(self) -> Rect { Rect.at(@x, @y, @extent.x, @extent.y) }
pub fn Solid.top(self) -> Int { @z + @extent.z }

pub fn Solid.has(self, x: Int, y: Int, z: Int) -> Bool { @rect().has(x, y) and @z <= z < @top() }

pub fn Solid.overlaps(self, other: Solid) -> Bool {
  @z < other.top() and other.z < @top() and @rect().overlaps(other.rect())
}

pub fn Solid.is_inside(self, room: Extent) -> Bool {
  Rect.at(0, 0, room.x, room.y).contains(@rect()) and @z >= 0 and @top() <= room.z
}
