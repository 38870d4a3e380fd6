// How the van's floor is fitted into a drawing, whose own units are millimetres.
import ./geometry { Point }
import ./van { Van }

// `unit` is about one pixel on a laptop, so that lettering is the same size in any van.
pub data Frame { left: F64, top: F64, width: F64, height: F64, unit: F64 }

pub fn Frame.new(van: Van) -> Frame {
  unit = F64(max(van.length, van.width)) / 400.0
  Frame {
    left: -46.0 * unit,
    top: -24.0 * unit,
    width: F64(van.length) + 70.0 * unit,
    height: F64(van.width) + 40.0 * unit,
    unit,
  }
}

// The point on the floor that's at these fractions of the drawing's width and height.
pub fn Frame.point_at(self, across: F64, down: F64) -> Point {
  Point { x: to_mm(@left + across * @width), y: to_mm(@top + down * @height) }
}

// A length in the drawing's pixels, in millimetres.
pub fn Frame.pixels(self, count: F64) -> Int { to_mm(count * @unit) }

fn to_mm(mm: F64) -> Int { mm.round().to_int_clamped(-1_000_000, 1_000_000) }
