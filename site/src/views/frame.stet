// How the van's floor is fitted into a drawing, whose own units are millimetres.
import ../rules/van { Van }

// `unit` is about one pixel on a laptop, so that lettering is the same size in any van.
pub data Frame { left: F64, top: F64, width: F64, height: F64, unit: F64 }

pub fn Frame.new(van: Van) -> Frame {
  unit = F64(max(van.length, van.width)) / 400.0
  Frame {
    left: -46.0 * unit,
    top: -24.0 * unit,
    width: F64(van.length) + 70.0 * unit,
    height: F64(van.width) + 40.0 * unit,
    unit,
  }
}
