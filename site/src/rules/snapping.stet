// Lines a dragged edge up with whatever is near it, so that cushions meet exactly.
import ./geometry { Axis, Rect }

// Away from any guide, things move in whole centimetres.
const grid = 10

// `reach` is how near an edge has to come to a guide's edge to jump to it.
pub data Snapper { guides: List<Rect>, reach: Int }

fn rounded(mm: Int) -> Int { (mm + grid / 2).floor_div(grid) * grid }

// The shortest jump that puts one of these edges on a guide.
fn Snapper.jump(self, axis: Axis, edges: [Int]) -> Int? {
  @guides
    .flat_map(guide => edges.flat_map(edge => [guide.start(axis) - edge, guide.end(axis) - edge]))
    .filter(jump => jump.abs() <= @reach)
    .min_by(jump => jump.abs())
}

pub fn Snapper.edge(self, axis: Axis, at: Int) -> Int {
  if @jump(axis, [at]) is some(jump) { at + jump } else { rounded(at) }
}

pub fn Snapper.whole(self, rect: Rect) -> Rect {
  claim result.length() == rect.length() and result.width() == rect.width()

  x = @jump(:x, [rect.left, rect.right]) else (rounded(rect.left) - rect.left)
  y = @jump(:y, [rect.top, rect.bottom]) else (rounded(rect.top) - rect.top)
  rect.moved(x, y)
}
