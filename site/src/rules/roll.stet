// Lays the covers' panels out on a roll of fabric, to find how much to buy. x runs down the roll.
import ./choices { Fabric }
import ./covers { Panel }
import ./cushion { Cushion }
import ./geometry { Rect }

// Shops cut fabric by the tenth of a metre.
const shop_step = 100

// There's a rectangle for each panel, in the same order.
pub data Layout { panels: List<Panel>, rects: List<Rect>, length: Int }

spec fn is_cut_from(rect: Rect, panel: Panel, fabric: Fabric) -> Bool {
  rect.left >= 0
    and rect.top >= 0
    and rect.bottom <= fabric.roll_width
    and ((rect.right - rect.left == panel.length and rect.bottom - rect.top == panel.width)
      or (not fabric.has_direction
        and rect.right - rect.left == panel.width
        and rect.bottom - rect.top == panel.length))
}

spec fn are_apart(a: Rect, b: Rect) -> Bool {
  a.right <= b.left or b.right <= a.left or a.bottom <= b.top or b.bottom <= a.top
}

// Every panel is there at its full size, within the fabric that's bought, and clear of the others.
spec fn can_be_cut(layout: Layout, fabric: Fabric) -> Bool {
  layout.rects.size == layout.panels.size and every at, rect in layout.rects {
    is_cut_from(rect, layout.panels[at], fabric)
      and rect.right <= layout.length
      and every earlier in 0..at { are_apart(layout.rects[earlier], rect) }
  }
}

// Tries a few ways, and keeps the shortest. A shorter one may exist.
pub fn lay_out(cushions: [Cushion], fabric: Fabric) -> Layout {
  claim can_be_cut(result, fabric)
  claim is_permutation(result.panels, cushions.flat_map(it => covers.panels(it, fabric)))

  panels = cushions.flat_map(it => covers.panels(it, fabric))
  longest_first = panels.sorted_by(it => (-it.length, -it.width))
  widest_first = panels.sorted_by(it => (-it.width, -it.length))
  straight =
    shorter(place_all(longest_first, fabric, false), place_all(widest_first, fabric, false))
  turned = shorter(place_all(longest_first, fabric, true), place_all(widest_first, fabric, true))
  shorter(straight, turned)
}

fn shorter(take a: Layout, take b: Layout) -> Layout {
  if b.length < a.length { b } else { a }
}

fn place_all(panels: [Panel], fabric: Fabric, likes_turning: Bool) -> Layout {
  proved require every panel in panels { panel.fits(fabric) }
  claim can_be_cut(result, fabric) and result.panels == panels

  var rects = List<Rect>(), end = 0
  for panel in panels {
    rect = place(panel, rects, fabric, likes_turning)
    rects.push(rect)
    end = max(end, rect.right)
  }

  Layout { panels: panels.list(), rects, length: end.ceil_div(shop_step) * shop_step }
}

fn place(panel: Panel, placed: [Rect], fabric: Fabric, likes_turning: Bool) -> Rect {
  proved require panel.fits(fabric)
  claim is_cut_from(result, panel, fabric) and every other in placed { are_apart(other, result) }

  roll = fabric.roll_width
  if panel.width > roll { return slide_in(panel.width, panel.length, placed, roll) }
  straight = slide_in(panel.length, panel.width, placed, roll)
  if fabric.has_direction or not likes_turning or panel.length > roll { return straight }
  turned = slide_in(panel.width, panel.length, placed, roll)
  if turned.right < straight.right { turned } else { straight }
}

// Slides a panel up the roll, along whichever lane lets it go furthest.
fn slide_in(length: Int, width: Int, placed: [Rect], roll: Int) -> Rect {
  proved require width <= roll
  claim result.left >= 0 and result.top >= 0 and result.bottom <= roll
  claim result.right - result.left == length and result.bottom - result.top == width
  claim every other in placed { are_apart(other, result) }

  var best = Rect.at(end_of_lane(0, width, placed), 0, length, width)
  for top in Set.of(placed.map(it => it.bottom)) {
    if top < 0 or top + width > roll { continue }
    left = end_of_lane(top, top + width, placed)
    if left < best.left { best = Rect.at(left, top, length, width) }
  }

  best
}

fn end_of_lane(top: Int, bottom: Int, placed: [Rect]) -> Int {
  claim result >= 0
  claim every other in placed {
    other.right <= result or other.bottom <= top or bottom <= other.top
  }

  var end = 0
  for other in placed {
    if top < other.bottom and other.top < bottom { end = max(end, other.right) }
  }

  end
}
