// Rectangles on the van's floor, in whole millimetres. x runs from the front of the van to the
// rear, and y runs across it.

// A rectangle includes its left and top edges but not the other two, so neighbours can touch
// without overlapping.
pub data Rect { left: Int, top: Int, right: Int, bottom: Int }

pub type Axis = x | y

pub fn Axis.other(self) -> Axis {
  if self is :x { :y } else { :x }
}

pub fn Rect.at(x: Int, y: Int, length: Int, width: Int) -> Rect {
  Rect { left: x, top: y, right: x + length, bottom: y + width }
}

pub fn Rect.length(self) -> Int { @right - @left }
pub fn Rect.width(self) -> Int { @bottom - @top }
pub fn Rect.is_empty(self) -> Bool { @right <= @left or @bottom <= @top }

pub fn Rect.has(self, x: Int, y: Int) -> Bool { @left <= x < @right and @top <= y < @bottom }

// The part that two rectangles share, which may be empty.
pub fn Rect.meet(self, other: Rect) -> Rect {
  claim every x: Int, y: Int { result.has(x, y) == (@has(x, y) and other.has(x, y)) }

  Rect {
    left: max(@left, other.left),
    top: max(@top, other.top),
    right: min(@right, other.right),
    bottom: min(@bottom, other.bottom),
  }
}

// Whether two rectangles have a point in common.
pub fn Rect.overlaps(self, other: Rect) -> Bool {
  spec x = max(@left, other.left)
  spec y = max(@top, other.top)
  claim if result { @has(x, y) and other.has(x, y) }
  claim result or every a: Int, b: Int { not @has(a, b) or not other.has(a, b) }

  not @meet(other).is_empty()
}

pub fn Rect.contains(self, inner: Rect) -> Bool {
  claim if result {
    every x: Int, y: Int {
      if inner.has(x, y) { @has(x, y) }
    }
  }

  claim result
    or inner.is_empty()
    or not @has(inner.left, inner.top)
    or not @has(inner.right - 1, inner.bottom - 1)

  @left <= inner.left and @top <= inner.top and inner.right <= @right and inner.bottom <= @bottom
}

pub fn covers(rects: [Rect], x: Int, y: Int) -> Bool { rects.any(rect => rect.has(x, y)) }

// What's left of a rectangle once a hole is cut in it, as up to four rectangles.
fn Rect.without(self, hole: Rect) -> List<Rect> {
  claim every x: Int, y: Int { covers(result, x, y) == (@has(x, y) and not hole.has(x, y)) }
  claim every part in result { not part.is_empty() }

  cut = @meet(hole)
  parts: List<Rect> = if cut.is_empty() {
    [self]
  } else {
    [
      Rect { ..self, bottom: cut.top },
      Rect { ..self, top: cut.bottom },
      Rect { ..cut, left: @left, right: cut.left },
      Rect { ..cut, left: cut.right, right: @right },
    ]
  }

  parts.filter(part => not part.is_empty())
}

// The parts of an area that none of the covers lies over.
pub fn uncovered(area: Rect, over: [Rect]) -> List<Rect> {
  claim every x: Int, y: Int {
    covers(result, x, y) == (area.has(x, y) and not covers(over, x, y))
  }

  claim every part in result { not part.is_empty() }

  var parts: List<Rect> = if area.is_empty() { [] } else { [area] }
  for cover in over { parts = parts.flat_map(part => part.without(cover)) }

  parts
}

// Where a rectangle starts along an axis, where it ends, and how far that is.
pub fn Rect.start(self, axis: Axis) -> Int {
  if axis is :x { @left } else { @top }
}

pub fn Rect.end(self, axis: Axis) -> Int {
  if axis is :x { @right } else { @bottom }
}

pub fn Rect.span(self, axis: Axis) -> Int { @end(axis) - @start(axis) }

// The same rectangle, but running from `start` to `end` along one axis.
pub fn Rect.spanning(self, axis: Axis, start: Int, end: Int) -> Rect {
  match axis {
    :x => Rect { ..self, left: start, right: end }
    :y => Rect { ..self, top: start, bottom: end }
  }
}

pub fn Rect.middle(self, axis: Axis) -> Int { (@start(axis) + @end(axis)) / 2 }

pub fn Rect.long_axis(self) -> Axis {
  if @length() >= @width() { :x } else { :y }
}

pub fn Rect.grown(self, margin: Int) -> Rect {
  Rect {
    left: @left - margin,
    top: @top - margin,
    right: @right + margin,
    bottom: @bottom + margin,
  }
}

pub fn Rect.area(self) -> Int {
  if @is_empty() { 0 } else { @length() * @width() }
}

pub fn Rect.moved(self, x: Int, y: Int) -> Rect {
  Rect.at(@left + x, @top + y, @length(), @width())
}

// Slides a rectangle back inside another. One that's too big sticks out at the right or the bottom.
pub fn Rect.pushed_into(self, room: Rect) -> Rect {
  x = max(room.left, min(@left, room.right - @length()))
  y = max(room.top, min(@top, room.bottom - @width()))
  Rect.at(x, y, @length(), @width())
}

pub data Point { x: Int, y: Int }

pub fn Point.along(self, axis: Axis) -> Int {
  if axis is :x { @x } else { @y }
}
