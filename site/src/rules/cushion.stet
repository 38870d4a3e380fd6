// A cushion has one size and two places. A place says only where it is and which way up, so there's
// nowhere to keep a second size, and no way to leave a cushion out of a view.
import json { Json }
import ./geometry { Axis, Rect }
import ./measures { Extent, Length, Offset, cm }

pub table Time | label: Str {
  day          | "Day"
  night        | "Night"
}

pub fn Time.other(self) -> Time {
  if self is :day { :night } else { :day }
}

pub table Side | label: Str {
  length       | "Length"
  width        | "Width"
  thickness    | "Thickness"
}

pub data Dimensions is Json { length: Length, width: Length, thickness: Length }

pub fn Dimensions.along(self, side: Side) -> Length {
  match side {
    :length => @length
    :width => @width
    :thickness => @thickness
  }
}

pub fn Dimensions.resized(self, side: Side, mm: Length) -> Dimensions {
  match side {
    :length => Dimensions { ..self, length: mm }
    :width => Dimensions { ..self, width: mm }
    :thickness => Dimensions { ..self, thickness: mm }
  }
}

pub fn Dimensions.text(self) -> Text { "{cm(@length)} × {cm(@width)} × {cm(@thickness)} cm" }

// Whether an extent is these three measures in some order, with nothing squeezed or stretched.
pub spec fn is_same_block(extent: Extent, size: Dimensions) -> Bool {
  (x, y, z) = (extent.x, extent.y, extent.z)
  (l, w, t) = (size.length, size.width, size.thickness)
  (z == t and ((x == l and y == w) or (x == w and y == l)))
    or (z == w and ((x == l and y == t) or (x == t and y == l)))
    or (z == l and ((x == w and y == t) or (x == t and y == w)))
}

// Which of a cushion's sides runs along the van, across it and upward, unless it's turned.
pub table Pose | label: Str         | along: Side | across: Side | upward: Side {
  flat         | "Lying flat"       | :length     | :width       | :thickness
  on_edge      | "Standing on edge" | :length     | :thickness   | :width
  on_end       | "Standing on end"  | :thickness  | :width       | :length
}

pub Pose is Json

// `is_turned` is a quarter turn, as seen from above.
pub data Lie is Json { pose: Pose = :flat, is_turned: Bool = false }

pub fn Lie.all() -> List<Lie> {
  Pose.all.flat_map(pose => [Lie { pose }, Lie { pose, is_turned: true }])
}

pub fn Lie.side_along(self, axis: Axis) -> Side {
  if (axis is :x) != @is_turned { @pose.along } else { @pose.across }
}

// The way that a standing cushion's face runs, even if it's thicker than it's long.
pub fn Lie.face_axis(self) -> Axis {
  if @side_along(:x) is :thickness { :y } else { :x }
}

pub fn Lie.extent(self, size: Dimensions) -> Extent {
  claim is_same_block(result, size)
  claim if @pose is :flat { result.z == size.thickness }

  Extent {
    x: size.along(@side_along(:x)),
    y: size.along(@side_along(:y)),
    z: size.along(@pose.upward),
  }
}

pub data Spot is Json { x: Offset, y: Offset, lie: Lie = Lie {} }

pub fn Spot.footprint(self, size: Dimensions) -> Rect {
  claim result.left == @x and result.right - result.left == @lie.extent(size).x
  claim result.top == @y and result.bottom - result.top == @lie.extent(size).y

  extent = @lie.extent(size)
  Rect.at(@x, @y, extent.x, extent.y)
}

pub type Place = in_use(Spot) | stowed(locker: Int)

pub Place is Json

// Each cushion is known by a letter, which can be written on its foam and sewn into its cover.
pub const letter_count = 26

pub type Letter = Int where 0 <= it < letter_count

pub fn letter_text(letter: Letter) -> Text { "{Char(u8(65 + letter))}" }

pub data Cushion is Json {
  key letter: Letter,
  name: Text,
  size: Dimensions,
  day: Place,
  night: Place,
}

pub fn Cushion.title(self) -> Text {
  if @name.is_blank() {
    "Cushion {letter_text(@letter)}"
  } else {
    "{@name} ({letter_text(@letter)})"
  }
}

pub fn Cushion.place(self, time: Time) -> Place {
  if time is :day { @day } else { @night }
}

pub fn Cushion.spot(self, time: Time) -> Spot? {
  if @place(time) is :in_use(spot) { spot } else { none }
}

pub fn Cushion.is_moved(self) -> Bool { @night != @day }

pub fn Cushion.placed(self, time: Time, place: Place) -> Cushion {
  claim result.place(time) == place and result.place(time.other()) == @place(time.other())
  claim result.size == @size and result.letter == @letter

  if time is :day { Cushion { ..self, day: place } } else { Cushion { ..self, night: place } }
}

// Whether two halves fill just the room that the whole did in one view. That leaves out a cut that
// would leave one half standing on the other, since cushions in use aren't stacked.
spec fn take_its_place(
  whole: Cushion,
  first: Cushion,
  second: Cushion,
  side: Side,
  time: Time,
) -> Bool {
  match (whole.place(time), first.place(time), second.place(time)) {
    (:stowed(locker), :stowed(a), :stowed(b)) => a == locker and b == locker
    (:in_use(spot), :in_use(a), :in_use(b)) => spot.lie.pose.upward == side
      or every x: Int, y: Int {
        (in_first, in_second) =
          (a.footprint(first.size).has(x, y), b.footprint(second.size).has(x, y))
        spot.footprint(whole.size).has(x, y) == (in_first or in_second)
          and not (in_first and in_second)
      }
    else => false
  }
}

// Cuts a cushion in two, `at` millimetres along one side. The second half takes the new letter.
// Returns none if either half would be too small.
pub fn Cushion.divided(self, side: Side, at: Int, letter: Letter) -> (Cushion, Cushion)? {
  claim if result is some((first, second)) {
    first.size == @size.resized(side, first.size.along(side))
      and first.size.along(side) == at
      and second.size == @size.resized(side, second.size.along(side))
      and second.size.along(side) == @size.along(side) - at
      and first.letter == @letter
      and second.letter == letter
      and every time: Time { take_its_place(self, first, second, side, time) }
  }

  first = @size.resized(side, try Length.of(at))
  second = @size.resized(side, try Length.of(@size.along(side) - at))
  (day, night) = (try beyond(@day, first, side), try beyond(@night, first, side))
  (Cushion { ..self, size: first }, Cushion { letter, name: @name, size: second, day, night })
}

// Where the second half of a cut goes, given where the first half is.
fn beyond(place: Place, first: Dimensions, side: Side) -> Place? {
  :in_use(spot) = place else return place
  footprint = spot.footprint(first)
  across = if spot.lie.pose.upward == side { Side.thickness } else { side }
  if spot.lie.side_along(:x) == across {
    :in_use(Spot { ..spot, x: try Offset.of(footprint.right) })
  } else {
    :in_use(Spot { ..spot, y: try Offset.of(footprint.bottom) })
  }
}
