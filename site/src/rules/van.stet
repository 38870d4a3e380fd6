// The parts of the van that the cushions have to fit.
import json { Json }
import ./cushion { Time }
import ./geometry { Rect, covers, uncovered }
import ./measures { Extent, Length, Outline, cm }
import ./positions

pub table Kind | label: Str | height_label: Str | usual_height: Length {
  seat         | "Seat"     | "Bench height"    | 380
  backrest     | "Backrest" | "Least height"    | 280
  cupboard     | "Cupboard" | "Height"          | 850
}

pub Kind is Json

// The height of a seat or a cupboard is measured from the floor, without any cushion. A backrest is
// a strip where cushions should stand, and its height is how tall they have to be.
pub data Fixture is Json { kind: Kind, name: Text, outline: Outline, height: Length }

pub fn Fixture.rect(self) -> Rect { @outline.rect() }

pub fn Fixture.title(self) -> Text {
  if @name.is_blank() { @kind.label } else { @name }
}

// The whole of the bed's base, with the height of the table or boards that fill in between benches.
pub data Platform is Json { outline: Outline, height: Length }

pub data Van is Json { length: Length, width: Length, platform: Platform, fixtures: List<Fixture> }

pub fn Van.floor(self) -> Rect { Rect.at(0, 0, @length, @width) }
pub fn Van.bed(self) -> Rect { @platform.outline.rect() }

pub fn Van.rects_of(self, kind: Kind) -> List<Rect> {
  @fixtures.filter(it => it.kind == kind).map(it => it.rect())
}

// Whether a fixture of this kind takes up any of an area.
pub spec fn Van.has_in(self, kind: Kind, area: Rect) -> Bool {
  any it in @fixtures { it.kind == kind and it.rect().overlaps(area) }
}

pub spec fn Van.has_bench_at(self, x: Int, y: Int) -> Bool {
  any it in @fixtures { it.kind is :seat and it.rect().has(x, y) }
}

// Where the table or boards go in an area: on the bed, and off every bench, however high or low.
pub fn Van.boards_in(self, area: Rect) -> List<Rect> {
  claim every x: Int, y: Int {
    covers(result, x, y) == (area.has(x, y) and @bed().has(x, y) and not @has_bench_at(x, y))
  }

  claim every part in result { not part.is_empty() }

  uncovered(area.meet(@bed()), @rects_of(:seat))
}

pub fn Van.boards(self) -> List<Rect> { @boards_in(@bed()) }

// Whether a cupboard is in a cushion's way at this point. It isn't if it's under a bench, or at
// night the boards, and is no higher than that.
pub spec fn Van.is_blocked_at(self, time: Time, x: Int, y: Int) -> Bool {
  opaque

  any it in @fixtures {
    it.kind is :cupboard and it.rect().has(x, y) and not @has_lid_at(time, x, y, it.height)
  }
}

pub spec fn Van.is_blocked(self, time: Time, area: Rect) -> Bool {
  opaque

  any x: Int, y: Int { area.has(x, y) and @is_blocked_at(time, x, y) }
}

spec fn Van.has_lid_at(self, time: Time, x: Int, y: Int, height: Int) -> Bool {
  if @has_bench_at(x, y) {
    any it in @fixtures {
      it.kind is :seat and it.rect().has(x, y) and it.height >= height
    }
  } else {
    time is :night and @bed().has(x, y) and @platform.height >= height
  }
}

// The parts of an area where a cupboard is in a cushion's way.
pub fn Van.blocked_in(self, time: Time, area: Rect) -> List<Rect> {
  claim every x: Int, y: Int {
    covers(result, x, y) == (area.has(x, y) and @is_blocked_at(time, x, y))
  }

  claim result.is_empty() == not @is_blocked(time, area)

  parts = @fixtures.flat_map(it => @blocked_by(it, time, area))
  prove if parts.first() is some(part) { covers(parts, part.left, part.top) }
  parts
}

fn Van.blocked_by(self, fixture: Fixture, time: Time, area: Rect) -> List<Rect> {
  claim every x: Int, y: Int {
    covers(result, x, y)
      == (fixture.kind is :cupboard
        and fixture.rect().has(x, y)
        and area.has(x, y)
        and not @has_lid_at(time, x, y, fixture.height))
  }

  claim every part in result { not part.is_empty() }

  shared = fixture.rect().meet(area)
  if fixture.kind is not :cupboard or shared.is_empty() { return [] }
  var lids =
    @fixtures.filter(it => it.kind is :seat and it.height >= fixture.height).map(it => it.rect())
  if time is :night and @platform.height >= fixture.height { lids += @boards_in(shared) }
  uncovered(shared, lids)
}

// The fixtures' positions, with the largest first so that none hides another.
pub fn Van.drawing_order(self) -> List<Int> {
  positions.sorted_by(@fixtures, it => -it.rect().area())
}

// When a locker is free for cushions.
pub table Availability | label: Str {
  day_and_night        | "Day and night"
  day_only             | "By day only"
  night_only           | "At night only"
}

pub Availability is Json

pub table Availability.includes(self, time: Time) -> Bool {
  :day_only   | :night => false
  :night_only | :day   => false
  _           | _      => true
}

// Any storage space, by its inside measures.
pub data Locker is Json {
  name: Text,
  length: Length,
  width: Length,
  height: Length,
  free: Availability = :day_and_night,
}

// The positions of the lockers that are free at this time.
pub fn free_lockers(lockers: [Locker], time: Time) -> List<Int> {
  claim every at: Int {
    result.has(at) == (0 <= at < lockers.size and lockers[at].free.includes(time))
  }

  positions.matching(lockers, it => it.free.includes(time))
}

pub fn Locker.title(self) -> Text {
  if @name.is_blank() { "Storage" } else { @name }
}

pub fn Locker.room(self) -> Extent { Extent { x: @length, y: @width, z: @height } }
pub fn Locker.size_text(self) -> Text { "{cm(@length)} × {cm(@width)} × {cm(@height)} cm" }
