// The whole document. Only the functions here can change its cushions and its lockers, so no
// handler can lose a cushion or show one twice.
import json { Json }
import ./choices { Fabric, HeadEnd, Limits, Sleeper }
import ./cushion { Cushion, Letter, Place, Spot, Time, is_same_block, letter_count }
import ./geometry { Rect }
import ./measures { Extent }
import ./van { Availability, Locker, Van }

pub type Plan {
  pub van: Van,
  pub readonly cushions: List<Cushion> = [],
  pub readonly lockers: List<Locker> = [],
  pub sleepers: List<Sleeper> = [],
  pub head_end: HeadEnd = :rear,
  pub limits: Limits = Limits {},
  pub fabric: Fabric = Fabric {},
}
  // No two cushions share a letter.
  // allow(slow-guard): there are only 26 letters, so a longer list fails at its 27th cushion.
  claim every later in 0..@cushions.size {
    every earlier in 0..later { @cushions[earlier].letter != @cushions[later].letter }
  }
  // No cushion is stowed in a locker that isn't there, or that isn't free at that time.
  claim every it in @cushions { has_places(it, @lockers) }

pub Plan is Json

// Whether a cushion could be in both of its places, in a plan that has these lockers.
pub fn has_places(cushion: Cushion, lockers: [Locker]) -> Bool {
  is_available(cushion.day, :day, lockers) and is_available(cushion.night, :night, lockers)
}

fn is_available(place: Place, time: Time, lockers: [Locker]) -> Bool {
  match place {
    :in_use(_) => true
    :stowed(at) => 0 <= at < lockers.size and lockers[at].free.includes(time)
  }
}

pub fn Plan.new(take van: Van) -> Plan { Plan { van } }

pub fn Plan.without_cushions(self) -> Plan { Plan { ..self, cushions: [] } }

// Whether every cushion of an earlier plan is still here, though it may have been changed.
pub spec fn Plan.keeps_cushions_of(self, earlier: Plan) -> Bool {
  every it in earlier.cushions { @cushions.any(now => now.letter == it.letter) }
}

// Whether a cushion is still here with the size that it had, and has moved at most in one view.
pub spec fn Plan.has_only_moved(self, was: Cushion, time: Time) -> Bool {
  @cushions.any(now => {
    now.letter == was.letter
      and now.size == was.size
      and now.place(time.other()) == was.place(time.other())
  })
}

pub fn Plan.cushion(self, letter: Letter) -> Cushion? {
  @cushions.first_where(it => it.letter == letter)
}

// Returns none once the whole alphabet is in use.
pub fn Plan.free_letter(self) -> Letter? {
  claim if result is some(letter) {
    every it in @cushions { it.letter != letter }
  }

  for letter in 0..letter_count {
    if not @cushions.any(it => it.letter == letter) { return letter }
  }

  none
}

// Adds a cushion, or replaces the one that has its letter. It does nothing if the cushion would be
// stowed in a locker that has gone, or that isn't free at that time.
pub fn Plan.put(edit self, take cushion: Cushion) {
  claim @keeps_cushions_of(old self) and identical(self, Plan { ..old self, cushions: @cushions })
  claim every it in old @cushions { it.letter == cushion.letter or @cushions.has(it) }
  claim if has_places(cushion, @lockers) {
    @cushions.has(cushion)
  } else {
    identical(self, old self)
  }

  if not has_places(cushion, @lockers) { return }
  if @cushions.find_where(it => it.letter == cushion.letter) is some(at) {
    @cushions[at] = cushion
  } else {
    @cushions.push(cushion)
  }
}

pub fn Plan.remove_cushion(edit self, letter: Letter) {
  claim every it in old @cushions { @cushions.has(it) == (it.letter != letter) }

  at = @cushions.find_where(it => it.letter == letter) else return
  _ = @cushions.remove(at)
}

pub fn Plan.add_locker(edit self, take locker: Locker) { @lockers.push(locker) }

// It does nothing if the locker would no longer be free for a cushion that's stowed there.
pub fn Plan.set_locker(edit self, at: Int, take locker: Locker) {
  claim identical(self, Plan { ..old self, lockers: @lockers })
  spec is_needed = any it in old @cushions {
    ((old locker).free is :night_only and it.day == :stowed(at))
      or ((old locker).free is :day_only and it.night == :stowed(at))
  }

  claim @lockers.size == old @lockers.size and every index, was in old @lockers {
    @lockers[index] == if index == at and not is_needed { old locker } else { was }
  }

  if 0 <= at < @lockers.size and @shut_out_by(at, locker.free).is_empty() { @lockers[at] = locker }
}

// The cushions that would have to come out of a locker, for it to be free only at these times.
pub fn Plan.shut_out_by(self, at: Int, free: Availability) -> List<Cushion> {
  @cushions.filter(
    it => Time.all.any(time => it.place(time) == :stowed(at) and not free.includes(time))
  )
}

pub fn Plan.is_locker_used(self, at: Int) -> Bool {
  @cushions.any(it => it.day == :stowed(at) or it.night == :stowed(at))
}

// It does nothing while a cushion is stowed there, by day or by night.
pub fn Plan.remove_locker(edit self, at: Int) {
  // Every cushion keeps its size, and stays where it was, though its locker's position may change.
  claim @cushions.size == old @cushions.size and every index, was in old @cushions {
    now = @cushions[index]
    now.letter == was.letter and now.size == was.size and every time: Time {
      match (was.place(time), now.place(time)) {
        (:stowed(before), :stowed(after)) => @lockers[after] == (old @lockers)[before]
        else => now.place(time) == was.place(time)
      }
    }
  }

  if not 0 <= at < @lockers.size or @is_locker_used(at) { return }
  @cushions = @cushions.map(it => Cushion {
    ..it,
    day: closed_up(it.day, at),
    night: closed_up(it.night, at),
  })

  _ = @lockers.remove(at)
}

// Lockers are known by their positions, so the later ones move up when one is removed.
fn closed_up(place: Place, removed: Int) -> Place {
  if place is :stowed(locker) and locker > removed { :stowed(locker - 1) } else { place }
}

// A cushion that's in use, as one view shows it.
pub data Piece { cushion: Cushion, spot: Spot }

pub fn Piece.extent(self) -> Extent { @spot.lie.extent(@cushion.size) }
pub fn Piece.rect(self) -> Rect { @spot.footprint(@cushion.size) }
pub fn Piece.is_flat(self) -> Bool { @spot.lie.pose is :flat }

pub fn Plan.in_use(self, time: Time) -> List<Piece> {
  claim every piece in result {
    @cushions.has(piece.cushion) and piece.cushion.place(time) == :in_use(piece.spot)
  }

  claim every it in @cushions {
    result.count(piece => piece.cushion.letter == it.letter)
      == if it.place(time) is :in_use(_) { 1 } else { 0 }
  }

  claim every it in @cushions {
    if it.place(time) is :in_use(spot) { result.has(Piece { cushion: it, spot }) }
  }

  var pieces = List<Piece>()
  for it in @cushions {
    if it.place(time) is :in_use(spot) { pieces.push(Piece { cushion: it, spot }) }
  }

  pieces
}

pub fn Plan.stowed(self, time: Time, locker: Int) -> List<Cushion> {
  claim every it in result { @cushions.has(it) }
  claim every it in @cushions {
    result.count(other => other.letter == it.letter)
      == if it.place(time) == :stowed(locker) { 1 } else { 0 }
  }

  @cushions.filter(it => it.place(time) == :stowed(locker))
}

spec fn times_stowed(plan: Plan, time: Time, locker: Int, letter: Letter) -> Int {
  plan.stowed(time, locker).count(it => it.letter == letter)
}

// In either view, a cushion is in use once and in no locker, or else it's in just one locker, once.
pub proof fn appears_exactly_once(plan: Plan, time: Time, cushion: Cushion) {
  require plan.cushions.has(cushion)

  spec times_used = plan.in_use(time).count(piece => piece.cushion.letter == cushion.letter)
  claim match cushion.place(time) {
    :in_use(_) => times_used == 1
    :stowed(locker) => times_used == 0 and 0 <= locker < plan.lockers.size
  }

  claim every locker: Int {
    times_stowed(plan, time, locker, cushion.letter)
      == if cushion.place(time) == :stowed(locker) { 1 } else { 0 }
  }
}

// Nobody drives off with a cushion on the cab seats, or makes the bed over one that's in a locker
// for the day. Every offer and every mended plan is a Plan, so that goes for them too.
pub proof fn is_empty_unless_free(plan: Plan, at: Int, cushion: Cushion) {
  require 0 <= at < plan.lockers.size and plan.cushions.has(cushion)
  claim if plan.lockers[at].free is :night_only { cushion.day != :stowed(at) }
  claim if plan.lockers[at].free is :day_only { cushion.night != :stowed(at) }
}

// Whichever way up it is, a cushion has the same three measures by day and by night.
pub proof fn is_the_same_size_in_both(plan: Plan, day: Piece, night: Piece) {
  require plan.in_use(:day).has(day) and plan.in_use(:night).has(night)
  require day.cushion.letter == night.cushion.letter
  claim is_same_block(day.extent(), day.cushion.size)
    and is_same_block(night.extent(), day.cushion.size)
}
