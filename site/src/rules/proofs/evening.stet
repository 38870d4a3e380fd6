part of evening

// What holds between any two steps. Just the cushions that have yet to be moved are waiting, none
// of them is over one that's been put down, and every step so far could be taken.
spec fn Evening.is_sound(self) -> Bool {
  (every it in @waiting { @plan.cushions.has(it) })
    and (every it in @plan.cushions {
      if must_move(@plan, it) {
        @waiting.has(it) == (where_after(@steps, it.letter) == :at(:day))
      } else {
        not @waiting.has(it) and where_after(@steps, it.letter) == :at(:day)
      }
    })
    and (every it in @plan.cushions {
      if @steps.has(:move(it.letter)) {
        every other in @waiting { not is_over(other, it, :night) }
      }
    })
    and if is_possible(@plan) { are_all_clear(@plan, @steps) }
}

// Whether nothing has happened since an earlier time, but that cushions have been set aside.
spec fn Evening.has_only_lifted(self, earlier: Evening) -> Bool {
  @is_sound()
    and identical(@plan, earlier.plan)
    and (every it in @waiting { earlier.waiting.has(it) })
    and @steps.has(:set_up_platform) == earlier.steps.has(:set_up_platform)
    and every letter: Letter {
      @steps.has(:move(letter)) == earlier.steps.has(:move(letter))
    }
}

// Whether a cushion has to move, and hasn't been left until one that stands on it is in place.
spec fn Evening.is_due(self, cushion: Cushion) -> Bool {
  @plan.cushions.has(cushion)
    and must_move(@plan, cushion)
    and if lies_flat(cushion, :night) {
      every it in @plan.cushions {
        if @steps.has(:move(it.letter)) { it.night is :stowed(_) or lies_flat(it, :night) }
      }
    }
}

spec fn must_move(plan: Plan, cushion: Cushion) -> Bool {
  cushion.day != cushion.night or is_blocking(plan, cushion) or any other in plan.cushions {
    (stands_on(cushion, other, :day) or stands_on(cushion, other, :night))
      and (other.day != other.night or is_blocking(plan, other))
  }
}

spec fn is_blocking(plan: Plan, cushion: Cushion) -> Bool {
  cushion.day is :in_use(spot) and clearance.is_under_boards(plan, Piece { cushion, spot })
}

proof fn is_free_to_lift(evening: Evening, cushion: Cushion) {
  require evening.is_sound()
    and evening.plan.cushions.has(cushion)
    and must_move(evening.plan, cushion)
  require not evening.waiting.has(cushion)
    or every it in evening.waiting { not stands_on(it, cushion, :day) }
  claim clearance.can_lift(evening.plan, evening.steps, cushion)
}

proof fn is_free_to_put_down(evening: Evening, cushion: Cushion) {
  require evening.is_sound() and evening.is_due(cushion)
  require every it in evening.waiting { not is_over(it, cushion, :night) }
  claim if is_possible(evening.plan) {
    clearance.can_put_down(evening.plan, evening.steps, cushion)
  }
}

proof fn stays_clear(plan: Plan, done: [Step], step: Step) {
  claim if are_all_clear(plan, done) and is_clear(plan, done, step) {
    are_all_clear(plan, done + [step])
  }
}
