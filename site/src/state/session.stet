// The plan that's open, which is saved in the browser, and what's selected in it.
import storage
import extra/undo
import ../rules/examples { Example }
import ../rules/offers/offer { Offer, has_same_setting, is_rearranged }
import ../rules/plan { Plan }
import ../rules/review
import ../rules/target { Target }

var history = undo.History<Plan>.new(max_steps: 200)

live store = storage.slot("plan", Example.old_cushions.plan(), on.outside_change: start_afresh())

var chosen: Target? = none

// The plan as a drag would leave it. It's shown and checked, but isn't saved until the drag ends.
var draft: Plan? = none

// This goes up with each change, even one that puts the plan back as it was.
pub var revision = 0

pub live saved = @store.value
pub live is_unreadable = @store.is_unreadable
pub live has_draft = @draft is not none
pub live plan = @draft else @saved

// Undo may have taken away what was chosen.
pub live selected: Target? = if @chosen is some(target) and target.is_in(@plan) {
  target
} else {
  none
}

pub live can_undo = @history.can_undo()
pub live can_redo = @history.can_redo()

// An example that hasn't been changed can be had again at any time.
pub fn is_own_work() -> Bool { not Example.all.any(it => it.plan() == @saved) }

pub fn select(target: Target?) { @chosen = target }

// Undo would erase what another tab has done, and what's selected may have moved.
fn start_afresh() {
  @revision += 1
  @history.clear()
  @chosen = none
}

// Shows what a change would do, without making it.
pub fn show_draft(make_change: fn(edit Plan)) { @draft = changed(@saved, make_change) }

pub fn drop_draft() { @draft = none }

// Makes a change as one step that can be undone.
pub fn change(make_change: fn(edit Plan)) { save(changed(@saved, make_change)) }

fn changed(before: Plan, make_change: fn(edit Plan)) -> Plan {
  var next = copy before
  make_change(edit next)
  loses_no_cushion(before, next)
  next
}

// This does nothing, but each handler that changes the plan has to prove that it may be called.
fn loses_no_cushion(before: Plan, next: Plan) {
  proved require next.keeps_cushions_of(before)
}

pub fn delete(target: Target) {
  var next = copy @saved
  target.remove_from(edit next)
  save(next)
}

pub fn replace_plan(take next: Plan) { save(next) }

// Returns false, and does nothing, unless the offer was worked out from the plan as it is now.
pub fn take_offer(offer: Offer) -> Bool {
  // This tab may not have heard yet of a change in another.
  @store.read_again()
  before = copy @saved
  if offer.basis != before { return false }
  is_safe_to_take(offer, before)

  // It's one step for Undo, even if it's the plan that they had.
  if offer.plan == before { @history.record(before) }
  save(offer.plan)
  true
}

// This does nothing either. What's taken is ready, and changes no more than its command may.
fn is_safe_to_take(offer: Offer, before: Plan) {
  proved require review.is_ready(offer.plan) and has_same_setting(offer.plan, before)
  proved require if offer.command is :rearrange { is_rearranged(offer.plan, before) }
}

fn save(take next: Plan) {
  if next == @saved { return }
  @revision += 1
  @history.record(copy @saved)
  @store.set(next)
}

pub fn undo() {
  var next = copy @saved
  if @history.undo(edit next) { restore(next) }
}

pub fn redo() {
  var next = copy @saved
  if @history.redo(edit next) { restore(next) }
}

fn restore(take next: Plan) {
  if @chosen is some(target) and not target.outlasts(@saved, next) { @chosen = none }
  @revision += 1
  @store.set(next)
}
