// The plan that's open, which is saved in the browser, and what's selected in it.
import storage
import extra/undo
import ../rules/examples { Example }
import ../rules/plan { Plan }
import ../rules/target { Target }

var history = undo.History<Plan>.new(max_steps: 200)

// Undo would erase what another tab has done, so that tab's change starts the history afresh.
live store = storage.slot("plan", Example.old_cushions.plan(), on.outside_change: @history.clear())

pub var selected: Target? = none

pub live plan = @store.value
pub live can_undo = @history.can_undo()
pub live can_redo = @history.can_redo()

pub fn select(target: Target?) { @selected = target }

// Makes a change as one step that can be undone.
pub fn change(make_change: fn(edit Plan)) {
  var next = copy @store.value
  make_change(edit next)
  if next == @store.value { return }
  @history.record(copy @store.value)
  @store.set(next)
}

pub fn undo() {
  var next = copy @store.value
  if @history.undo(edit next) { @store.set(next) }
}

pub fn redo() {
  var next = copy @store.value
  if @history.redo(edit next) { @store.set(next) }
}
