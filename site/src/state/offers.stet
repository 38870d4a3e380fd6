// The command that's been given, and what it has found. Only `accept` changes the plan.
import worker
import widgets/toasts
import ../rules/measures { Length }
import ../rules/offers/answer { Answer }
import ../rules/offers/offer { Command, Offer }
import ./session
import ./tools

pub var command: Command? = none

// It's none while the search goes on.
pub var answer: Answer? = none

// The foam for a design. It's no part of the plan, so it isn't saved.
pub var thickness: Length = 120

var revision_asked = 0

pub live is_stale = session.revision != @revision_asked

pub action ask(next: Command) {
  restart if running

  claim never uses Storage.set

  tools.choose(:select)
  plan = copy session.saved
  (@command, @answer, @revision_asked) = (next, none, session.revision)

  // If the browser can't start a worker, the page has to wait instead.
  @answer = await worker.run(() => Answer(next, plan)) else Answer(next, plan)
}

pub fn design(foam: Length) {
  @thickness = foam
  ask(:design(foam))
}

pub fn close() {
  claim never uses Storage.set

  ask.stop()
  (@command, @answer) = (none, none)
}

pub fn accept(offer: Offer) {
  if @is_stale or not session.take_offer(offer) { return }
  close()
  toasts.show("That's your plan now. Undo will bring back the one that you had.", kind: :success)
}
