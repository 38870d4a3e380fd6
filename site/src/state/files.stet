// Starts from an example, or keeps the plan in a file.
import browser
import json
import widgets/dialog
import widgets/toasts
import ../rules/examples { Example }
import ../rules/plan { Plan }
import ./session
import ./stages { Stage }

pub action start_from(example: Example) {
  skip if running

  await switch_to(example.plan(), if example is :empty { :van } else { :cushions })
}

pub fn save() {
  Files.download(File([json.encode(session.saved)], "cushions.json"))
}

pub action open(file: File) {
  queue if running

  if await Files.read_text(file) is some(text) and json.try_decode<Plan>(text) is some(plan) {
    await switch_to(plan, :cushions)
  } else {
    toasts.show("That file isn't a plan from this page, so nothing has changed.", kind: :error)
  }
}

fn switch_to(next: Plan, stage: Stage) {
  if next != session.saved {
    if session.is_own_work() and not await agrees_to_lose_plan() { return }
    session.replace_plan(next)
    toasts.show("Undo will bring back the plan that you had, until you leave this page.")
  }

  stages.go_to(stage)
}

fn agrees_to_lose_plan() -> Bool {
  await dialog.confirm(
    "Replace your plan?",
    detail: "This browser keeps only one plan. To keep yours, choose Cancel, and then “Save to a file” in the Plan menu.",
    accept: "Replace it",
    is_destructive: true,
  )
}
