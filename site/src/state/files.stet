// Starts from an example, or keeps the plan in a file. Each can be undone, so none of them asks.
import browser
import json
import widgets/toasts
import ../rules/examples { Example }
import ../rules/plan { Plan }
import ./session
import ./stages

pub fn start_from(example: Example) {
  switch_to(example.plan())
  stages.go_to(if example is :empty { :van } else { :cushions })
}

pub fn save() {
  Files.download(File([json.encode(session.saved)], "cushions.json"))
}

pub action open(file: File) {
  queue if running

  if await Files.read_text(file) is some(text) and json.try_decode<Plan>(text) is some(plan) {
    switch_to(plan)
    stages.go_to(:cushions)
  } else {
    toasts.show("That file isn't a plan from this page, so nothing has changed.", kind: :error)
  }
}

fn switch_to(next: Plan) {
  if next == session.saved { return }
  session.replace_plan(next)
  toasts.show("Undo will bring back the plan that you had.")
}
