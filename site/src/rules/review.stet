// Every check on one view of the plan.
import ./cushion { Time }
import ./day_review
import ./finding { Check, Finding, Mark }
import ./night_review
import ./packing { Outcome }
import ./plan { Plan }
import ./wording { listed, title_of }

pub data Review { checks: List<Check>, packings: List<Outcome> }

pub fn Review.new(plan: Plan, time: Time) -> Review {
  packings = packing.pack_all(plan, time)
  var checks: List<Check> = match time {
    :day => [day_review.check_seats(plan)]
    :night => [night_review.check_bed(plan), night_review.check_sleepers(plan)]
  }

  if plan.cushions.any(it => it.place(time) is :stowed(_)) {
    checks.push(check_storage(plan, time, packings))
  }

  Review { checks, packings }
}

pub fn Review.findings(self) -> List<Finding> { @checks.flat_map(check => check.findings) }
pub fn Review.marks(self) -> List<Mark> { @findings().flat_map(found => found.marks) }

fn check_storage(plan: Plan, time: Time, packings: [Outcome]) -> Check {
  claim (result.verdict is :good) == every outcome in packings { outcome is :fits(_) }

  if packings.all(outcome => outcome is :fits(_)) {
    return Check { title: "What's stowed fits", verdict: :good }
  }

  var findings = List<Finding>()
  for at, outcome in packings {
    locker = "{plan.lockers[at].title()}, which is {plan.lockers[at].size_text()}"
    all = listed(plan.stowed(time, at).map(it => it.title()))
    text = match outcome {
      :fits(_) => continue
      :too_big(letter) => "{title_of(plan, letter)} is too big for {locker}."
      :overfull => "{all} take more room than there is in {locker}."
      :no_way_found => "No way was found to pack {all} into {locker}."
    }

    findings.push(Finding { text })
  }

  Check { title: "What's stowed doesn't fit", verdict: :bad, findings }
}

// A phrase for each check that fails, in either view.
pub fn faults(plan: Plan) -> List<Text> {
  var phrases = List<Text>()
  for check in Time.all.flat_map(time => Review(plan, time).checks) {
    phrase = check.title.lower_ascii()
    if check.verdict is :bad and not phrases.has(phrase) { phrases.push(phrase) }
  }

  phrases
}
