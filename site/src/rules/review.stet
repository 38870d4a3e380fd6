// Every check on one view of the plan.
import ./bed
import ./bed_rule
import ./comfort
import ./cushion { Time }
import ./day_review
import ./finding { Check, Finding, Mark, Verdict }
import ./fit
import ./geometry { Axis, Point }
import ./hips
import ./night_review
import ./packing { Outcome, all_fit }
import ./plan { Piece, Plan }
import ./wording { listed }

pub data Review { checks: List<Check>, packings: List<Outcome> }

// Whether one view has nothing wrong with it.
pub spec fn is_sound(plan: Plan, time: Time) -> Bool {
  all_fit(plan, time) and match time {
    :day => comfort.has_no_fault(plan)
    :night => bed.passes(plan) and not night_review.is_someone_ill_placed(plan)
  }
}

pub spec fn is_ready(plan: Plan) -> Bool { is_sound(plan, :day) and is_sound(plan, :night) }

spec fn says(checks: [Check], title: Str, verdict: Verdict) -> Bool {
  checks.any(it => it.title == title and it.verdict == verdict)
}

pub fn Review.new(plan: Plan, time: Time) -> Review {
  claim result.packings == packing.pack_all(plan, time)
  claim result.checks.any(it => it.verdict is :bad) == not is_sound(plan, time)

  // Each verdict is given in the right words, and just when it's true.
  spec has_stowed = plan.cushions.any(it => it.place(time) is :stowed(_))
  claim says(result.checks, "The bed passes", :good) == (time is :night and bed.passes(plan))
  claim says(result.checks, "The bed doesn't pass", :bad)
    == (time is :night and not bed.passes(plan))
  claim says(result.checks, "What's stowed fits", :good) == (has_stowed and all_fit(plan, time))
  claim says(result.checks, "What's stowed doesn't fit", :bad) == not all_fit(plan, time)
  claim says(result.checks, "The seats are comfortable", :good)
    == (time is :day and comfort.is_comfortable(plan))

  packings = packing.pack_all(plan, time)
  var checks: List<Check> = match time {
    :day => [day_review.check_seats(plan)]
    :night => [night_review.check_bed(plan), night_review.check_sleepers(plan)]
  }

  if plan.cushions.any(it => it.place(time) is :stowed(_)) {
    checks.push(check_storage(plan, time, packings))
  }

  Review { checks, packings }
}

pub fn Review.passes(self) -> Bool { @checks.all(it => it.verdict is not :bad) }
pub fn Review.findings(self) -> List<Finding> { @checks.flat_map(check => check.findings) }
pub fn Review.marks(self) -> List<Mark> { @findings().flat_map(found => found.marks) }

fn check_storage(plan: Plan, time: Time, packings: [Outcome]) -> Check {
  claim (result.verdict is :good) == every outcome in packings { outcome is :fits(_) }
  claim result.verdict is not :idle
  claim result.title
    == if result.verdict is :good { "What's stowed fits" } else { "What's stowed doesn't fit" }

  if packings.all(outcome => outcome is :fits(_)) {
    return Check { title: "What's stowed fits", verdict: :good }
  }

  var findings = List<Finding>()
  for at, outcome in packings {
    locker = "{plan.lockers[at].title()}, which is {plan.lockers[at].size_text()}"
    names = plan.stowed(time, at).map(it => it.title())
    all = listed(names)
    text = match outcome {
      :fits(_) => continue
      :too_big(index) => "{names[index]} is too big for {locker}."
      :overfull => "{all} take more room than there is in {locker}."
      :no_way_found => "No way was found to pack {all} into {locker}."
    }

    findings.push(Finding { text })
  }

  Check { title: "What's stowed doesn't fit", verdict: :bad, findings }
}

// A phrase for each check that fails, in either view.
pub fn faults(plan: Plan) -> List<Text> {
  claim result.is_empty() == is_ready(plan)
  claim bed.passes(plan) or result.has("the bed doesn't pass")
  claim (all_fit(plan, :day) and all_fit(plan, :night)) or result.has("what's stowed doesn't fit")

  failures(Review(plan, :day).checks + Review(plan, :night).checks)
}

fn failures(checks: [Check]) -> List<Text> {
  claim result.is_empty() == not checks.any(it => it.verdict is :bad)
  claim every it in checks {
    if it.verdict is :bad { result.has(it.title.lower_ascii()) }
  }

  var phrases = List<Text>()
  for check in checks {
    phrase = check.title.lower_ascii()
    if check.verdict is :bad and not phrases.has(phrase) { phrases.push(phrase) }
  }

  phrases
}

// What to tell anyone who is about to follow the steps or send the order.
pub fn warning(plan: Plan) -> Text? {
  claim (result is none) == is_ready(plan)
  claim if result is some(text) { text.starts_with("This plan isn't ready") }

  phrases = faults(plan)
  if phrases.is_empty() { none } else { "This plan isn't ready: {listed(phrases)}." }
}

// Nobody orders foam without a warning, and then finds that it leaves a gap or a step in the bed,
// or that it won't go into a locker. The claims leave `is_ready` out, so that a slip there can't
// make them true.
pub proof fn is_safe_to_order(plan: Plan, time: Time) {
  require warning(plan) is none
  claim bed_rule.has_no_gap(plan) and bed_rule.is_level(plan)
  claim if packing.pack_all(plan, time) returns packings {
    every at, locker in plan.lockers {
      packings[at] is :fits(solids)
        and packing.is_packed(solids, plan.stowed(time, at).map(it => it.size), locker.room())
    }
  }
}

// Nor does anyone feel the boards through thin foam, wherever on the bed they lie.
pub proof fn has_foam_to_lie_on(plan: Plan, piece: Piece, at: Point) {
  require warning(plan) is none and plan.in_use(:night).has(piece)
  require plan.van.bed().has(at.x, at.y) and piece.rect().has(at.x, at.y)
  claim piece.extent().z >= plan.limits.least_foam
}

// Nor does anyone find a back cushion jutting into the aisle. Take any stretch of its face that's
// longer than the gap limit, and a seat or a backrest reaches it.
pub proof fn keeps_the_aisle_clear(
  plan: Plan,
  time: Time,
  back: Piece,
  along: Axis,
  from: Int,
  to: Int,
) {
  require warning(plan) is none and plan.in_use(time).has(back) and not back.is_flat()
  require back.spot.lie.side_along(along) is not :thickness
  require back.rect().start(along) <= from and to <= back.rect().end(along)
  require to - from > plan.limits.gap

  spec stretch = back.rect().spanning(along, from, to)
  claim plan.van.has_in(:seat, stretch) or plan.van.has_in(:backrest, stretch)

  prove not fit.sticks_out_from(plan, back, from)
}

// Nor do any two people find that they've been given the same part of the bed.
pub proof fn has_room_for_all(plan: Plan, one: Int, other: Int, at: Point) {
  require warning(plan) is none and 0 <= one < other < plan.sleepers.size
  require hips.body(plan, plan.sleepers[one]).has(at.x, at.y)
  claim not hips.body(plan, plan.sleepers[other]).has(at.x, at.y)
}
