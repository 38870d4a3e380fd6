// Puts the checks on the bed into words.
import ./bed { Patch }
import ./choices { Sleeper }
import ./finding { Check, Finding, Mark, verdict_of }
import ./fit
import ./hips
import ./measures { cm }
import ./plan { Piece, Plan }
import ./wording { gap_finding, listed, misfit_finding, size_of, title_of, too_thin }

pub fn check_bed(plan: Plan) -> Check {
  claim (result.verdict is :good) == bed.passes(plan)
  claim result.verdict is not :idle
  claim result.title
    == if result.verdict is :good { "The bed passes" } else { "The bed doesn't pass" }

  if bed.passes(plan) {
    return Check { title: "The bed passes", verdict: :good, notes: [describe_bed(plan)] }
  }

  var findings = bed.find_gaps(plan).map(gap => gap_finding(gap, size_of(gap), "in the bed"))
  if bed.height_difference(plan) > plan.limits.step { findings.push(step_finding(plan)) }
  findings += bed.thin_cushions(plan).map(it => thin_finding(plan, it))
  findings += fit.misfits(plan, :night).map(it => misfit_finding(plan, it))
  if not bed.is_wide_enough(plan) {
    findings.push(Finding { text: "The platform is too small to sleep on." })
  }

  Check { title: "The bed doesn't pass", verdict: :bad, findings }
}

fn describe_bed(plan: Plan) -> Text {
  limits = plan.limits
  "It's {size_of(plan.van.bed())}, with no gap over {cm(limits.gap)} cm and no height difference over {cm(limits.step)} cm."
}

// The height that most of the mattress is at, which the rest is measured against.
pub fn usual_height(patches: [Patch]) -> Int? {
  widest = try patches.max_by(patch => {
    patches.filter(it => it.height == patch.height).sum(it => it.rect.area())
  })

  widest.height
}

fn step_finding(plan: Plan) -> Finding {
  patches = bed.surface(plan)
  usual = usual_height(patches) else panic("an uneven mattress has no surface")
  var phrases = List<Text>(), marks = List<Mark>()
  for patch in patches {
    if patch.height == usual { continue }
    offset =
      "{cm((patch.height - usual).abs())} cm {if patch.height > usual { "high" } else { "low" }}"
    marks.push(Mark { kind: :step, rect: patch.rect, label: offset })
    is_partly = patches.any(it => it.letter == patch.letter and it.height != patch.height)
    phrase = "{if is_partly { "part of " } else { "" }}{title_of(plan, patch.letter)} is {offset}"
    if not phrases.has(phrase) { phrases.push(phrase) }
  }

  text = "The top is uneven by {cm(bed.height_difference(plan))} cm: {listed(phrases)}."
  Finding { text, marks, subject: :step }
}

fn thin_finding(plan: Plan, piece: Piece) -> Finding {
  Finding {
    text: too_thin(piece.cushion, plan.limits.least_foam),
    marks: [Mark { kind: :misfit, rect: piece.rect() }],
  }
}

// Whether someone is wholly on the bed, with a cushion under their hips and no join there.
spec fn is_well_placed(plan: Plan, sleeper: Sleeper) -> Bool {
  plan.van.bed().contains(hips.body(plan, sleeper)) and has_hips_on_one(plan, sleeper)
}

spec fn has_hips_on_one(plan: Plan, sleeper: Sleeper) -> Bool {
  hips.joins(plan, sleeper).is_empty()
    and bed.mattress(plan).any(it => it.rect().overlaps(hips.zone(plan, sleeper)))
}

// Whether two bodies overlap, each being 46 cm wide from crown to feet. Touching doesn't count.
spec fn share_a_place(a: Sleeper, b: Sleeper) -> Bool {
  (a.across - b.across).abs() < 460
    and a.headroom < b.headroom + b.height
    and b.headroom < a.headroom + a.height
}

spec fn is_crowded(plan: Plan) -> Bool {
  any later in 0..plan.sleepers.size {
    any earlier in 0..later { share_a_place(plan.sleepers[earlier], plan.sleepers[later]) }
  }
}

pub spec fn is_someone_ill_placed(plan: Plan) -> Bool {
  is_crowded(plan)
    or (not bed.mattress(plan).is_empty()
      and any it in plan.sleepers { not is_well_placed(plan, it) })
}

pub fn check_sleepers(plan: Plan) -> Check {
  claim (result.verdict is :bad) == is_someone_ill_placed(plan)
  claim result.title == match result.verdict {
    :good => "No join is under anyone's hips"
    :bad => "Someone won't sleep well"
    :idle => "Hips aren't checked"
  }

  var findings = overlap_findings(plan)
  has_mattress = not bed.mattress(plan).is_empty()
  if plan.sleepers.is_empty() or (not has_mattress and findings.is_empty()) {
    return Check {
      title: "Hips aren't checked",
      verdict: :idle,
      notes: ["That needs a sleeper, and cushions on the bed."],
    }
  }

  if has_mattress { findings += placing_findings(plan) }
  title = if findings.is_empty() {
    "No join is under anyone's hips"
  } else {
    "Someone won't sleep well"
  }

  Check { title, verdict: verdict_of(findings), findings }
}

// Each sleeper is held against the earlier ones, so that a pair is named only once.
pub fn overlap_findings(plan: Plan) -> List<Finding> {
  claim result.is_empty() == not is_crowded(plan)

  var findings = List<Finding>()
  for at, sleeper in plan.sleepers {
    body = hips.body(plan, sleeper)
    others = plan.sleepers[..at].filter(it => hips.body(plan, it).overlaps(body))
    if others.is_empty() { continue }
    names = listed(others.map(it => it.title()))
    findings.push(Finding {
      text: "{sleeper.title()} overlaps {names}, as each takes {cm(hips.shoulder_breadth)} cm across the bed.",
    })
  }

  findings
}

fn placing_findings(plan: Plan) -> List<Finding> {
  claim result.is_empty() == every it in plan.sleepers { is_well_placed(plan, it) }

  var findings = List<Finding>()
  for at, sleeper in plan.sleepers {
    if hip_finding(plan, at) is some(found) { findings.push(found) }
    if overhang_finding(plan, sleeper) is some(found) { findings.push(found) }
  }

  findings
}

pub fn overhang_finding(plan: Plan, sleeper: Sleeper) -> Finding? {
  if plan.van.bed().contains(hips.body(plan, sleeper)) { return none }
  Finding { text: "{sleeper.title()} hangs over the edge of the bed." }
}

fn hip_finding(plan: Plan, at: Int) -> Finding? {
  claim (result is none) == has_hips_on_one(plan, plan.sleepers[at])

  sleeper = plan.sleepers[at]
  (joins, zone) = (hips.joins(plan, sleeper), hips.zone(plan, sleeper))
  under = bed.mattress(plan).filter(it => it.rect().overlaps(zone)).map(it => it.cushion.title())
  if joins.is_empty() and not under.is_empty() { return none }

  text = match under {
    [] => "There's no cushion under {sleeper.title()}'s hips."
    [only] => "The edge of {only} is under {sleeper.title()}'s hips."
    else => "{sleeper.title()}'s hips are on a join, across {listed(under)}."
  }

  Finding { text, marks: joins.map(rect => Mark { kind: :join, rect }), subject: :hips(at) }
}
