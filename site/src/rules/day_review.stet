// Holds the seats to the owners' limits for comfort, and puts the answer into words.
import ./finding { Check, Finding, Mark, verdict_of }
import ./fit
import ./measures { cm }
import ./plan { Plan }
import ./seating { Seat, Spread }
import ./van { Fixture }
import ./wording { gap_finding, misfit_finding }

pub fn check_seats(plan: Plan) -> Check {
  var findings = fit.misfits(plan, :day).map(it => misfit_finding(plan, it)), notes = List<Text>()
  for fixture in plan.van.fixtures {
    if fixture.kind is :backrest { findings += backrest_findings(plan, fixture) }
    if fixture.kind is not :seat { continue }
    seat = seating.measure_seat(plan, fixture)
    findings += seat_findings(plan, fixture, seat)
    if describe(seat) is some(measures) { notes.push("{fixture.title()}: {measures}.") }
  }

  if findings.is_empty() and notes.is_empty() {
    return Check {
      title: "There are no seats yet",
      verdict: :idle,
      notes: ["Draw them under Van, at the top of the page."],
    }
  }

  title = if findings.is_empty() { "The seats are comfortable" } else { "The seats need work" }
  Check { title, verdict: verdict_of(findings), notes, findings }
}

fn text_of(spread: Spread) -> Text {
  if spread.least == spread.most {
    "{cm(spread.least)} cm"
  } else {
    "{cm(spread.least)} to {cm(spread.most)} cm"
  }
}

fn describe(seat: Seat) -> Text? {
  height = "{text_of(try seat.height)} high"
  if seat.depth is some(depth) {
    "{height} and {text_of(depth)} deep"
  } else {
    "{height}, with no backrest"
  }
}

fn seat_findings(plan: Plan, fixture: Fixture, seat: Seat) -> List<Finding> {
  (name, limits) = (fixture.title(), plan.limits)
  (some(thickness), some(height)) = (seat.thickness, seat.height) else return [bare(fixture)]
  var faults = List<Text>()
  if thickness.least < limits.least_foam {
    faults.push(
      "has only {cm(thickness.least)} cm of foam, and you want at least {cm(limits.least_foam)}"
    )
  }

  if height.most - height.least > limits.step {
    faults.push("is uneven by {cm(height.most - height.least)} cm")
  }

  if not height.is_within(limits.least_height, limits.most_height) {
    faults.push(
      "is {text_of(height)} high, and you want {cm(limits.least_height)} to {cm(limits.most_height)}"
    )
  }

  if seat.depth is some(depth) and not depth.is_within(limits.least_depth, limits.most_depth) {
    faults.push(
      "is {text_of(depth)} deep, and you want {cm(limits.least_depth)} to {cm(limits.most_depth)}"
    )
  }

  seat.gaps.map(gap => gap_finding(gap, "on {name}"))
    + faults.map(fault => Finding { text: "{name} {fault}." })
}

fn backrest_findings(plan: Plan, fixture: Fixture) -> List<Finding> {
  (name, backrest) = (fixture.title(), seating.measure_backrest(plan, fixture))
  height = backrest.height else return [bare(fixture)]
  var findings = backrest.gaps.map(gap => Finding {
    ..gap_finding(gap, ""),
    text: "There's a gap of {cm(gap.span(fixture.rect().long_axis()))} cm along {name}.",
  })

  if height.least < fixture.height {
    findings.push(Finding {
      text: "{name} rises only {cm(height.least)} cm above the seat, and you want {cm(fixture.height)}.",
    })
  }

  findings
}

fn bare(fixture: Fixture) -> Finding {
  Finding {
    text: "{fixture.title()} has no cushion.",
    marks: [Mark { kind: :gap, rect: fixture.rect() }],
  }
}
