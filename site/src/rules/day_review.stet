// Holds the seats to the owners' limits for comfort, and puts the answer into words.
import ./choices { Limits }
import ./comfort
import ./finding { Check, Finding, Mark, verdict_of }
import ./fit
import ./geometry { Point, Rect }
import ./measures { cm }
import ./plan { Piece, Plan }
import ./seating { Seat }
import ./spread { Spread }
import ./van { Fixture }
import ./wording { gap_finding, misfit_finding, size_of }

pub fn check_seats(plan: Plan) -> Check {
  claim (result.verdict is :good) == comfort.is_comfortable(plan)
  claim (result.verdict is :bad) == not comfort.has_no_fault(plan)
  claim result.title == match result.verdict {
    :good => "The seats are comfortable"
    :bad => "The seats need work"
    :idle => "There are no seats yet"
  }

  var findings = fit.misfits(plan, :day).map(it => misfit_finding(plan, it)), notes = List<Text>()
  for at, fixture in plan.van.fixtures {
    invariant findings.is_empty()
      == (fit.all_in_place(plan, :day)
        and every it in plan.van.fixtures[..at] { comfort.is_good(plan, it) })
    invariant if findings.is_empty() {
      notes.is_empty() == not plan.van.fixtures[..at].any(it => it.kind is :seat)
    }

    if fixture.kind is :backrest { findings += backrest_findings(plan, fixture) }
    if fixture.kind is not :seat { continue }
    seat = seating.measure_seat(plan, fixture)
    proof measures_decide(plan, fixture, seat)
    findings += seat_findings(plan, fixture, seat)
    if describe(seat) is some(measures) { notes.push("{fixture.title()}: {measures}.") }
  }

  if findings.is_empty() and notes.is_empty() {
    return Check {
      title: "There are no seats yet",
      verdict: :idle,
      notes: ["Draw them under Van, at the top of the page."],
    }
  }

  title = if findings.is_empty() { "The seats are comfortable" } else { "The seats need work" }
  Check { title, verdict: verdict_of(findings), notes, findings }
}

// Nobody is told that the seats are comfortable, and then sits on too little foam, or too high
// because of some other bench. The claims leave rules/comfort out, so that a slip there can't make
// them true.
pub proof fn sits_well(plan: Plan, seat: Fixture, piece: Piece, at: Point) {
  require check_seats(plan).verdict is :good
  require plan.van.fixtures.has(seat) and seat.kind is :seat
  require plan.in_use(:day).has(piece) and piece.is_flat() and piece.rect().has(at.x, at.y)
  require seat.rect().grown(-plan.limits.gap).has(at.x, at.y)

  spec foam = piece.cushion.size.thickness
  claim foam >= plan.limits.least_foam
  claim every it in plan.van.fixtures {
    if it.kind is :seat and it.rect().has(at.x, at.y) {
      it.height + foam <= plan.limits.most_height
    }
  }

  prove comfort.is_foam(plan, seat.rect(), foam)
  under = plan.van.fixtures.filter(it => it.kind is :seat and it.rect().has(at.x, at.y))
  if under.max_by(it => it.height) is some(bench) {
    prove comfort.is_top_at(plan, at.x, at.y, bench.height + foam)
    prove comfort.is_height(plan, seat.rect(), bench.height + foam)
  }
}

// Nor is anyone told so of a ledge that's too narrow to sit on, just because it has no backrest.
pub proof fn has_room_to_sit(plan: Plan, seat: Fixture) {
  require check_seats(plan).verdict is :good
  require plan.van.fixtures.has(seat) and seat.kind is :seat
  require seating.measure_seat(plan, seat).depth is none
  claim min(seat.outline.length, seat.outline.width) >= plan.limits.least_depth
}

fn text_of(spread: Spread) -> Text {
  if spread.least == spread.most {
    "{cm(spread.least)} cm"
  } else {
    "{cm(spread.least)} to {cm(spread.most)} cm"
  }
}

fn describe(seat: Seat) -> Text? {
  height = "{text_of(try seat.height)} high"
  if seat.depth is some(depth) {
    "{height} and {text_of(depth)} deep"
  } else {
    "{height}, with no backrest"
  }
}

spec fn is_within_limits(seat: Seat, bench: Rect, limits: Limits) -> Bool {
  (some(thickness), some(height)) = (seat.thickness, seat.height) else return false
  seat.gaps.is_empty()
    and thickness.least >= limits.least_foam
    and height.most - height.least <= limits.step
    and height.is_within(limits.least_height, limits.most_height)
    and if seat.depth is some(depth) {
      depth.is_within(limits.least_depth, limits.most_depth)
    } else {
      min(bench.length(), bench.width()) >= limits.least_depth
    }
}

proof fn measures_decide(plan: Plan, fixture: Fixture, seat: Seat) {
  require seat == seating.measure_seat(plan, fixture)
  claim is_within_limits(seat, fixture.rect(), plan.limits)
    == comfort.is_good_seat(plan, fixture.rect())
}

fn seat_findings(plan: Plan, fixture: Fixture, seat: Seat) -> List<Finding> {
  claim result.is_empty() == is_within_limits(seat, fixture.rect(), plan.limits)

  (name, limits) = (fixture.title(), plan.limits)
  (some(thickness), some(height)) = (seat.thickness, seat.height) else return [bare(fixture)]
  var faults = List<Text>()
  if thickness.least < limits.least_foam {
    faults.push(
      "has only {cm(thickness.least)} cm of foam, and you want at least {cm(limits.least_foam)}"
    )
  }

  if height.most - height.least > limits.step {
    faults.push("is uneven by {cm(height.most - height.least)} cm")
  }

  if not height.is_within(limits.least_height, limits.most_height) {
    faults.push(
      "is {text_of(height)} high, and you want {cm(limits.least_height)} to {cm(limits.most_height)}"
    )
  }

  if seat.depth is some(depth) and not depth.is_within(limits.least_depth, limits.most_depth) {
    faults.push(
      "is {text_of(depth)} deep, and you want {cm(limits.least_depth)} to {cm(limits.most_depth)}"
    )
  }

  breadth = min(fixture.outline.length, fixture.outline.width)
  if seat.depth is none and breadth < limits.least_depth {
    faults.push("is only {cm(breadth)} cm deep, and you want at least {cm(limits.least_depth)}")
  }

  seat.gaps.map(gap => gap_finding(gap, size_of(gap), "on {name}"))
    + faults.map(fault => Finding { text: "{name} {fault}." })
}

fn backrest_findings(plan: Plan, fixture: Fixture) -> List<Finding> {
  claim result.is_empty() == comfort.is_good_backrest(plan, fixture.rect(), fixture.height)

  (name, backrest) = (fixture.title(), seating.measure_backrest(plan, fixture))
  height = backrest.height else return [bare(fixture)]
  along = fixture.rect().long_axis()
  var findings =
    backrest.gaps.map(gap => gap_finding(gap, "{cm(gap.span(along))} cm", "along {name}"))
  if height.least < fixture.height {
    findings.push(Finding {
      text: "{name} rises only {cm(height.least)} cm above the seat, and you want {cm(fixture.height)}.",
    })
  }

  findings
}

fn bare(fixture: Fixture) -> Finding {
  Finding {
    text: "{fixture.title()} has no cushion.",
    marks: [Mark { kind: :gap, rect: fixture.rect() }],
  }
}
