// Puts the evening's steps into words.
import ./cushion { Cushion, Letter, Spot }
import ./evening { Step }
import ./geometry { Axis, Rect }
import ./measures { cm }
import ./plan { Plan }
import ./sliding
import ./wording { listed }

pub data Instruction { letter: Letter?, text: Text, detail: Text = "" }

// Describes the step that follows those that are `done`.
pub fn describe(plan: Plan, done: [Step], step: Step) -> Instruction {
  letter = match step {
    :set_aside(letter) | :move(letter) => letter
    :set_up_platform => return Instruction {
      letter: none,
      text: "Set up the platform.",
      detail: "Its top goes {cm(plan.van.platform.height)} cm above the floor.",
    }
  }

  cushion = plan.cushion(letter) else panic("a step names a cushion that isn't in the plan")
  name = cushion.title()
  if step is :set_aside(_) {
    lifting = if cushion.day is :stowed(at) {
      "Fetch {name} from “{plan.lockers[at].title()}”"
    } else {
      "Lift off {name}"
    }

    return Instruction { letter, text: "{lifting}, and set it aside." }
  }

  match cushion.night {
    :stowed(at) => Instruction { letter, text: "Stow {name} in “{plan.lockers[at].title()}”." }
    :in_use(spot) => Instruction {
      letter,
      text: putting(cushion, spot, can_slide: sliding.can_slide(plan, done, cushion)),
      detail: position(plan, cushion, spot),
    }
  }
}

fn putting(cushion: Cushion, spot: Spot, can_slide: Bool) -> Text {
  name = cushion.title()
  if can_slide and cushion.spot(:day) is some(from) {
    return "Slide {name} {listed(shifts(spot.x - from.x, spot.y - from.y))}."
  }

  way = if spot.footprint(cushion.size).long_axis() is :x { "along" } else { "across" }
  match spot.lie.pose {
    :flat => "Lay {name} flat, {way} the van."
    :on_edge => "Stand {name} on edge, {way} the van."
    :on_end => "Stand {name} on end, {way} the van."
  }
}

fn shifts(x: Int, y: Int) -> List<Text> {
  var phrases = List<Text>()
  if x != 0 {
    phrases.push("{cm(x.abs())} cm toward the {if x < 0 { "front" } else { "rear" }}")
  }

  if y != 0 {
    phrases.push("{cm(y.abs())} cm toward the {if y < 0 { "right" } else { "left" }} side")
  }

  phrases
}

// A place is measured from the nearer edges of the bed, or of the floor if it isn't on the bed.
fn position(plan: Plan, cushion: Cushion, spot: Spot) -> Text {
  rect = spot.footprint(cushion.size)
  (frame, noun) = if plan.van.bed().contains(rect) {
    (plan.van.bed(), "bed")
  } else {
    (plan.van.floor(), "floor")
  }

  "It goes {from_edge(rect, frame, :x, "the {noun}'s")}, and {from_edge(rect, frame, :y, "its")}."
}

fn from_edge(rect: Rect, frame: Rect, axis: Axis, owner: Str) -> Text {
  (before, after) = (rect.start(axis) - frame.start(axis), frame.end(axis) - rect.end(axis))
  (start, end) = if axis is :x { ("front", "rear") } else { ("right", "left") }
  (distance, edge) = if before <= after { (before, start) } else { (after, end) }
  if distance <= 0 {
    "at {owner} {edge} edge"
  } else {
    "{cm(distance)} cm from {owner} {edge} edge"
  }
}

// The cushions that no step touches.
pub fn untouched(plan: Plan, steps: [Step]) -> List<Cushion> {
  plan.cushions.filter(it => not steps.has(:move(it.letter)))
}
