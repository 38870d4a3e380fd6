// Phrases that several parts of the page share.
import ./cushion { Cushion, Letter }
import ./finding { Finding, Mark }
import ./fit { Misfit }
import ./geometry { Rect }
import ./measures { cm }
import ./plan { Plan }

// Joins names as in "A, B and C".
pub fn listed(names: [Text]) -> Text {
  last = names.last() else return ""
  if names.size == 1 { last } else { "{names[..names.size - 1].join(", ")} and {last}" }
}

expect listed([]) == "" and listed(["A"]) == "A" and listed(["A", "B", "C"]) == "A, B and C"

// A name such as "Seat 3" for one more of something, given the names of the others.
pub fn next_name(stem: Str, taken: [Text]) -> Text {
  var number = taken.size + 1
  while taken.has("{stem} {number}") { number += 1 }

  "{stem} {number}"
}

pub fn size_of(rect: Rect) -> Text { "{cm(rect.length())} × {cm(rect.width())} cm" }

pub fn title_of(plan: Plan, letter: Letter) -> Text {
  (plan.cushion(letter) else panic("no cushion has this letter")).title()
}

pub fn too_thin(cushion: Cushion, least: Int) -> Text {
  "{cushion.title()} is only {cm(cushion.size.thickness)} cm thick, and you want at least {cm(least)}."
}

// `size` and `place` are phrases, such as "12 × 30 cm" and "in the bed".
pub fn gap_finding(gap: Rect, size: Str, place: Str) -> Finding {
  Finding {
    text: "There's a gap of {size} {place}.",
    marks: [Mark { kind: :gap, rect: gap, label: "gap" }],
    subject: :gap(gap),
  }
}

pub fn misfit_finding(plan: Plan, misfit: Misfit) -> Finding {
  fault = match misfit.fault {
    :overlaps(other) => "overlaps {title_of(plan, other)} by {size_of(misfit.area)}"
    :through_wall => "goes through the van's wall"
    :in_cupboard => "runs into a cupboard"
    :unsupported => "has nothing under {size_of(misfit.area)} of it"
    :no_backrest => "is standing where there's no backrest"
    :stands_on_bed => "is still standing on the bed"
    :sticks_out(by) => "sticks out {cm(by)} cm, where there's no seat or backrest"
    :would_topple => "would topple off the edge that it stands on"
  }

  Finding {
    text: "{title_of(plan, misfit.letter)} {fault}.",
    marks: [Mark { kind: :misfit, rect: misfit.area }],
  }
}
