// What the rules answer, in forms that are easy for a test to compare.
import ../rules/cushion { Cushion, Time }
import ../rules/evening
import ../rules/geometry { Rect }
import ../rules/instructions
import ../rules/plan { Plan }
import ../rules/review { Review }

pub fn footprint(cushion: Cushion, time: Time) -> Rect? {
  (try cushion.spot(time)).footprint(cushion.size)
}

pub fn findings_in_words(plan: Plan, time: Time) -> List<Text> {
  Review(plan, time).findings().map(it => it.text)
}

pub fn steps_in_words(plan: Plan) -> List<Text> {
  steps = evening.steps(plan)
  List.filled_by(steps.size, at => instructions.describe(plan, steps[..at], steps[at]).text)
}
