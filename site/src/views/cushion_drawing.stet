// A cushion from above.
import ../rules/cushion { Letter, Time, letter_text }
import ../rules/geometry { Rect, uncovered }
import ../rules/hips
import ../rules/measures { cm }
import ../rules/plan { Piece, Plan }
import ./shapes { Lettering, Rectangle }

// The style sheet has this many cloths, which the letters take in turn.
const cloth_count = 9
const long_cushion = 1200

pub fn cloth(letter: Letter) -> Int { letter % cloth_count }

// Standing cushions are on top, and a small one mustn't be lost under a large one.
pub fn drawing_order(plan: Plan, time: Time) -> List<Piece> {
  plan.in_use(time).sorted_by(it => (not it.is_flat(), -it.rect().area()))
}

pub view CushionShape(piece: Piece, label_area: Rect, unit: F64, ...g) {
  (cushion, rect) = (piece.cushion, piece.rect())
  (letter, size) = (letter_text(cushion.letter), cushion.size)
  titles = ["{letter} · {cushion.name}", letter]
  names = if cushion.name.is_blank() { titles[1..] } else { titles[..] }
  measures = "{cm(size.length)} × {cm(size.width)} × {cm(size.thickness)}"
  breadth = F64(min(rect.length(), rect.width()))
  <g
    class="cushion cloth-{cloth(cushion.letter)}"
    data-letter={letter}
    class.standing={not piece.is_flat()}
    ...
  >
    <Rectangle area={rect} radius={min(5.0 * unit, breadth / 3.0)} class="cover"/>
    if breadth > 24.0 * unit {
      <Rectangle
        area={rect.grown(-(3.5 * unit).to_int_clamped(0, 100))}
        radius={3.0 * unit}
        class="stitches"
      />
    }
    <Lettering area={label_area} names={names} measures={measures} unit={unit}/>
  </g>
}

pub view LetterTile(letter: Letter) {
  <span class="letter cloth-{cloth(letter)}">{letter_text(letter)}</span>
}

// At night a cushion's lettering keeps clear of the sleepers' heads. On a long cushion it goes down
// by their feet, clear of their hips too.
pub fn label_area(plan: Plan, piece: Piece, time: Time) -> Rect {
  var rect = piece.rect()
  if time is :day { return rect }
  axis = plan.head_end.axis
  if rect.span(axis) >= long_cushion {
    foot = if plan.head_end.is_at_start { rect.end(axis) } else { rect.start(axis) }
    rect = rect.spanning(axis, min(foot, rect.middle(axis)), max(foot, rect.middle(axis)))
  }

  heads = plan.sleepers.map(it => hips.head(plan, it))
  uncovered(rect, heads).max_by(part => part.area()) else rect
}
