// The faults that a review found, drawn over the cushions.
import ../rules/finding { Mark }
import ./shapes { Rectangle }

pub view Marks(marks: [Mark], unit: F64) {
  <g class="marks" aria-hidden="true">
    for at, mark in marks key at {
      rect = mark.rect
      if mark.kind is :join {
        <line class="mark join" x1={rect.left} y1={rect.top} x2={rect.right} y2={rect.bottom}/>
      } else {
        <Rectangle area={rect} class="mark {mark.kind.name}"/>
      }
    }
    for at, mark in marks key at {
      if not mark.label.is_empty() { <Tag mark={mark} unit={unit}/> }
    }
  </g>
}

// A gap is bare, so its tag can lie along it. Any other sits in a corner of its area, away from the
// cushion's lettering.
view Tag(mark: Mark, unit: F64) {
  (rect, half) = (mark.rect, (F64(mark.label.char_count()) * 3.0 + 6.0) * unit)
  x = max(F64(rect.middle(:x)), F64(rect.right) - half - 8.0 * unit)
  placing = if mark.kind is :gap {
    "translate({rect.middle(:x)} {rect.middle(:y)}) rotate({if rect.long_axis() is :y { -90 } else { 0 }})"
  } else {
    "translate({x} {min(F64(rect.top) + 13.0 * unit, F64(rect.middle(:y)))})"
  }

  <g class="tag {mark.kind.name}" transform={placing}>
    <rect x={-half} y={-8.0 * unit} width={2.0 * half} height={16.0 * unit} rx={8.0 * unit}/>
    <text class="caption" font-size={10.5 * unit}>{mark.label}</text>
  </g>
}
