// Where the scissors are about to cut, which shows in both views.
import ../rules/cushion { Time }
import ../rules/cutting { Cut }
import ../rules/measures { cm }
import ../state/session

pub view CutLine(cut: Cut, time: Time, unit: F64) {
  line = cut.line(session.plan, time) else return
  whole = session.plan.cushion(cut.letter)?.size.along(cut.side) else return

  <g class="cut" aria-hidden="true">
    <line x1={line.left} y1={line.top} x2={line.right} y2={line.bottom}/>
    <g transform="translate({line.middle(:x)} {F64(line.top) - 11.0 * unit})">
      <rect
        x={-44.0 * unit}
        y={-8.0 * unit}
        width={88.0 * unit}
        height={16.0 * unit}
        rx={8.0 * unit}
      />
      <text class="caption" font-size={10.5 * unit}>"{cm(cut.at)} + {cm(whole - cut.at)} cm"</text>
    </g>
  </g>
}
