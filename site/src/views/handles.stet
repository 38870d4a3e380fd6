// The outline of whatever is selected, with the handles that resize it.
import ../rules/cushion { Time }
import ../rules/geometry { Rect }
import ../rules/gesture { Handle }
import ../rules/target { Target }
import ../state/dragging
import ./shapes { Rectangle }

pub view Handles(target: Target, rect: Rect, time: Time, unit: F64) {
  // On something thin, large handles would leave nothing to move it by.
  is_thin = F64(min(rect.length(), rect.width())) < 36.0 * unit

  <g class="handles" aria-hidden="true">
    <Rectangle area={rect} radius={3.0 * unit} class="selection"/>
    for handle in Handle.all {
      if is_thin and handle.x != 0 and handle.y != 0 { continue }
      x = rect.middle(:x) + handle.x * rect.length() / 2
      y = rect.middle(:y) + handle.y * rect.width() / 2
      <g
        class="handle"
        data-handle={handle.name}
        on.pointerdown={dragging.start(time, :resize(target, handle), event)}
      >
        <circle class="reach" cx={x} cy={y} r={if is_thin { 6.5 * unit } else { 11.0 * unit }}/>
        <circle class="knob" cx={x} cy={y} r={4.5 * unit}/>
      </g>
    }
  </g>
}
