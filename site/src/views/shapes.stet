// The small parts that the plans are drawn from.
import ../rules/geometry { Rect }

pub view Block(area: Rect, radius: F64 = 0.0, ...rect) {
  <rect
    x={area.left}
    y={area.top}
    width={max(area.length(), 0)}
    height={max(area.width(), 0)}
    rx={radius}
    ...
  />
}

// Words in the middle of an area, running along it. The first of the choices that fits is used.
pub view Caption(area: Rect, choices: [Text], size: F64, shift: F64 = 0.0, ...text) {
  is_upright = area.width() > area.length() and F64(area.length()) < 8.0 * size
  room = F64(if is_upright { area.width() } else { area.length() })
  words = choices.first_where(it => F64(it.char_count()) * size * 0.56 < room) else return
  <text
    class="caption"
    transform="translate({area.middle(:x)} {area.middle(:y)}) rotate({if is_upright { -90 } else { 0 }})"
    y={shift}
    font-size={size}
    ...
  >
    {words}
  </text>
}
