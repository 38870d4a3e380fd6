// The small parts that the plans are drawn from.
import ../rules/geometry { Rect }

pub view Rectangle(area: Rect, radius: F64 = 0.0, ...rect) {
  <rect
    x={area.left}
    y={area.top}
    width={max(area.length(), 0)}
    height={max(area.width(), 0)}
    rx={radius}
    ...
  />
}

// Words in the middle of an area, running along it. The first of the choices that fits is used.
pub view Caption(area: Rect, choices: [Text], size: F64, shift: F64 = 0.0, ...text) {
  is_upright = area.long_axis() is :y
  room = F64(if is_upright { area.width() } else { area.length() })
  words = choices.first_where(it => F64(it.char_count()) * size * 0.56 < room) else return
  <text
    class="caption"
    transform="translate({area.middle(:x)} {area.middle(:y)}) rotate({if is_upright { -90 } else { 0 }})"
    y={shift}
    font-size={size}
    ...
  >
    {words}
  </text>
}

// A name and its measures, on two lines if there's room. Later names are shorter.
pub view Lettering(area: Rect, names: [Text], measures: Str, unit: F64) {
  if F64(min(area.length(), area.width())) > 36.0 * unit {
    <Caption area={area} choices={names} size={12.0 * unit} shift={-7.0 * unit} class="name"/>
    <Caption area={area} choices={[measures]} size={10.5 * unit} shift={8.0 * unit}/>
  } else {
    choices = names.first_items(1).map(name => "{name} · {measures}") + names.list()
    <Caption area={area} choices={choices} size={10.5 * unit} class="name"/>
  }
}
