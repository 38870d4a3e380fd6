// The van from above, with its fittings but no cushions.
import ../rules/cushion { Time }
import ../rules/measures { cm }
import ../rules/van { Van }
import ./shapes { Caption, Rectangle }

pub view Body(van: Van, unit: F64) {
  (length, width, wall) = (F64(van.length), F64(van.width), 5.0 * unit)
  nose = -42.0 * unit

  <g aria-hidden="true">
    for side, y in [-wall - 3.0 * unit, width + wall - 5.0 * unit] key side {
      <rect
        class="wheel"
        x={length * 0.62}
        y={y}
        width={length * 0.22}
        height={8.0 * unit}
        rx={3.0 * unit}
      />
    }
    <path
      class="shell-line"
      d="M {length} {-wall} q {wall} 0 {wall} {wall} V {width} q 0 {wall} {-wall} {wall} H {nose * 0.3} Q {nose} {width + wall} {nose} {width * 0.8} V {width * 0.2} Q {nose} {-wall} {nose * 0.3} {-wall} Z"
    />
    <path
      class="windscreen"
      d="M {nose * 0.5} {width * 0.05} Q {nose * 0.86} {width * 0.07} {nose * 0.86} {width * 0.22} V {width * 0.78} Q {nose * 0.86} {width * 0.93} {nose * 0.5} {width * 0.95} Z"
    />
    <text
      class="caption faint"
      transform="translate({nose * 0.25} {width / 2.0}) rotate(-90)"
      font-size={10.0 * unit}
    >
      "FRONT"
    </text>
    <Rectangle area={van.floor()} class="floor"/>
    for board in 1..van.width.ceil_div(150) {
      <line class="plank" x1="0" x2={length} y1={board * 150} y2={board * 150}/>
    }
    <text class="caption faint" x={length * 0.3} y={-15.0 * unit} font-size={11.0 * unit}>
      "{cm(van.length)} cm long"
    </text>
    <text
      class="caption faint"
      transform="translate({length + 15.0 * unit} {width / 2.0}) rotate(90)"
      font-size={11.0 * unit}
    >
      "{cm(van.width)} cm wide"
    </text>
  </g>
}

pub view Fittings(van: Van, time: Time, names_cupboards: Bool, unit: F64) {
  <g aria-hidden="true">
    if time is :night { <Rectangle area={van.bed()} class="platform"/> }
    for at in van.drawing_order() {
      fixture = van.fixtures[at]
      <Rectangle area={fixture.rect()} radius={2.0 * unit} class="fixture {fixture.kind.name}"/>
      if fixture.kind is :cupboard and names_cupboards {
        <Caption
          area={fixture.rect()}
          choices={[fixture.title()]}
          size={11.0 * unit}
          class="faint"
        />
      }
    }
  </g>
}
