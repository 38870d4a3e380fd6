// The people on the bed, drawn faintly so that the cushions show through.
import ../rules/choices { HeadEnd, Sleeper }
import ../rules/hips
import ../rules/plan { Plan }
import ../rules/target { Target }
import ../state/dragging
import ../state/session
import ./shapes { Rectangle }

// A body below its head, for someone 1750 mm tall whose crown is at the origin.
const figure = "M 250 -60 C 270 -150 280 -225 370 -230 L 800 -228 C 900 -226 900 -185 960 -175 C 1200 -160 1450 -125 1700 -115 Q 1750 -110 1750 -65 Q 1750 -20 1690 -20 L 1000 -12 L 1000 12 L 1690 20 Q 1750 20 1750 65 Q 1750 110 1700 115 C 1450 125 1200 160 960 175 C 900 185 900 226 800 228 L 370 230 C 280 225 270 150 250 60 Z"
const figure_height = 1750.0

table degrees(head_end: HeadEnd) -> Int {
  :front => 0
  :right => 90
  :rear  => 180
  :left  => 270
}

pub view Sleepers(unit: F64) {
  for at, sleeper in session.plan.sleepers key at {
    target = Target.sleeper(at)
    <Figure
      plan={session.plan}
      sleeper={sleeper}
      is_selected={session.selected == target}
      unit={unit}
      tabindex="0"
      role="button"
      aria-label="{sleeper.title()} on the bed"
      on.focus={session.select(target)}
      on.pointerdown={dragging.start(:night, :move(target), event)}
    />
  }
}

// Any other attributes and handlers go on the head.
pub view Figure(plan: Plan, sleeper: Sleeper, unit: F64, is_selected: Bool = false, ...g) {
  (body, head) = (hips.body(plan, sleeper), hips.head(plan, sleeper))

  <g class="sleeper" class.selected={is_selected}>
    <path
      class="figure"
      d={figure}
      transform="translate({body.middle(:x)} {body.middle(:y)}) rotate({degrees(plan.head_end)}) scale({F64(sleeper.height) / figure_height} 1) translate({-figure_height / 2.0} 0)"
    />
    <Rectangle
      area={hips.zone(plan, sleeper)}
      radius={90.0}
      class="hips"
      class.on-join={not hips.joins(plan, sleeper).is_empty()}
    />
    <g class="head" ...>
      <Rectangle area={head} radius={110.0}/>
      <text
        class="caption"
        x={head.middle(:x)}
        y={head.middle(:y)}
        font-size={min(11.0 * unit, 380.0 / F64(sleeper.title().char_count()))}
      >
        {sleeper.title()}
      </text>
    </g>
  </g>
}
