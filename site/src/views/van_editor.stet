// What's drawn over the van while its fittings are being edited.
import ../rules/cushion { Time }
import ../rules/geometry { Rect }
import ../rules/target { Target }
import ../rules/wording { size_of }
import ../state/dragging
import ../state/session
import ./shapes { Lettering, Rectangle }

pub view VanEditor(time: Time, unit: F64) {
  van = session.plan.van

  <Rectangle area={van.bed()} class="bed-outline"/>
  if time is :night {
    <Fitting target={:platform} name="Sleeping platform" rect={van.bed()} time={time} unit={unit}/>
    return
  }

  for at in van.drawing_order() {
    fixture = van.fixtures[at]
    <Fitting
      target={:fixture(at)}
      name={fixture.title()}
      rect={fixture.rect()}
      time={time}
      unit={unit}
    />
  }
}

view Fitting(target: Target, name: Str, rect: Rect, time: Time, unit: F64) {
  <g
    class="fitting"
    tabindex="0"
    role="button"
    aria-label="{name} by {time.name}"
    on.focus={session.select(target)}
    on.pointerdown={dragging.start(time, :move(target), event)}
  >
    <Rectangle area={rect}/>
    <Lettering area={rect} names={[name]} measures={size_of(rect)} unit={unit}/>
  </g>
}
