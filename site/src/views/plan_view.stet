// One of the two linked views: the van by day, or by night.
import icons { Icon }
import ../rules/cushion { Time }
import ../rules/finding { Mark }
import ../rules/frame { Frame }
import ../rules/review { Review }
import ../rules/target { Target }
import ../state/dragging
import ../state/keys
import ../state/session
import ./checks { Checks }
import ./cushion_drawing { CushionShape }
import ./handles { Handles }
import ./lockers { Lockers }
import ./marks { Marks }
import ./sleepers { Sleepers }
import ./van_drawing { Body, Fittings }

pub view PlanView(time: Time) {
  live review = Review(session.plan, time)

  <section
    class="view {time.name}"
    class.light={time is :day}
    class.dark={time is :night}
    aria-label={time.label}
  >
    <h2>
      <Icon name={if time is :day { icons.sun } else { icons.moon }}/>{time.label}
    </h2>
    // This outlasts whatever is dragged in it, so it's what follows the pointer.
    <div
      class="board"
      tabindex="-1"
      on.pointerdown={if not dragging.is_holding { session.select(none) }}
      on.pointermove={dragging.follow(event)}
      on.pointerup={dragging.finish(event)}
      on.pointercancel={dragging.cancel()}
      on.keydown={keys.press_in_view(time, event)}
    >
      <Drawing time={time} marks={@review.marks()}/>
      <Lockers time={time} packings={@review.packings}/>
    </div>
    <Checks checks={@review.checks}/>
  </section>
}

view Drawing(time: Time, marks: [Mark]) {
  live frame = Frame(session.plan.van)

  unit = @frame.unit

  <svg
    id="plan-{time.name}"
    class="plan"
    viewBox="{@frame.left} {@frame.top} {@frame.width} {@frame.height}"
    role="group"
    aria-label="The van from above"
  >
    <Body van={session.plan.van} unit={unit}/>
    <Fittings van={session.plan.van} time={time} unit={unit}/>
    <Cushions time={time} unit={unit}/>
    if time is :night { <Sleepers unit={unit}/> }
    <Marks marks={marks} unit={unit}/>
    if session.selected is some(target) and target.rect(session.plan, time) is some(rect) {
      <Handles target={target} rect={rect} time={time} unit={unit}/>
    }
  </svg>
}

view Cushions(time: Time, unit: F64) {
  // Standing cushions are on top, and a small one mustn't be lost under a large one.
  live pieces = session.plan.in_use(time).sorted_by(it => (not it.is_flat(), -it.rect().area()))

  for piece in @pieces key piece.cushion.letter {
    target = Target.cushion(piece.cushion.letter)
    <CushionShape
      piece={piece}
      unit={unit}
      tabindex="0"
      role="button"
      aria-label="{piece.cushion.title()} by {time.name}"
      on.focus={session.select(target)}
      on.pointerdown={dragging.start(time, :move(target), event)}
    />
  }
}
