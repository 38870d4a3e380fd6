// One of the two linked views: the van by day, or by night.
import browser
import ../rules/cushion { Time }
import ../rules/finding { Mark }
import ../rules/frame { Frame }
import ../rules/review { Review }
import ../rules/target { Target }
import ../state/dragging
import ../state/keys
import ../state/session
import ../state/stages
import ../state/tools
import ../state/touches
import ./checks { Checks }
import ./cushion_drawing { CushionShape, drawing_order, label_area }
import ./cut_line { CutLine }
import ./handles { Handles }
import ./lockers { Lockers }
import ./marks { Marks }
import ./sleepers { Sleepers }
import ./time_label { TimeLabel }
import ./van_drawing { Body, Fittings }
import ./van_editor { VanEditor }

pub view PlanView(time: Time) {
  live review = Review(session.plan, time)

  <section
    class="view {time.name}"
    class.light={time is :day}
    class.dark={time is :night}
    class.is-held={dragging.is_holding}
    style.--held-height="{dragging.held_height(time) else 0.0}px"
    aria-label={time.label}
  >
    <h2><TimeLabel time={time}/></h2>
    // This outlasts whatever is dragged in it, so it's what follows the pointer.
    <div
      class="board"
      tabindex="-1"
      class.has-tool={tools.tool is not :select}
      on.mount={touches.watch(element)}
      on.pointerdown={tools.press(time, event)}
      on.pointermove={tools.move(time, event)}
      on.pointerup={tools.release(event)}
      on.pointerleave={tools.lift_scissors()}
      on.pointercancel={dragging.cancel()}
      on.keydown={keys.press_in_view(time, event)}
    >
      <Drawing time={time} marks={@review.marks()}/>
      if stages.stage is :cushions { <Lockers time={time} packings={@review.packings}/> }
    </div>
    if stages.stage is :cushions {
      <Checks time={time} checks={@review.checks}/>
    } else {
      <p class="advice">{advice(time)}</p>
    }
  </section>
}

table advice(time: Time) -> Str {
  :day   => "Draw each bench as a seat, and then a backrest along the edge that you lean on. The dashed line is where the bed will be."
  :night => "The platform is the whole bed, benches and all. Drag it or pull its edges."
}

view Drawing(time: Time, marks: [Mark]) {
  live frame = Frame(session.plan.van)

  (unit, is_editing_van) = (@frame.unit, stages.stage is :van)

  <svg
    id="plan-{time.name}"
    class="plan"
    viewBox="{@frame.left} {@frame.top} {@frame.width} {@frame.height}"
    role="group"
    aria-label="The van from above"
  >
    <Body van={session.plan.van} unit={unit}/>
    <Fittings
      van={session.plan.van}
      time={time}
      names_cupboards={not is_editing_van or time is :night}
      unit={unit}
    />
    if is_editing_van {
      <VanEditor time={time} unit={unit}/>
    } else {
      <Cushions time={time} unit={unit}/>
      if time is :night { <Sleepers unit={unit}/> }
      <Marks marks={marks} unit={unit}/>
    }
    if tools.cut is some(cut) { <CutLine cut={cut} time={time} unit={unit}/> }
    if session.selected is some(target) and target.rect(session.plan, time) is some(rect) {
      <Handles target={target} rect={rect} time={time} unit={unit}/>
    }
  </svg>
}

view Cushions(time: Time, unit: F64) {
  live pieces = drawing_order(session.plan, time)

  for piece in @pieces key piece.cushion.letter {
    target = Target.cushion(piece.cushion.letter)
    <CushionShape
      piece={piece}
      label_area={label_area(session.plan, piece, time)}
      unit={unit}
      tabindex="0"
      role="button"
      aria-label="{piece.cushion.title()} by {time.name}"
      on.focus={session.select(target)}
      on.pointerdown={dragging.start(time, :move(target), event)}
    />
  }
}
