// One of the two linked views: the van by day, or by night.
import icons { Icon }
import ../rules/cushion { Time }
import ../rules/review { Review }
import ../state/session
import ./checks { Checks }
import ./cushion_drawing { CushionShape }
import ./frame { Frame }
import ./marks { Marks }
import ./van_drawing { Body, Fittings }

pub view PlanView(time: Time) {
  live frame = Frame(session.plan.van)
  live review = Review(session.plan, time)

  // Standing cushions are drawn last, since they're on top.
  live pieces = session.plan.in_use(time).sorted_by(piece => not piece.is_flat())

  <section
    class="view {time.name}"
    class.light={time is :day}
    class.dark={time is :night}
    aria-label={time.label}
  >
    <h2>
      <Icon name={if time is :day { icons.sun } else { icons.moon }}/>{time.label}
    </h2>
    <svg
      id="plan-{time.name}"
      class="plan"
      viewBox="{@frame.left} {@frame.top} {@frame.width} {@frame.height}"
      role="group"
      aria-label="The van from above"
    >
      <Body van={session.plan.van} unit={@frame.unit}/>
      <Fittings van={session.plan.van} time={time} unit={@frame.unit}/>
      for piece in @pieces key piece.cushion.letter {
        <CushionShape
          piece={piece}
          unit={@frame.unit}
          tabindex="0"
          role="button"
          aria-label="{piece.cushion.title()} by {time.name}"
          on.focus={session.select(:cushion(piece.cushion.letter))}
        />
      }
      <Marks marks={@review.marks()} unit={@frame.unit}/>
    </svg>
    <Checks checks={@review.checks}/>
  </section>
}
