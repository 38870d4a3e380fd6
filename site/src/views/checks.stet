// What the review of one view says.
import icons { Icon }
import ../rules/cushion { Time }
import ../rules/finding { Check, Subject }
import ../rules/mends { Mend }
import ../rules/review
import ../state/session
import ../state/stages

// Each suggestion takes several reviews to find, so a long list only has them at its top.
const most_suggestions = 3

pub view Checks(time: Time, checks: [Check]) {
  <div class="checks" tabindex="-1">
    for at, check in checks key at {
      <section class="check {check.verdict.name}">
        <h3>
          match check.verdict {
            :good => <Icon name={icons.circle_check}/>
            :bad => <Icon name={icons.triangle_alert}/>
            :idle => <Icon name={icons.circle_dashed}/>
          }
          {check.title}
        </h3>
        for index, finding in check.findings key index {
          <div class="finding">
            <p>{finding.text}</p>
            if index < most_suggestions and not session.has_draft {
              <Suggestion time={time} subject={finding.subject}/>
            }
          </div>
        }
        for index, note in check.notes key index { <p class="note">{note}</p> }
      </section>
    }
  </div>
}

view Suggestion(time: Time, subject: Subject) {
  live found = mends.suggest(session.saved, time, subject)

  // A press saves what's typed, so the button may stand for another mend by the time it's let go.
  var pressed: Mend? = none

  fn accept(click_count: Int) {
    mend = @found else return

    // A key's click has no count. The next finding moves up into this one's place, where a double
    // click would mend it too.
    if click_count == 0 or (click_count == 1 and @pressed == mend) {
      session.change(plan => mend.apply(edit plan))
    }
  }

  if @found is some(mend) {
    <button
      class="small mend"
      on.pointerdown={@pressed = mend}
      on.click={accept(event.click_count)}
    >
      <Icon name={icons.sparkles}/>{mend.label}
    </button>
  }
}

// Warns anyone who is about to rely on a plan that still has faults.
pub view Caution() {
  live warning = review.warning(session.plan)

  text = @warning else return

  <div class="alert warning caution">
    <span>{text}</span>
    <button class="link" on.click={stages.go_to(:cushions)}>"See why"</button>
  </div>
}
