// What the review of one view says.
import icons { Icon }
import ../rules/finding { Check }

pub view Checks(checks: [Check]) {
  <div class="checks">
    for at, check in checks key at {
      <section class="check {check.verdict.name}">
        <h3>
          match check.verdict {
            :good => <Icon name={icons.circle_check}/>
            :bad => <Icon name={icons.triangle_alert}/>
            :idle => <Icon name={icons.circle_dashed}/>
          }
          {check.title}
        </h3>
        for index, finding in check.findings key index {
          <div class="finding"><p>{finding.text}</p></div>
        }
        for index, note in check.notes key index { <p class="note">{note}</p> }
      </section>
    }
  </div>
}
