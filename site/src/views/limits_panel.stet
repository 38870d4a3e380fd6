// The limits that the bed and the seats are held to.
import ../rules/choices { widest_tolerance }
import ../rules/measures { longest, shortest }
import ../state/session
import ./fields { CmField, LengthField }

pub view LimitsPanel() {
  limits = session.plan.limits

  <div class="group">
    <h3>"Your limits for the bed"</h3>
    <div class="fields">
      <CmField
        label="Widest gap"
        mm={limits.gap}
        least={0}
        most={widest_tolerance}
        on.change={session.change(it => it.limits.gap = value)}
      />
      <CmField
        label="Height difference"
        mm={limits.step}
        least={0}
        most={widest_tolerance}
        on.change={session.change(it => it.limits.step = value)}
      />
    </div>
  </div>
  <div class="group">
    <h3>"For both the seats and the bed"</h3>
    <div class="fields">
      <LengthField
        label="Least foam"
        mm={limits.least_foam}
        on.change={session.change(it => it.limits.least_foam = value)}
      />
    </div>
  </div>
  <details class="group">
    <summary>"Your limits for the seats"</summary>
    <div class="fields">
      <CmField
        label="Least depth"
        mm={limits.least_depth}
        least={shortest}
        most={limits.most_depth}
        on.change={session.change(it => it.limits.least_depth = value)}
      />
      <CmField
        label="Most depth"
        mm={limits.most_depth}
        least={limits.least_depth}
        most={longest}
        on.change={session.change(it => it.limits.most_depth = value)}
      />
      <CmField
        label="Least height"
        mm={limits.least_height}
        least={shortest}
        most={limits.most_height}
        on.change={session.change(it => it.limits.least_height = value)}
      />
      <CmField
        label="Most height"
        mm={limits.most_height}
        least={limits.least_height}
        most={longest}
        on.change={session.change(it => it.limits.most_height = value)}
      />
    </div>
  </details>
}
