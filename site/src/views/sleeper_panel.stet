// Who sleeps in the bed, and where.
import icons { Icon }
import ../rules/choices { HeadEnd, Sleeper, shortest_sleeper, tallest_sleeper }
import ../rules/measures { cm, longest }
import ../state/parts
import ../state/session
import ./fields { CmField, NameField, PanelTitle }

pub view SleeperList() {
  <div class="group">
    <h3>"Sleepers"</h3>
    <div class="picks">
      for at, sleeper in session.plan.sleepers key at {
        <button on.click={session.select(:sleeper(at))}>
          "{sleeper.title()}, {cm(sleeper.height)} cm"
        </button>
      }
      <button class="ghost" on.click={parts.add_sleeper()}>
        <Icon name={icons.plus}/>"Add a sleeper"
      </button>
    </div>
    <label>
      "Heads toward"
      <select value={session.plan.head_end} on.change={session.change(it => it.head_end = value)}>
        for end in HeadEnd.all { <option value={end.name}>{end.label}</option> }
      </select>
    </label>
  </div>
}

pub view SleeperPanel(at: Int, sleeper: Sleeper) {
  <PanelTitle target={:sleeper(at)}>"Sleeper"</PanelTitle>
  <NameField
    name={sleeper.name}
    on.change={session.change(it => it.sleepers[at].name = copy value)}
  />
  <div class="fields">
    <CmField
      label="Height"
      mm={sleeper.height}
      least={shortest_sleeper}
      most={tallest_sleeper}
      on.change={session.change(it => it.sleepers[at].height = value)}
    />
    <CmField
      label="Room above the head"
      mm={sleeper.headroom}
      least={0}
      most={longest}
      on.change={session.change(it => it.sleepers[at].headroom = value)}
    />
    <CmField
      label="Spine from the side"
      mm={sleeper.across}
      least={0}
      most={longest}
      on.change={session.change(it => it.sleepers[at].across = value)}
    />
  </div>
  <p>
    "Drag the head to move a sleeper. The ring shows where their hips come, just under halfway down."
  </p>
}
