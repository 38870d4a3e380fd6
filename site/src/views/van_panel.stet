// The van's own measures, and a way to reach each thing in it.
import icons { Icon }
import ../rules/edits
import ../rules/measures { longest }
import ../state/parts
import ../state/session
import ./fields { CmField }

// On a smaller floor there'd be no room to draw anything.
const least_floor = 1000

pub view VanPanel() {
  van = session.plan.van

  <h2>"Your van"</h2>
  <p>"Measure the floor behind the cab, from wall to wall."</p>
  <div class="fields">
    <CmField
      label="Floor length"
      mm={van.length}
      least={least_floor}
      most={longest}
      on.change={session.change(it => edits.resize_floor(edit it, value, van.width))}
    />
    <CmField
      label="Floor width"
      mm={van.width}
      least={least_floor}
      most={longest}
      on.change={session.change(it => edits.resize_floor(edit it, van.length, value))}
    />
  </div>
  <div class="group">
    <h3>"Fittings"</h3>
    <div class="picks">
      <button on.click={session.select(:platform)}>"Sleeping platform"</button>
      for at, fixture in van.fixtures key at {
        <button on.click={session.select(:fixture(at))}>{fixture.title()}</button>
      }
    </div>
  </div>
  <div class="group">
    <h3>"Storage for cushions"</h3>
    <div class="picks">
      for at, locker in session.plan.lockers key at {
        <button on.click={session.select(:locker(at))}>
          {locker.title()}
          if locker.free is not :day_and_night { " ({locker.free.label.lower_ascii()})" }
        </button>
      }
      <button class="ghost" on.click={parts.add_locker()}>
        <Icon name={icons.plus}/>"Add storage"
      </button>
    </div>
  </div>
}
