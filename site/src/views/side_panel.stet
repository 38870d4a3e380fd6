// The panel beside the two views, which shows whatever is selected.
import ../rules/homes
import ../rules/target { Target }
import ../state/dragging
import ../state/session
import ../state/stages
import ./cushion_drawing { LetterTile }
import ./cushion_panel { CushionPanel }
import ./fitting_panels { FixturePanel, LockerPanel, PlatformPanel }
import ./limits_panel { LimitsPanel }
import ./sleeper_panel { SleeperList, SleeperPanel }
import ./van_panel { VanPanel }

pub view SidePanel() {
  <aside
    id="details"
    class="panel"
    class.has-selection={session.selected is not none}
    class.is-dragging={dragging.is_holding}
    aria-label="Details"
    tabindex="-1"
  >
    if session.selected is some(target) {
      <Details key={target} target={target}/>
      <button on.click={session.select(none)}>"Done"</button>
    } else if stages.stage is :van {
      <VanPanel/>
    } else {
      <CushionList/>
      <SleeperList/>
      <LimitsPanel/>
    }
  </aside>
}

view Details(target: Target) {
  plan = session.plan

  match target {
    :cushion(letter) => if plan.cushion(letter) is some(it) { <CushionPanel cushion={it}/> }
    :fixture(at) => if plan.van.fixtures.get(at) is some(it) {
      <FixturePanel at={at} fixture={it}/>
    }
    :locker(at) => if plan.lockers.get(at) is some(it) { <LockerPanel at={at} locker={it}/> }
    :sleeper(at) => if plan.sleepers.get(at) is some(it) { <SleeperPanel at={at} sleeper={it}/> }
    :platform => <PlatformPanel/>
  }
}

view CushionList() {
  <h2>"Your cushions"</h2>
  if session.plan.cushions.is_empty() { <p>"There are none yet."</p> }
  <div class="cushion-list">
    for cushion in session.plan.cushions {
      <button
        class="plain"
        aria-label="Edit {cushion.title()}"
        on.click={session.select(:cushion(cushion.letter))}
      >
        <LetterTile letter={cushion.letter}/>
        <span>{cushion.name}</span>
        <small>{cushion.size.text()}</small>
      </button>
    }
  </div>
  if not homes.bare_fixtures(session.saved).is_empty() and session.saved.free_letter() is not none {
    <button class="primary" on.click={session.change(plan => homes.upholster(edit plan))}>
      "Cover the bare seats and backs"
    </button>
  }
}
