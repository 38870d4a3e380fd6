// The panel beside the two views, which shows whatever is selected.
import ../state/session
import ./cushion_panel { CushionPanel }
import ./limits_panel { LimitsPanel }
import ./sleeper_panel { SleeperList, SleeperPanel }

pub view SidePanel() {
  <aside class="panel" aria-label="Details" tabindex="-1">
    if session.selected is some(:cushion(letter))
        and session.plan.cushion(letter) is some(cushion) {
      <CushionPanel key={letter} cushion={cushion}/>
      <button on.click={session.select(none)}>"Done"</button>
    } else if session.selected is some(:sleeper(at))
        and session.plan.sleepers.get(at) is some(sleeper) {
      <SleeperPanel key={at} at={at} sleeper={sleeper}/>
      <button on.click={session.select(none)}>"Done"</button>
    } else {
      <h2>"One set, two jobs"</h2>
      <p>
        "Choose a cushion in either view. Drag it about, or pull its edges, and watch the other view change with it."
      </p>
      <SleeperList/>
      <LimitsPanel/>
    }
  </aside>
}
