// The bar along the top of the page.
import icons { Icon }
import widgets/tabs
import ../state/session
import ../state/stages { Stage }

pub view Masthead() {
  <header class="masthead">
    <h1><img src="/icon.svg" alt=""/>"Cushions Into a Bed"</h1>
    <tabs.Tabs
      id="stages"
      aria-label="Stages"
      items={Stage.all}
      selected={stages.stage}
      on.select={stages.go_to(value)}
    >
      view label(stage) { {stage.label} }
    </tabs.Tabs>
    <div class="actions">
      <button class="ghost" disabled={not session.can_undo} on.click={session.undo()}>
        <Icon name={icons.undo_2}/>"Undo"
      </button>
      <button class="ghost" disabled={not session.can_redo} on.click={session.redo()}>
        <Icon name={icons.redo_2}/>"Redo"
      </button>
    </div>
  </header>
}
