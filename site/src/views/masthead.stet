// The bar along the top of the page.
import icons { Icon }
import widgets/menus
import widgets/tabs
import ../rules/examples { Example }
import ../state/files
import ../state/session
import ../state/stages { Stage }

pub view Masthead() {
  <header class="masthead">
    <h1><img src="/icon.svg" alt=""/>"Cushions Into a Bed"</h1>
    <tabs.Tabs
      id="stages"
      aria-label="Stages"
      items={Stage.all}
      selected={stages.stage}
      on.select={stages.go_to(value)}
    >
      view label(stage) { {stage.label} }
    </tabs.Tabs>
    <div class="actions">
      <button class="ghost" disabled={not session.can_undo} on.click={session.undo()}>
        <Icon name={icons.undo_2}/>"Undo"
      </button>
      <button class="ghost" disabled={not session.can_redo} on.click={session.redo()}>
        <Icon name={icons.redo_2}/>"Redo"
      </button>
      <PlanMenu/>
    </div>
  </header>
}

view PlanMenu() {
  // A new key replaces the field, so that the same file can be chosen again.
  var files_chosen = 0

  <menus.Menu class="ghost" popup_label="Plan">
    view label() { <Icon name={icons.folder_open}/>"Plan" }
    for example in Example.all {
      <menus.MenuItem on.click={files.start_from(example)}>
        "Start from {example.label}"
      </menus.MenuItem>
    }
    <hr/>
    <menus.MenuItem on.click={files.save()}>"Save to a file"</menus.MenuItem>
    <menus.MenuItem on.click={Window.click_match("#plan-file", 0)}>"Open a file…"</menus.MenuItem>
  </menus.Menu>
  <input
    id="plan-file"
    class="sr-only"
    type="file"
    accept=".json"
    tabindex="-1"
    aria-label="Plan file"
    key={@files_chosen}
    on.change={
      for file in event.files { files.open(file) }
      @files_chosen += 1
    }
  />
}
