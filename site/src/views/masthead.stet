// The bar along the top of the page.
import icons { Icon }
import ../state/session

pub view Masthead() {
  <header class="masthead">
    <h1><img src="/icon.svg" alt=""/>"Cushions Into a Bed"</h1>
    <div class="actions">
      <button class="ghost" disabled={not session.can_undo} on.click={session.undo()}>
        <Icon name={icons.undo_2}/>"Undo"
      </button>
      <button class="ghost" disabled={not session.can_redo} on.click={session.redo()}>
        <Icon name={icons.redo_2}/>"Redo"
      </button>
    </div>
  </header>
}
