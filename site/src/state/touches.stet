// Keeps a press that begins on a drawing to that drawing.
import browser

// Whether the latest press was a finger's or a pen's, and began on a drawing.
var began_on_drawing = false
var is_echo = false

pub fn watch(board: HTMLElement) {
  board.on_pointerdown(event => {
    @began_on_drawing = event.pointer_type != "mouse"

    // A press can change the selection, which takes its fields away. Leaving a field saves it.
    board.focus(prevent_scroll: true)
  }, capture: true)
}

// Once a finger is lifted, the browser acts out a mouse's press on whatever is at that place by
// then. The drawing has had the touch already, and may have brought up Delete there.
pub fn drop_echoes() {
  window.on_pointerdown(_ => @began_on_drawing = false, capture: true)
  window.on_mousedown(event => {
    // `detail` counts quick taps in one place, and the rest of a double tap goes with its first.
    @is_echo = @began_on_drawing or (@is_echo and event.detail > 1)
    drop_if_echo(event)
  }, capture: true)

  window.on_click(event => drop_if_echo(event), capture: true)
}

// A click that comes from a key has a `detail` of 0.
fn drop_if_echo(event: MouseEvent) {
  if not @is_echo or event.detail == 0 { return }
  event.prevent_default()
  event.stop_propagation()
}
