// Keeps a press that begins on a drawing to that drawing.
import browser

// Whether the latest press was a finger's or a pen's, and began on a drawing.
var began_on_drawing = false
var is_echo = false

pub fn watch(board: HTMLElement) {
  board.on_pointerdown(event => {
    @began_on_drawing = event.pointer_type != "mouse"

    // A press can change the selection, which takes its fields away. Leaving a field saves it.
    board.focus(prevent_scroll: true)
  }, capture: true)
}

// Once a finger is lifted, the browser acts out a mouse's press on whatever is at that place by
// then. The drawing has had the touch already, and may have brought up Delete there.
pub fn drop_echoes() {
  window.on_pointerdown(_ => @began_on_drawing = false, capture: true)
  window.on_mousedown(event => drop_if_echo(event), capture: true)
  window.on_click(event => drop_if_echo(event), capture: true)
}

// `detail` counts quick taps in one place, and is 0 for a click that comes from a key. The rest of
// a double tap goes the way of its first.
fn drop_if_echo(event: MouseEvent) {
  @is_echo = event.detail > 0 and (@began_on_drawing or (@is_echo and event.detail > 1))
  if not @is_echo { return }
  event.prevent_default()
  event.stop_propagation()
}
