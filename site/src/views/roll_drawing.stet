// The fabric unrolled, with each panel where it's to be cut.
import ../rules/cushion { letter_text }
import ../rules/geometry { Rect }
import ../rules/measures { cm }
import ../rules/roll { Layout }
import ./cushion_drawing { cloth }
import ./shapes { Caption, Rectangle }

// A short length is drawn at the scale of this one, so that it doesn't fill the screen.
const least_shown = 5000

pub view RollDrawing(layout: Layout, width: Int) {
  shown = max(layout.length, least_shown)
  size = min(F64(shown) / 100.0, 100.0)

  <div class="roll" tabindex="0" role="group" aria-label="Cutting layout">
    <svg
      viewBox="0 {-2.0 * size} {shown} {F64(width) + 2.0 * size}"
      style.min-width="{shown / 10}px"
    >
      <Rectangle area={Rect.at(0, 0, layout.length, width)} class="bolt"/>
      for metre in 1..=(layout.length - 200) / 1000 {
        <text class="caption metre" x={metre * 1000} y={-1.2 * size} font-size={size}>
          "{metre} m"
        </text>
        <line x1={metre * 1000} x2={metre * 1000} y1={-0.5 * size} y2="0"/>
      }
      for at, panel in layout.panels key at {
        (rect, letter) = (layout.rects[at], letter_text(panel.letter))
        <Rectangle area={rect} class="swatch cloth-{cloth(panel.letter)}"/>
        <Caption
          area={rect}
          choices={["{letter} · {cm(panel.length)} × {cm(panel.width)}", letter]}
          size={size}
        />
      }
    </svg>
  </div>
}
