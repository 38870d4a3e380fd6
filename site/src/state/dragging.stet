// Follows one pointer from a press to its release.
import page
import ../rules/cushion { Time }
import ../rules/frame { Frame }
import ../rules/geometry { Point }
import ../rules/gesture { Aim, Drag, Grip }
import ./session

// A press that wanders less than this many pixels is only a click.
const click_slack = 4.0
const snap_pixels = 5.0

data Held { drag: Drag, pointer: Int, x: F64, y: F64, has_moved: Bool = false }

var held: Held? = none

pub live is_holding = @held is not none

// How tall each view was when the drag began, in the order of `Time.all`.
var heights: List<F64> = []

// A view keeps its height during a drag. Otherwise the page could scroll as findings come and go,
// and move the drawing under the pointer.
pub fn held_height(time: Time) -> F64? {
  if @is_holding { @heights.get(Int(time)) } else { none }
}

// Where on the van's floor a pointer is.
fn point_of(time: Time, event: PointerEvent) -> Point? {
  box = try page.rect("#plan-{time.name}")
  Frame(session.saved.van)
    .point_at((event.client_x - box.x) / box.width, (event.client_y - box.y) / box.height)
}

// It does nothing while something else is held, so a second finger can't take over.
pub fn start(time: Time, grip: Grip, event: PointerEvent) {
  if @is_holding or event.button != 0 { return }
  from = point_of(time, event) else return
  @held = Held {
    drag: Drag { time, grip, from },
    pointer: event.id,
    x: event.client_x,
    y: event.client_y,
  }

  @heights = Time.all.filter_map(it => page.rect(".view.{it.name}")?.height)
  if grip is :move(target) { session.select(target) }
}

pub fn follow(event: PointerEvent) {
  now = copy (@held else return)
  distance = (event.client_x - now.x).abs() + (event.client_y - now.y).abs()
  if event.id != now.pointer or (distance < click_slack and not now.has_moved) { return }
  @held = Held { ..now, has_moved: true }

  aim = aim_of(now.drag.time, event) else return
  session.show_draft(plan => now.drag.apply(edit plan, aim))
}

pub fn finish(event: PointerEvent) {
  now = copy (@held else return)
  if event.id != now.pointer { return }
  cancel()
  aim = aim_of(now.drag.time, event) else return
  if now.has_moved { session.change(plan => now.drag.apply(edit plan, aim)) }
}

pub fn cancel() {
  @held = none
  session.drop_draft()
}

// Holding Alt turns snapping off.
pub fn aim_of(time: Time, event: PointerEvent) -> Aim? {
  reach = if event.alt { 0 } else { Frame(session.saved.van).pixels(snap_pixels) }
  Aim { point: try point_of(time, event), reach, locker: locker_under(time, event) }
}

fn locker_under(time: Time, event: PointerEvent) -> Int? {
  for at in 0..session.saved.lockers.size {
    box = page.rect("#locker-{time.name}-{at}") else continue
    (x, y) = (event.client_x - box.x, event.client_y - box.y)
    if 0.0 <= x < box.width and 0.0 <= y < box.height { return at }
  }

  none
}

// A button that's let go in another window may never be reported.
task let_go_on_leaving {
  loop {
    await Window.wait_for(["blur"])
    cancel()
  }
}
