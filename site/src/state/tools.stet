// What a press on the floor does: select, draw or cut.
import ../rules/cushion { Time }
import ../rules/cutting { Cut }
import ../rules/gesture { Sketch }
import ../rules/plan { Plan }
import ../rules/target { Target }
import ./cushions
import ./dragging
import ./session

pub type Tool = select | draw(Sketch) | scissors

pub var tool = Tool.select

// Where the scissors would cut if they were let go now.
pub var cut: Cut? = none

pub fn choose(next: Tool) {
  if next == :draw(:cushion) and session.saved.free_letter() is none {
    return cushions.say_letters_are_taken()
  }

  dragging.cancel()
  session.select(none)
  (@tool, @cut) = (next, none)
}

pub fn press(time: Time, event: PointerEvent) {
  match @tool {
    :select => if not dragging.is_holding { session.select(none) }
    :draw(sketch) => dragging.start(time, :draw(sketch), event)
    :scissors => move(time, event)
  }
}

pub fn move(time: Time, event: PointerEvent) {
  dragging.follow(event)
  if @tool is :scissors and dragging.aim_of(time, event) is some(aim) {
    @cut = cutting.cut_at(session.saved, time, aim.point, aim.reach)
  }
}

pub fn release(event: PointerEvent) {
  before = copy session.saved
  dragging.finish(event)
  if @cut is some(cut) and event.button == 0 { cushions.divide(cut.letter, cut.side, cut.at) }
  if session.saved != before { put_down(before) }
}

pub fn lift_scissors() { @cut = none }

// For someone who would sooner type a size than draw it.
pub fn add_without_drawing(sketch: Sketch) {
  before = copy session.saved
  session.change(plan => sketch.add_anywhere(edit plan))
  put_down(before)
}

// A tool is used once, and then what it made is selected.
fn put_down(before: Plan) {
  made: Target? = match @tool {
    :select => return
    :draw(:platform) => :platform
    :draw(:fixture(_)) => :fixture(before.van.fixtures.size)
    :draw(:cushion) | :scissors => before.free_letter().map(letter => Target.cushion(letter))
  }

  choose(:select)
  session.select(made)
}
