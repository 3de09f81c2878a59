// The chosen tool, and the drag that's under way.
//
// A drag is only laid over the saved show until it's released, so abandoning one takes no undoing.
import ../drawing/gesture { Gesture, Tool }
import ../drawing/lens { Lens, Spot }
import ./editor
import ./points

pub data Drag { pointer: Int, gesture: Gesture }

pub var current: Drag? = none
pub var tool = Tool.reshape

// Such a point isn't in the saved show yet.
pub live is_pulling_out_point = @current?.gesture.held_index() is not none
  and editor.places.size > editor.saved.flight.places.size

pub fn choose_tool(chosen: Tool) { @tool = chosen }

pub fn begin(pointer: Int, through: Lens, spot: Spot, reach: F64) {
  if @current is some(drag) and drag.pointer != pointer { return }
  begun = Gesture.begin(@tool, through, editor.saved.flight.places, spot, reach) else return
  if begun.held_index() is some(index) { points.select(index) }
  @current = Drag { pointer, gesture: begun }
}

pub fn move_to(pointer: Int, spot: Spot) {
  if @current?.pointer != pointer { return }
  if edit @current is some(drag) { drag.gesture.move_to(spot) }
}

pub fn release(pointer: Int) {
  if @current?.pointer != pointer { return }
  dragged = copy editor.show

  // What's been drawn will want adjusting, and another stroke would replace it.
  if @tool == :draw and dragged != editor.saved { @tool = :reshape }
  editor.change(it => it = copy dragged)
}

pub fn abandon() { @current = none }
