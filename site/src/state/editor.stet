// The show that's being edited, its history, and the drag that's under way.
//
// A drag is only laid over the saved show until it's released. So abandoning one takes no undoing,
// and any other change abandons it first.
import storage
import extra/undo
import ../drawing/gesture { Gesture, Tool }
import ../drawing/lens { Lens, Spot }
import ../rules/examples { Example }
import ../rules/flight { Places, Seconds }
import ../rules/reshaping
import ../rules/shelf
import ../rules/show { Show }
import ../rules/sphere { Azimuth, Elevation, Place }
import ../rules/timetable { Stop, Tenths, Time }
import ./refusals

pub data Drag { pointer: Int, gesture: Gesture }

// Only the area `:unsent` outlasts a crash. Earlier versions of the page saved in the plain one.
live saved_plainly = storage.slot("show", Example.sweep.show())

live saved =
  storage.slot("show", @saved_plainly.value, area: :unsent, on.outside_change: forget_history())

live shelved = storage.slot<List<Show>>("shelf", [], area: :unsent)
pub live earlier_shows = @shelved.value

var history = undo.History<Show>.new(max_steps: 200)

// The control that made the latest step, while it's still being slid or typed in.
var busy_control: Text? = none
var chosen_point: Size = 0

pub var drag: Drag? = none
pub var tool = Tool.reshape

pub live show = if @drag is some(drag) {
  @saved.value.with_places(drag.gesture.places)
} else {
  @saved.value
}

pub live places = @show.flight.places
pub live selected_point: Size = min(@chosen_point, @places.size - 1)
pub live can_undo = @history.can_undo()
pub live can_redo = @history.can_redo()

// Undo lasts only until a reload, and only in this tab, so the show that's replaced is shelved too.
pub fn switch_to(next: Show) {
  replaced = @saved.value
  if next != replaced { @shelved.change(it => it = shelf.with_show(it, replaced)) }
  replace_show(next)
}

// Changes that come one after another from the same `control` are undone together.
fn replace_show(next: Show, control: Text? = none) {
  @drag = none
  if next == @saved.value { return }
  if control is none or control != @busy_control { @history.record(@saved.value) }
  @busy_control = control
  @saved.set(next)
}

pub fn adjust(control: Str, change: fn(edit Show)) {
  var next = copy @saved.value
  change(edit next)
  replace_show(next, control: control)
}

pub fn finish_adjusting() { @busy_control = none }

pub fn set_duration(seconds: Seconds) {
  if fits(@saved.value.flight.places, seconds) {
    adjust("duration", it => it.flight.seconds = seconds)
  }
}

// If they don't fit, this says why.
fn fits(path: Places, seconds: Seconds) -> Bool {
  misfit = timetable.misfit(path, seconds) else return true
  refusals.explain_misfit(misfit, path)
  false
}

pub fn step_back() { revisit(shown => @history.undo(edit shown)) }

pub fn step_forward() { revisit(shown => @history.redo(edit shown)) }

// During a drag, this takes back only the drag.
fn revisit(step: fn(edit Show) -> Bool) {
  if @drag is not none { return cancel_drag() }
  @busy_control = none
  var shown = copy @saved.value
  if step(edit shown) { @saved.set(shown) }
}

// Undo would otherwise erase what another tab has saved.
fn forget_history() {
  @history.clear()
  @busy_control = none
  @drag = none
}

pub fn choose_tool(chosen: Tool) { @tool = chosen }

pub fn select_point(index: Size) { @chosen_point = index }

// The point keeps its hold and its cue.
pub fn move_point(index: Size, place: Place) {
  adjust("point {index}", it => {
    it.flight.places[index] = Place { ..place, stop: it.flight.places[index].stop }
  })
}

// Abandons any drag, so that `places` are the saved ones, and returns which of them is selected.
// That's none if the selected point was being pulled out of the line, and so has gone with the
// drag.
fn point_to_change() -> Size? {
  is_held = @drag?.gesture.held_index() is not none
  is_pulled_out = is_held and @places.size > @saved.value.flight.places.size
  cancel_drag()
  if is_pulled_out { none } else { @selected_point }
}

pub fn set_azimuth(azimuth: Azimuth) {
  index = point_to_change() else return
  move_point(index, Place { ..@places[index], azimuth })
}

pub fn set_elevation(elevation: Elevation) {
  index = point_to_change() else return
  move_point(index, Place { ..@places[index], elevation })
}

// A hold of 0 is no stop, and so takes the cue with it.
pub fn set_hold(typed: Tenths) {
  index = point_to_change() else return
  hold = Time.of(typed) else return refusals.explain_time()
  set_stop(index, if hold == 0.0 { none } else { Stop { hold, cue: @places[index].cue() } })
}

pub fn set_cue(typed: Tenths?) {
  index = point_to_change() else return
  stop = @places[index].stop else return
  cue = if typed is some(time) {
    some(Time.of(time) else return refusals.explain_time())
  } else {
    none
  }

  set_stop(index, Stop { ..stop, cue })
}

fn set_stop(index: Size, stop: Stop?) {
  var next = copy @places
  next[index].stop = stop
  if fits(next, @show.flight.seconds) { set_places(next) }
}

// The new point goes after the selected one, or before it if that's the last.
pub fn add_point() {
  index = point_to_change() else return
  leg = min(index, @places.size - 2)
  longer = reshaping.split_leg(@places, leg) else return
  set_places(longer)
  @chosen_point = leg + 1
}

pub fn remove_point() {
  index = point_to_change() else return
  set_places(reshaping.without_place(@places, index) else return)
}

fn set_places(next: Places) { replace_show(@saved.value.with_places(next)) }

pub fn begin_drag(pointer: Int, through: Lens, spot: Spot, reach: F64) {
  if @drag is some(drag) and drag.pointer != pointer { return }
  begun = Gesture.begin(@tool, through, @saved.value.flight.places, spot, reach) else return
  if begun.held_index() is some(index) { @chosen_point = index }
  @drag = Drag { pointer, gesture: begun }
}

pub fn continue_drag(pointer: Int, spot: Spot) {
  if @drag?.pointer != pointer { return }
  if edit @drag is some(drag) { drag.gesture.move_to(spot) }
}

pub fn end_drag(pointer: Int) {
  if @drag?.pointer != pointer { return }

  // What's been drawn will want adjusting, and another stroke would replace it.
  if @tool == :draw and @show != @saved.value { @tool = :reshape }
  set_places(@places)
}

pub fn cancel_drag() { @drag = none }
