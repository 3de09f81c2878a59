// The show that's being edited, and its history.
//
// To add an edit, call `change`, which abandons any drag before the edit sees the show. The only
// other things that alter the show are Undo, Redo and another tab, which are all below.
import extra/undo
import ../rules/show { Show }
import ./drag
import ./store { kept_shows }

live kept = kept_shows(on.outside_change: start_afresh())
pub live saved = @kept.current
pub live earlier_shows = @kept.earlier

// What the page shows, which is the saved show with any drag laid over it.
pub live show = if drag.current is some(it) {
  @saved.with_places(it.gesture.places)
} else {
  @saved
}

pub live places = @show.flight.places

var history = undo.History<Show>.new(max_steps: 200)
pub live can_undo = @history.can_undo()
pub live can_redo = @history.can_redo()

// The control that made the latest step, while it's still being slid or typed in.
var busy_control: Text? = none

// `make` is given the saved show. If it leaves that as it is, there's nothing to undo. Changes that
// come one after another from the same `control` are undone together, until `finish_step`.
pub fn change(make: fn(edit Show), control: Text? = none) {
  drag.abandon()
  var next = copy @saved
  make(edit next)
  if next == @saved { return }
  if control is none or control != @busy_control { @history.record(@saved) }
  @busy_control = control
  @kept.save(next)
}

pub fn finish_step() { @busy_control = none }

// Undo lasts only until a reload, and only in this tab, so the show that's replaced is shelved too.
pub fn switch_to(next: Show) {
  change(it => {
    if it != next { @kept.shelve(it) }
    it = copy next
  })
}

pub fn step_back() { revisit(shown => @history.undo(edit shown)) }

pub fn step_forward() { revisit(shown => @history.redo(edit shown)) }

// During a drag, this takes back only the drag.
fn revisit(step: fn(edit Show) -> Bool) {
  if drag.current is not none { return drag.abandon() }
  finish_step()
  var shown = copy @saved
  if step(edit shown) { @kept.save(shown) }
}

// Undo would otherwise erase what another tab has saved.
fn start_afresh() {
  drag.abandon()
  finish_step()
  @history.clear()
}
