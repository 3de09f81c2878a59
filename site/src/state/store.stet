// Keeps the show, and the shows that it has replaced, in the browser.
import storage
import ../rules/examples { Example }
import ../rules/shelf
import ../rules/show { Show }

// The editor has the only one of these, so no edit can get round it. `on.outside_change` hears
// another tab change the show.
pub helper kept_shows(on.outside_change) {
  // Only the area `:unsent` outlasts a crash. Earlier versions of the page saved in the plain one.
  live saved_plainly = storage.slot("show", Example.sweep.show())

  live saved = storage.slot(
    "show",
    @saved_plainly.value,
    area: :unsent,
    on.outside_change: on.outside_change(),
  )

  live shelved = storage.slot<List<Show>>("shelf", [], area: :unsent)

  pub live current = @saved.value
  pub live earlier = @shelved.value

  pub fn save(next: Show) { @saved.set(next) }

  pub fn shelve(replaced: Show) { @shelved.change(it => it = shelf.with_show(it, replaced)) }
}
