// Keeps the pictures still under the pointer, whatever else on the page changes.
import browser
import page { Rect }

// Where the pictures are fixed in the window, from the first press on them to the last release.
pub var pin: Rect? = none
var pressing = Set<Int>()

// The page is at least this tall, since it would scroll back if it shrank while its end was
// showing.
pub var least_height = 0.0

// A window's height is only given in whole pixels.
const rounding = 1.0

pub fn press(pointer: Int) {
  if @pin is none { @pin = page.rect(".stage") }
  @pressing.add(pointer)
}

fn release(pointer: Int) {
  @pressing.swap_remove(pointer)
  if @pressing.is_empty() { @pin = none }
}

// A picture doesn't hear the release if a dialog has opened over it.
task hear_releases {
  window.on_pointerup(event => release(event.pointer_id))
  window.on_pointercancel(event => release(event.pointer_id))
}

// This starts before a press, since the entry that a press ends can shrink the page too.
pub action keep_what_is_scrolled_to() {
  skip if running

  loop {
    (size, whole) = (Window.size(), page.rect(".app") else panic("the page is drawn"))
    @least_height = min(whole.height, F64(size.1) + rounding - whole.y)
    await Window.wait_for(["scroll", "resize"])

    // In another window, the page may rightly be much shorter.
    if Window.size() != size {
      @least_height = 0.0
      await next_draw()
    }
  }
}
