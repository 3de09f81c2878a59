// Saves the whole show to a file, and opens such a file again.
import browser
import json
import widgets/toasts
import ../rules/show { Show }
import ./editor

// A show takes a few kilobytes, so a file this large is something else, such as a video.
const max_bytes = 1_000_000

pub fn save_show() {
  Files.download(File([json.encode(editor.show)], "dome-show.json"))
}

pub action open_show(file: File) {
  queue if running

  text = if Files.size(file) <= max_bytes { await Files.read_text(file) } else { none }
  opened = json.decode<Show>(text else "") catch error {
    // Of the rules about a whole flight, only the one that it fits has a message.
    problem = if error.path == "flight" and error.has_own_message() {
      "wasn't opened, since its holds and cues leave a move less than a second"
    } else {
      "isn't a show from this page's Save button"
    }

    return toasts.show("{Files.name(file)} {problem}.", kind: :error)
  }

  editor.switch_to(opened)
  toasts.show("Opened {Files.name(file)}.", kind: :success)
}
