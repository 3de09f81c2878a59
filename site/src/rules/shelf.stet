// The shows that have been replaced by an example or a file, kept so that they can be had back.
import ./examples { Example }
import ./show { Show }

pub const max_shelved = 10

// The newest comes first. An example is always to be had, so it never pushes a show off the end.
pub fn with_show(shelf: [Show], replaced: Show) -> List<Show> {
  if Example.all.any(it => it.show() == replaced) { return shelf }
  others = shelf.filter(it => it != replaced)
  [replaced] + others[..min(others.size, max_shelved - 1)]
}
