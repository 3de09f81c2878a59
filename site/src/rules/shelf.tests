import ./samples { climb }
import ./title { Title }

fn numbered(number: Int) -> Show { Show { ..climb, title: Title { words: "{number}" } } }

test "a full shelf loses its oldest show, but only to one that's new to it" {
  full = List.filled_by(10, i => numbered(i))
  expect with_show(full, climb) == [climb] + full[..9]
  expect with_show(full, full[4]) == [full[4]] + full[..4] + full[5..]
  expect with_show(full, each(Example.all).show()) == full
}
