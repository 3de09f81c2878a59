// Helpers for the page's tests.
import json
import test_tabs { BrowserTab, css, open_tab }
import ../rules/show { Show }
import ../rules/sphere { Place }

pub fn open_with(design: Show) -> BrowserTab {
  tab = open_tab("/")
  tab.store(:unsent, "show", json.encode(design))
  tab.reload()
  tab
}

pub fn saved_show(tab: BrowserTab) -> Show {
  json.try_decode<Show>(tab.stored(:unsent, "show") else "") else panic("a show has been saved")
}

pub fn is_point_near(tab: BrowserTab, index: Size, place: Place) -> Bool {
  sphere.angle_between(saved_show(tab).flight.places[index].direction(), place.direction()) < 1.0
}

pub fn exported(tab: BrowserTab) -> Text {
  for button in ["Export", "Download CSV", "Close"] { tab.click(button) }
  (tab.downloads().last() else panic("a file was downloaded")).text()
}

// Presses at one spot of a picture and moves to another, without letting go.
pub fn hold(tab: BrowserTab, picture: Str, from: (F64, F64), to: (F64, F64)) {
  tab.point_at(css(picture), from.0, from.1)
  tab.pointer_down()
  tab.point_at(css(picture), to.0, to.1)
}

// The numbers in an attribute such as a path or a transform.
pub fn numbers_in(tab: BrowserTab, selector: Str, attribute: Str) -> List<F64> {
  var text = tab.attribute(css(selector), attribute) else panic("it has that attribute")
  for mark in ["M", "L", "Z", "h0", "(", ")"] { text = text.replace(mark, " ") }
  text.split(' ').list().filter_map(word => word.to_float())
}
