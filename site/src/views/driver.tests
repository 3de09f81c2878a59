// Helpers for the page's tests.
import json
import test_tabs { BrowserTab, css, open_tab }
import ../rules/examples { Example }
import ../rules/show { Show }
import ../rules/sphere { Place }

pub fn open_with(design: Show) -> BrowserTab {
  tab = open_tab("/")
  tab.store(:unsent, "show", json.encode(design))
  tab.reload()
  tab
}

pub fn saved_show(tab: BrowserTab) -> Show {
  json.try_decode<Show>(tab.stored(:unsent, "show") else "") else panic("a show has been saved")
}

pub fn is_point_near(tab: BrowserTab, index: Size, place: Place) -> Bool {
  sphere.angle_between(saved_show(tab).flight.places[index].direction(), place.direction()) < 1.0
}

// The selector for a point's handle. Points count from 1 here, as they do on the page.
pub fn handle(point: Int, picture: Str = "#fisheye") -> Text {
  "{picture} [aria-label=\"Point {point}\"]"
}

pub fn select(tab: BrowserTab, point: Int) { tab.focus(css(handle(point))) }

pub fn enter(tab: BrowserTab, field: Str, text: Str) {
  tab.type(field, text)
  tab.press("enter")
}

// Presses at one spot of a picture and moves to another, without letting go.
pub fn start_drag(tab: BrowserTab, picture: Str, from: (F64, F64), to: (F64, F64)) {
  tab.point_at(css(picture), from.0, from.1)
  tab.pointer_down()
  tab.point_at(css(picture), to.0, to.1)
}

pub fn choose_example(tab: BrowserTab, example: Example) {
  tab.click("Examples")
  tab.click(example.label)
}

pub fn open_file(tab: BrowserTab, name: Str, text: Str) {
  tab.add_file(name, "application/json", text.bytes)
  tab.type(css("input[type=file]"), name)
}

pub data Exported { csv: Text, json: Text }

// Downloads both files from the export dialog, and closes it.
pub fn exported(tab: BrowserTab) -> Exported {
  earlier = tab.downloads().size
  for button in ["Export", "Download CSV", "Download JSON", "Close"] { tab.click(button) }
  files = tab.downloads()[earlier..]
  expect files.map(it => it.name) == ["title-frames.csv", "title-frames.json"]
  Exported { csv: files[0].text(), json: files[1].text() }
}

// The numbers in an attribute such as a path or a transform.
pub fn numbers_in(tab: BrowserTab, selector: Str, attribute: Str) -> List<F64> {
  var text = tab.attribute(css(selector), attribute) else panic("it has that attribute")
  for mark in ["M", "L", "Z", "h0", "(", ")"] { text = text.replace(mark, " ") }
  text.split(' ').list().filter_map(word => word.to_float())
}
