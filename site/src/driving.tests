// Steps and questions that the page tests share.
import test_tabs { BrowserTab, css }

// Some of the sample's balloons, by their labels.
pub const question = "WREN: When did a ship last come by?"
pub const answer = "ODO: Nineteen eighty-six. It was lost."

pub fn number_of(tab: BrowserTab, target: Str, attribute: Str) -> Int {
  tab.attribute(target, attribute)?.to_int() else panic("that attribute isn't a number")
}

// Where a balloon, a tail's tip or a face is on the page.
pub fn center_of(tab: BrowserTab, target: Str) -> (Int, Int) {
  (number_of(tab, target, "cx"), number_of(tab, target, "cy"))
}

pub fn point_to(tab: BrowserTab, x: Int, y: Int) { tab.point_at(css("#sheet"), F64(x), F64(y)) }

// Drags a thing by a point that's off its middle, and doesn't let go.
pub fn carry(tab: BrowserTab, target: Str, x: Int, y: Int) {
  (from_x, from_y) = center_of(tab, target)
  point_to(tab, from_x + 8, from_y + 8)
  tab.pointer_down()
  point_to(tab, x + 8, y + 8)
}

pub fn drag(tab: BrowserTab, target: Str, x: Int, y: Int) {
  carry(tab, target, x, y)
  tab.pointer_up()
}

// A pixel of the screen is up to three of the page's units.
pub fn is_at(tab: BrowserTab, target: Str, x: Int, y: Int) -> Bool {
  (found_x, found_y) = center_of(tab, target)
  (found_x - x).abs() <= 3 and (found_y - y).abs() <= 3
}

pub fn snags(tab: BrowserTab) -> List<Text> { tab.texts(css(".callout .title")) }

// The words that the proof shows for a speech.
pub fn lettered(tab: BrowserTab, speech: Int) -> Text {
  tab.texts(css("#sheet [data-speech='{speech}'] .word")).join(" ")
}
