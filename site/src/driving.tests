// Steps and questions that the page tests share.
import json
import test_tabs { BrowserTab, css, open_blank_tab }
import unicode
import ./rules/comics { Comic }
import ./rules/sample

// Some of the sample's balloons, by their labels.
pub const question = "WREN: When did a ship last come by?"
pub const answer = "ODO: Nineteen eighty-six. It was lost."

// The fields of the dialogs that File opens.
pub const script_field = "Script to letter"
pub const file_field = "Open a text file or a downloaded copy"
pub const revision_field = "Revised script"

pub fn tab_with(comic: Comic) -> BrowserTab {
  tab = open_blank_tab()
  tab.store(:local, "comic", json.encode(comic))
  tab.visit("/")
  tab
}

// A change that isn't heard is one that the browser hasn't yet told this tab about.
pub fn save_in_another_tab(tab: BrowserTab, comic: Comic, is_heard: Bool) {
  tab.store(:local, "comic", json.encode(comic), is_heard: is_heard)
}

// Chooses a command from the File menu.
pub fn choose(tab: BrowserTab, command: Str) {
  tab.click("File")
  tab.click(command)
}

pub fn open_import(tab: BrowserTab) { choose(tab, "Paste a script or open a file…") }

pub fn paste_script(tab: BrowserTab, script: Str) {
  open_import(tab)
  tab.paste(script_field, script)
}

pub fn letter(tab: BrowserTab, script: Str) {
  paste_script(tab, script)
  tab.click("Letter it")
}

pub fn open_copy(tab: BrowserTab, contents: [u8]) {
  tab.add_file("copy.json", "application/json", contents)
  open_import(tab)
  tab.type(file_field, "copy.json")
}

pub fn open_revision(tab: BrowserTab) { choose(tab, "Take in a revised script…") }

// This stops at the preview.
pub fn offer_revision(tab: BrowserTab, script: Str) {
  open_revision(tab)
  tab.paste(revision_field, script)
}

// Opens the note, fixes its cuts by copying it, and closes it.
pub fn copy_note(tab: BrowserTab) {
  tab.click("Ask the writer for cuts")
  tab.click("Copy note")
  tab.click("Close")
}

// Strikes each of these words in the open note, or spares it if it's struck.
pub fn toggle_cuts(tab: BrowserTab, words: [Str]) {
  for word in words { tab.click(css(".markup button", text: word)) }
}

// The panels of the open note that say "Not asked yet".
pub fn not_asked_yet(tab: BrowserTab) -> List<Text> {
  expect tab.texts(css(".markup .badge")).all(text => text == "Not asked yet")
  tab.texts(css(".markup header:has(.badge) h3")).map(text => text.lower_ascii())
}

pub fn duplicate(tab: BrowserTab, number: Int) {
  tab.click("Options for panel {number}")
  tab.click("Duplicate panel")
  expect tab.is_focused("What panel {number + 1} shows")
}

pub fn number_of(tab: BrowserTab, target: Str, attribute: Str) -> Int {
  tab.attribute(target, attribute)?.to_int() else panic("that attribute isn't a number")
}

// Where a balloon, a tail's tip or a face is on the page.
pub fn center_of(tab: BrowserTab, target: Str) -> (Int, Int) {
  (number_of(tab, target, "cx"), number_of(tab, target, "cy"))
}

pub fn point_to(tab: BrowserTab, x: Int, y: Int) { tab.point_at(css("#sheet"), F64(x), F64(y)) }

// Drags a thing by a point that's off its middle, and doesn't let go.
pub fn carry(tab: BrowserTab, target: Str, x: Int, y: Int) {
  (from_x, from_y) = center_of(tab, target)
  point_to(tab, from_x + 8, from_y + 8)
  tab.pointer_down()
  point_to(tab, x + 8, y + 8)
}

pub fn drag(tab: BrowserTab, target: Str, x: Int, y: Int) {
  carry(tab, target, x, y)
  tab.pointer_up()
}

// A pixel of the screen is up to three of the page's units.
pub fn is_at(tab: BrowserTab, target: Str, x: Int, y: Int) -> Bool {
  (found_x, found_y) = center_of(tab, target)
  (found_x - x).abs() <= 3 and (found_y - y).abs() <= 3
}

pub fn snags(tab: BrowserTab) -> List<Text> { tab.texts(css(".callout .title")) }

pub fn marked_tabs(tab: BrowserTab) -> List<Text> {
  tab.texts(css("[role=tab]:has([aria-label=Revised])"))
}

// The lines of the open page that are marked as revised, by their ids.
pub fn marked_lines(tab: BrowserTab) -> List<Int> {
  marked =
    saved_comic(tab).ids().filter(id => tab.texts(css("#speech-{id} .revised")) == ["Revised"])
  expect tab.count(css(".script .revised")) == marked.size
  marked
}

// The words that the proof shows for a speech.
pub fn lettered(tab: BrowserTab, speech: Int) -> Text {
  tab.texts(css("#sheet [data-speech='{speech}'] .word")).join(" ")
}

// Nothing is saved until the sample is changed.
pub fn saved_comic(tab: BrowserTab) -> Comic {
  text = tab.stored(:local, "comic") else return sample.story()
  comics.from_json(text) else panic("the page has saved a comic that it would refuse to read")
}

// Expects the page that's open to have a comic's words and emphasis, with each balloon on its spot.
pub fn expect_shown(tab: BrowserTab, comic: Comic) {
  number = tab.texts(css("#headline"))[0].words().list()[1].to_int() else panic("it names the page")
  page = comic.pages[number - 1]
  said = page.panels.flat_map(panel => panel.speeches).flat_map(speech => speech.words())
  expect tab.texts(css("#sheet .word")) == said.map(word => unicode.upper(word.text()))
  bold = said.flat_map(word => word.letters).filter(letter => letter.is_bold)
  expect tab.texts(css("#sheet tspan.bold")).join("")
    == unicode.upper(bold.map(letter => "{letter.char}").join(""))

  var placed = List<Text>()
  for at, frame in page.layout().frames() {
    for speech in page.panels[at].speeches.filter(it => not it.words().is_empty()) {
      for balloon in speech.balloons {
        center = balloon.spot.point_in(frame)
        placed.push(
          ".balloon-words[data-speech='{speech.id}'][transform='translate({center.x} {center.y})']"
        )
      }
    }
  }

  expect tab.count(css(".balloon-words")) == placed.size
  expect placed.is_empty() or tab.count(css(placed.join(", "))) == placed.size
}
