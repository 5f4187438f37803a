// Starts, opens, revises, saves and prints a comic.
import browser
import icons { Icon }
import json
import uploads
import widgets/dialog { AlertDialog, Dialog }
import widgets/menus { Menu, MenuItem }
import widgets/toasts
import ./editor
import ./revising/revision_dialog { RevisionDialog }
import ./rules/comics { Comic }
import ./rules/manuscript
import ./rules/new_comic
import ./rules/sample

const example = """
  PAGE 1
  PANEL 1. A jetty at dusk.
  WREN: Is this *Gannet Rock*?
  ODO (whispering): Keep your voice down.
  """

// A browser saves nothing if the name is over some 240 bytes, and a character takes up to four.
const longest_file_name = 50

// A comic that's to take the place of the one that's open.
data Arrival { comic: Comic, is_from_draft: Bool = false }

pub view FileMenu() {
  var is_importing = false
  var is_revising = false
  var awaiting_answer: Arrival? = none

  // These are kept here, so that they outlast a stray click outside their dialogs.
  var draft = ""
  var revised_draft = ""

  fn offer(arrival: Arrival) {
    if would_lose_work(editor.comic, arrival.comic) {
      @awaiting_answer = arrival
    } else {
      admit(arrival)
    }
  }

  fn admit(arrival: Arrival) {
    if not replace_comic(arrival.comic) { return }
    if arrival.is_from_draft { @draft = "" }
    (@is_importing, @awaiting_answer) = (false, none)
  }

  <Menu class="ghost">
    view label() { "File"<Icon name={icons.chevron_down}/> }
    <MenuItem on.click={@is_importing = true}>"Paste a script or open a file…"</MenuItem>
    <MenuItem on.click={@is_revising = true}>"Take in a revised script…"</MenuItem>
    <MenuItem
      disabled={not editor.comic.pages.any(page => page.is_revised())}
      on.click={editor.change(it => it.clear_revision_marks())}
    >
      "Clear revision marks"
    </MenuItem>
    <MenuItem on.click={offer(Arrival { comic: comics.blank() })}>"Start a blank comic"</MenuItem>
    <MenuItem on.click={offer(Arrival { comic: sample.story() })}>"Open the sample story"</MenuItem>
    <MenuItem on.click={download()}>"Download a copy"</MenuItem>
    <MenuItem on.click={Window.print()}>"Print this page's proof"</MenuItem>
  </Menu>
  if @awaiting_answer is some(arrival) {
    <ReplaceDialog on.replace={admit(arrival)} on.close={@awaiting_answer = none}/>
  } else if @is_importing {
    <ImportDialog draft={edit @draft} on.offer={offer(value)} on.close={@is_importing = false}/>
  } else if @is_revising {
    <RevisionDialog draft={edit @revised_draft} on.close={@is_revising = false}/>
  }
}

fn would_lose_work(going: Comic, coming: Comic) -> Bool {
  going != coming and going != comics.blank() and going != sample.story()
}

fn replace_comic(comic: Comic) -> Bool {
  is_another = comic != editor.comic
  if not editor.change(it => it = comic) { return false }
  if is_another {
    toasts.show("Opened. Undo brings back the comic that was here.")
  }

  editor.show_page(0)
  editor.select(none)
  true
}

fn name_of(comic: Comic) -> Text {
  if comic.title.is_blank() { "Untitled" } else { comic.title.trim() }
}

fn file_name_of(comic: Comic) -> Text {
  name = name_of(comic).first_chars(longest_file_name)

  // The browser drops leading dots, so one of these would be named "json", with no ending.
  if name.bytes.all(byte => byte == '.') { "Untitled.json" } else { "{name}.json" }
}

fn download() {
  Files.download(File([json.encode(editor.comic)], file_name_of(editor.comic)))
}

view ReplaceDialog(on.replace, on.close) {
  <AlertDialog class="replace" aria-labelledby="replace-question" on.close={on.close()}>
    <h2 id="replace-question" class="heading">"Replace “{name_of(editor.comic)}”?"</h2>
    <p>"This browser saves one comic. To keep this one, download a copy first."</p>
    <footer>
      <button class="ghost" autofocus on.click={on.close()}>"Cancel"</button>
      <button on.click={download()}>"Download a copy"</button>
      <button class="primary" on.click={on.replace()}>"Replace"</button>
    </footer>
  </AlertDialog>
}

view ImportDialog(edit draft: Text, on.offer: Arrival, on.close) {
  var file_problem: Text? = none

  live script = manuscript.parse(@draft)

  fn letter() {
    on.offer(Arrival { comic: new_comic.from_script(@script), is_from_draft: true })
  }

  action open_file(file: File) {
    queue if running

    contents = await Files.read_text(file)
    @file_problem = none
    match contents {
      some(text) if comics.from_json(text) is some(comic) => await on.offer(Arrival { comic })
      some(text) if manuscript.is_plain_text(text) => @draft = text
      else => @file_problem = "That isn't a plain text script, or a comic that was downloaded here."
    }
  }

  <Dialog class="import" aria-label="Bring in a script" on.close={on.close()}>
    <h2 class="heading">"Bring in a script"</h2>
    <p class="caption">
      "Use PAGE and PANEL headings, and start each line of dialogue with a name and a colon. It replaces the comic that's open."
    </p>
    <textarea
      aria-label="Script to letter"
      autofocus
      placeholder={example}
      value={edit @draft}
    ></textarea>
    <p class="caption" role="status">{@script.fault() else summary(@script)}</p>
    <uploads.FileButton accept=".txt,.json" on.files={for file in value { open_file(file) }}>
      "Open a text file or a downloaded copy"
    </uploads.FileButton>
    if @file_problem is some(problem) { <p class="alert danger" role="alert">{problem}</p> }
    <footer>
      <button class="ghost" on.click={on.close()}>"Cancel"</button>
      <button class="primary" disabled={@script.fault() is not none} on.click={letter()}>
        "Letter it"
      </button>
    </footer>
  </Dialog>
}

fn summary(script: manuscript.Manuscript) -> Text {
  panels = script.pages.sum(beats => beats.size).with_noun("panel", "panels")
  "Found {script.pages.size.with_noun("page", "pages")}, {panels} and {script.line_count().with_noun("line", "lines")} of dialogue."
}
