// Takes the writer's new draft, and shows what it would change before anything does.
import browser
import uploads
import widgets/dialog { Dialog }
import widgets/toasts
import ../editor
import ../rules/comics { Comic }
import ../rules/manuscript
import ../rules/preview { Counts }
import ../rules/revision { Scope }
import ../rules/speeches { Speech }
import ./differences { Differences }

pub view RevisionDialog(edit draft: Text, on.close) {
  var is_one_page = false

  // The lines that she has unticked, as the script had them then.
  var declined = List<Speech>()

  live scope = if @is_one_page { Scope.page(editor.page_index) } else { Scope.whole_comic }
  live script = manuscript.parse(@draft)
  live fault = revision.fault(@script, @scope)
  live offered = if @fault is none {
    revision.revise(editor.comic, @script, @scope, Set())
  } else {
    editor.comic
  }

  live unticked = Set.of(@declined.filter(line => is_on_offer(line, @offered)).map(line => line.id))
  live chosen = if @fault is none and not @unticked.is_empty() {
    revision.revise(editor.comic, @script, @scope, @unticked)
  } else {
    @offered
  }

  live shown = preview.compare(editor.comic, @offered, @chosen)

  fn toggle(line: Speech) {
    was_ticked = not @unticked.has(line.id)
    @declined.retain(other => other.id != line.id)
    if was_ticked { @declined.push(line) }
  }

  fn take_in() {
    if not save(@chosen) { return }
    @draft = ""
    on.close()
  }

  <Dialog class="revision" aria-label="Take in a revised script" on.close={on.close()}>
    <h2 class="heading">"Take in a revised script"</h2>
    <div class="sides">
      <div class="source">
        <DraftField draft={edit @draft}/>
        <div class="scope" role="radiogroup" aria-label="What to revise">
          <label>
            <input
              type="radio"
              name="scope"
              checked={not @is_one_page}
              on.change={@is_one_page = false}
            />
            "Whole comic"
          </label>
          <label>
            <input
              type="radio"
              name="scope"
              checked={@is_one_page}
              on.change={@is_one_page = true}
            />
            "This page only"
          </label>
        </div>
      </div>
      <section class="preview" aria-label="Preview" tabindex="0">
        <div class="summary" role="status">
          if @fault is some(reason) {
            <p>{reason}</p>
          } else {
            <Summary counts={@shown.counts()}/>
            if @offered == editor.comic {
              <p>"Nothing would change, since the script says what you already have."</p>
            } else if @chosen == editor.comic {
              <p>"Nothing would change, since you've unticked every changed line."</p>
            }
          }
        </div>
        <Differences shown={@shown} on.toggle={toggle(value)}/>
      </section>
    </div>
    <footer>
      <button class="ghost" on.click={on.close()}>"Cancel"</button>
      <button class="primary" disabled={@chosen == editor.comic} on.click={take_in()}>
        "Take it in"
      </button>
    </footer>
  </Dialog>
}

fn is_on_offer(line: Speech, offered: Comic) -> Bool {
  now = offered.speech(line.id) else return false
  (now.speaker, now.voice, now.words()) == (line.speaker, line.voice, line.words())
}

// If another tab has saved since the preview was made, this changes nothing and returns false.
fn save(chosen: Comic) -> Bool {
  before = copy editor.comic
  if not editor.change(it => it = revision.seat_new_lines(chosen, before)) { return false }
  if preview.page_to_open(before, chosen) is some(index) { editor.show_page(index) }
  editor.select(none)
  toasts.show("Taken in. Undo reverses all of it.")
  true
}

view DraftField(edit draft: Text) {
  var is_file_refused = false

  action open_file(file: File) {
    queue if running

    contents = await Files.read_text(file)
    @is_file_refused = false
    match contents {
      some(text) if manuscript.is_plain_text(text) => @draft = text
      else => @is_file_refused = true
    }
  }

  <p class="caption">"Your balloons and faces stay where they are."</p>
  <textarea
    aria-label="Revised script"
    autofocus
    placeholder="Paste the writer's new draft here."
    value={edit @draft}
  ></textarea>
  <uploads.FileButton
    accept=".txt"
    multiple={false}
    on.files={for file in value { open_file(file) }}
  >
    "Open a text file"
  </uploads.FileButton>
  if @is_file_refused {
    <p class="alert danger" role="alert">"That isn't a plain text script."</p>
  }
}

view Summary(counts: Counts) {
  <p class="counts">
    "{counts.changed.with_noun("line", "lines")} changed, {counts.added} new, {counts.removed} removed"
  </p>
  if counts.faces_lost > 0 {
    <p>"{counts.faces_lost.with_noun("face", "faces")} would go."</p>
  }
}
