// Lets the letterer settle which cuts to ask for, and copy the note that asks.
import icons { Icon }
import widgets/dialog { Dialog }
import widgets/toasts
import ../editor
import ../rules/crowding
import ../rules/cuts { Cut }
import ../rules/names
import ../rules/note { Request }
import ./chart { Bar }
import ./emphasis { Emphasized }

pub view AskForCuts() {
  var is_open = false

  <button class="primary ask" on.click={@is_open = true}>
    <Icon name={icons.scissors}/>"Ask the writer for cuts"
  </button>
  if @is_open { <NoteDialog on.close={@is_open = false}/> }
}

view NoteDialog(on.close) {
  live requests = note.requests(editor.comic)
  live text = note.write(editor.comic.title, @requests)

  action copy_note() {
    skip if running

    // This comes first, since she may have to copy the note by hand.
    asked = copy @requests
    if not editor.change(it => note.fix_cuts(edit it, asked)) { return }
    if await Clipboard.write(@text) {
      toasts.show("The note is copied.")
    } else {
      toasts.show(
        "This browser wouldn't copy it. Select the note and copy it by hand.",
        kind: :error,
      )
    }
  }

  fn make_cuts() {
    granted = copy @requests
    if not editor.change(it => note.make_cuts(edit it, granted)) { return }
    toasts.show("The cuts are made. Undo brings the words back.")
    on.close()
  }

  <Dialog class="note-dialog" aria-label="Note for the writer" on.close={on.close()}>
    <h2 class="heading">"Note for the writer"</h2>
    if @requests.is_empty() {
      <p>
        "There's nothing to ask for. No panel's balloons fill more than {crowding.limit}% of it."
      </p>
    } else {
      <p class="caption">
        "Click a word to strike it or to spare it. That, or copying the note, fixes the cuts. The script stays as it is until you make them."
      </p>
      <div class="sides">
        <div>
          for at, request in @requests key at {
            <Markup request={request}/>
          }
        </div>
        <textarea class="note" aria-label="Note" readonly value={@text}></textarea>
      </div>
    }
    <footer>
      <button class="ghost" autofocus={@requests.is_empty()} on.click={on.close()}>"Close"</button>
      if not @requests.is_empty() {
        <button
          disabled={not @requests.any(request => request.status() is :has_cuts(_))}
          on.click={make_cuts()}
        >
          "Writer agreed: make the cuts"
        </button>
        <button class="primary" autofocus on.click={copy_note()}>
          <Icon name={icons.clipboard}/>"Copy note"
        </button>
      }
    </footer>
  </Dialog>
}

// A panel's lines as an editor would mark them up, under a bar for how full it would then be.
view Markup(request: Request) {
  fn toggle(cut: Cut) {
    editor.change(it => it.panel_at(request.place) = request.toggled(cut))
  }

  <section class="markup">
    <header>
      <h3 class="kicker">{request.heading()}</h3>
      if request.status() is :unasked { <span class="badge">"Not asked yet"</span> }
    </header>
    // This has a row to itself, so that every panel's is the same width.
    <Bar percent={request.percent_after()}/>
    for speech in request.panel.speeches {
      <p>
        <span class="speaker">{names.display_name(speech.speaker)}</span>
        for at, word in speech.words() key at {
          cut = Cut { speech: speech.id, word: at }
          <button class="plain" aria-pressed={request.struck.has(cut)} on.click={toggle(cut)}>
            <Emphasized word={word}/>
          </button>
        }
      </p>
    }
  </section>
}
