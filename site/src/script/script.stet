// The script of the page that's open, panel by panel.
import extra/sortable
import ../editor
import ../rules/comics { Place }
import ../rules/edits
import ../rules/names
import ../rules/speeches { Speech }
import ./page_controls { AddPanel, PageControls }
import ./panel_script { PanelScript, Section }

pub view Script() {
  fn move_speech(move: sortable.Move<Int>) {
    to = Place { page: editor.page_index, panel: move.to.list }
    editor.change(it => edits.move_speech(edit it, move.id, to, move.to.index))
  }

  live lists = editor.page.panels.map(panel => panel.speeches)
  live board = sortable.board(@lists, speech => speech.id, name_of, on.move: move_speech(value))
  live sections = List.filled_by(editor.scenes.size, at => Section {
    place: Place { page: editor.page_index, panel: at },
    panel: editor.page.panels[at],
    scene: editor.scenes[at],
  })

  <section key={editor.page.id} class="script" aria-label="Script" tabindex="-1">
    <input
      class="title"
      aria-label="Title"
      placeholder="Untitled comic"
      value={editor.comic.title}
      on.input={editor.change(it => it.title = value, part_of: :titling)}
    />
    <p class="caption">"Stress a word with *stars*. Enter starts a new line."</p>
    <PageControls index={editor.page_index}/>
    for section in @sections key section.panel.id {
      <PanelScript section={section} board={@board}/>
    }
    <AddPanel/>
  </section>
}

fn name_of(speech: Speech) -> Text {
  "{names.display_name(speech.speaker)}’s line “{speech.text}”"
}
