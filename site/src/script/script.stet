// The script of the page that's open, panel by panel.
import icons { Icon }
import extra/sortable
import ../editor
import ../rules/comics { Panel, Place }
import ../rules/edits
import ../rules/flags
import ../rules/lettering { Scene }
import ../rules/speeches { Speech }
import ../faces
import ../rules/structure
import ./page_controls { AddPanel, PageControls, PanelMenu }
import ./speech_row { SpeechRow }

pub view Script() {
  fn move_speech(move: sortable.Move<Int>) {
    to = Place { page: editor.page_index, panel: move.to.list }
    editor.change(it => edits.move_speech(edit it, move.id, to, move.to.index))
  }

  live lists = editor.page.panels.map(panel => panel.speeches)
  live board = sortable.board(@lists, speech => speech.id, name_of, on.move: move_speech(value))

  <section key={editor.page.id} class="script" aria-label="Script" tabindex="-1">
    <input
      class="title"
      aria-label="Title"
      placeholder="Untitled comic"
      value={editor.comic.title}
      on.input={editor.change(it => it.title = value, part_of: :titling)}
    />
    <p class="hint">"Stress a word with *stars*. Enter starts a new line."</p>
    <PageControls index={editor.page_index}/>
    for at, panel in editor.page.panels {
      place = Place { page: editor.page_index, panel: at }
      scene = editor.scenes.get(at) else continue
      <article id="panel-{panel.id}">
        <PanelHeading panel={panel} place={place} word_count={scene.word_count()}/>
        <sortable.Column
          board={@board}
          index={at}
          label="Lines of panel {at + 1}"
          by_handle_only
          class="lines"
        >
          view row(speech) {
            <SpeechRow
              speech={speech}
              place={place}
              turn={panel.speeches.find_where(it => it.id == speech.id) else panel.speeches.size}
            />
          }
        </sortable.Column>
        <Snags scene={scene}/>
        <footer>
          <button
            class="ghost small"
            aria-label="Add a line to panel {at + 1}"
            on.click={speech_row.add_line(place, panel.speeches.size)}
          >
            <Icon name={icons.plus}/>"Line"
          </button>
          <button
            class="ghost small"
            aria-label="Add a face to panel {at + 1}"
            on.click={faces.mark(place, structure.standing_room(panel))}
          >
            <Icon name={icons.plus}/>"Face"
          </button>
        </footer>
      </article>
    }
    <AddPanel/>
  </section>
}

fn name_of(speech: Speech) -> Text {
  "{comics.display_name(speech.speaker)}’s line “{speech.text}”"
}

view PanelHeading(panel: Panel, place: Place, word_count: Int) {
  <header>
    <h3>"Panel {place.panel + 1}"</h3>
    <span class="word-count">{word_count.with_noun("word", "words")}</span>
    <PanelMenu id={panel.id} place={place}/>
  </header>
  <textarea
    class="description"
    rows="1"
    aria-label="What panel {place.panel + 1} shows"
    placeholder="What the panel shows"
    value={panel.description}
    on.input={editor.change(
      it => it.panel_at(place).description = value,
      part_of: :typing(panel.id),
    )}
  ></textarea>
}

view Snags(scene: Scene) {
  live found = flags.find(scene)

  for at, flag in @found key at {
    balloon = scene.balloons[flag.balloon]
    <button class="plain snag" on.click={editor.select(:balloon(balloon.speech, balloon.part))}>
      <strong>"{flag.problem.title}."</strong>" {flag.detail}."
    </button>
  }
}
