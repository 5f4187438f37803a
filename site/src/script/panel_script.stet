// One panel of the script, with its description, its lines and its snags.
import icons { Icon }
import extra/sortable
import ../editor
import ../faces
import ../rules/comics { Panel, Place }
import ../rules/flags
import ../rules/lettering { Scene }
import ../rules/speeches { Speech }
import ../rules/structure
import ./page_controls { PanelMenu }
import ./speech_row { SpeechRow }

pub data Section { place: Place, panel: Panel, scene: Scene }

pub view PanelScript(section: Section, board: sortable.board<Speech, Int>) {
  live place = section.place
  live panel = section.panel

  <article id="panel-{@panel.id}">
    <Heading panel={@panel} place={@place} word_count={section.scene.word_count()}/>
    <sortable.Column
      board={board}
      index={@place.panel}
      label="Lines of panel {@place.panel + 1}"
      by_handle_only
      class="lines"
    >
      view row(speech) {
        // A line that's being dragged in from another panel has no turn here yet.
        turn = @panel.speeches.find_where(it => it.id == speech.id) else @panel.speeches.size
        <SpeechRow speech={speech} place={@place} turn={turn}/>
      }
    </sortable.Column>
    <Snags scene={section.scene} place={@place}/>
    <AddButtons panel={@panel} place={@place}/>
  </article>
}

view Heading(panel: Panel, place: Place, word_count: Int) {
  fn describe(text: Str) {
    editor.change(it => it.panel_at(place).description = text, part_of: :typing(panel.id))
  }

  <header>
    <h3>"Panel {place.panel + 1}"</h3>
    <span class="word-count">{word_count.with_noun("word", "words")}</span>
    <PanelMenu id={panel.id} place={place}/>
  </header>
  <textarea
    id="description-{panel.id}"
    class="description"
    rows="1"
    aria-label="What panel {place.panel + 1} shows"
    placeholder="What the panel shows"
    value={panel.description}
    on.input={describe(value)}
  ></textarea>
}

view Snags(scene: Scene, place: Place) {
  live found = flags.find(scene, place.panel + 1)

  for at, flag in @found key at {
    balloon = scene.balloons[flag.balloon]
    <button class="plain snag" on.click={editor.select(:balloon(balloon.speech, balloon.part))}>
      <strong>"{flag.problem.title}."</strong>" {flag.detail}."
    </button>
  }
}

view AddButtons(panel: Panel, place: Place) {
  <footer>
    <button
      class="ghost small"
      aria-label="Add a line to panel {place.panel + 1}"
      on.click={speech_row.add_line(place, panel.speeches.size)}
    >
      <Icon name={icons.plus}/>"Line"
    </button>
    <button
      class="ghost small"
      aria-label="Add a face to panel {place.panel + 1}"
      on.click={faces.mark(place, structure.standing_room(panel))}
    >
      <Icon name={icons.plus}/>"Face"
    </button>
  </footer>
}
