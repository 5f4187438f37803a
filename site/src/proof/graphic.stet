// The proof as a newspaper would run it, under a headline and a key.
import icons { Icon }
import extra/zoomable { Zoomable }
import ../editor
import ../faces
import ../rules/flags
import ./sheet { Sheet }

pub view Graphic() {
  var is_annotated = true

  <section class="graphic" aria-label="Proof">
    <header>
      <div>
        <Headline/>
        if faces.is_marking {
          <p class="legend">"Click wherever a face goes. Escape stops."</p>
        } else {
          <Legend/>
        }
      </div>
      <div class="tools">
        <button
          class="small"
          aria-pressed={faces.is_marking}
          on.click={faces.set_marking(not faces.is_marking)}
        >
          <Icon name={icons.scan_face}/>"Mark faces"
        </button>
        <label>
          <input type="checkbox" role="switch" checked={edit @is_annotated}/>"Annotations"
        </label>
      </div>
    </header>
    <div class="desk">
      <Zoomable label="Page {editor.page_index + 1}" fills most={4.0}>
        <Sheet is_annotated={@is_annotated}/>
      </Zoomable>
    </div>
  </section>
}

view Headline() {
  live count =
    List.filled_by(editor.scenes.size, at => flags.find(editor.scenes[at], at + 1).size).sum()

  <h2 id="headline">
    "Page {editor.page_index + 1} "
    if editor.scenes.all(scene => scene.balloons.is_empty()) {
      "has no dialogue yet"
    } else if @count == 0 {
      "reads cleanly"
    } else {
      "has " <em>{@count.with_noun("snag", "snags")}</em> " for a reader"
    }
  </h2>
}

view Legend() {
  <p class="legend">
    <span><i class="dot"></i><i class="dots"></i>"Likely reading order"</span>
    <span><i class="dot flagged"></i>"Not as scripted"</span>
  </p>
}
