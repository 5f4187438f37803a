// The controls for whatever is selected.
import ../editor
import ../faces { FaceControls }
import ./balloon_controls { BalloonControls }

pub view Inspector() {
  live speech = if editor.selected is some(handle) {
    editor.comic.speech(handle.owner())
  } else {
    none
  }

  live face = if editor.selected is some(:face(id)) { editor.comic.face(id) } else { none }
  live part = if editor.selected is some(:balloon(_, number)) { number } else { 0 }

  <section id="inspector" class="inspector" aria-label="Selection" tabindex="-1">
    if @speech is some(speech) {
      // Undo may have taken away the balloon that was selected.
      <BalloonControls speech={speech} part={min(@part, speech.balloons.size - 1)}/>
    } else if @face is some(face) {
      <FaceControls key={face.id} face={face}/>
    } else {
      <Tips/>
    }
  </section>
}

view Tips() {
  <h2 class="heading">"Find the snags before you ink"</h2>
  <ul class="tips">
    <li><b>"Type in the script,"</b>" and each speech stacks itself into an oval."</li>
    <li>
      <b>"Drag a balloon, a face or the tip of a tail."</b>
      " The numbered thread shows the order that a reader will probably follow."
    </li>
    <li><b>"Select a balloon"</b>" to choose its line breaks here, or to split it in two."</li>
    <li><b>"Arrow keys nudge"</b>" what you've clicked, and go further with Shift."</li>
    <li><b>"Enter"</b>" goes from a balloon or a face to its controls here."</li>
  </ul>
}
