// Marking faces, and the controls for one that's selected.
import icons { Icon }
import ./editor
import ./rules/comics { Face, Place, Radius }
import ./rules/geometry { Point }
import ./rules/layouts { Spot }
import ./rules/names
import ./rules/structure
import ./script/speech_row { NameField }

// Whether a click on a panel marks a face.
pub var is_marking = false

pub fn set_marking(is_on: Bool) { @is_marking = is_on }

pub fn mark(place: Place, spot: Spot) {
  id = editor.comic.unused_id()
  if editor.change(it => structure.mark_face(edit it, place, spot, id)) { editor.select(:face(id)) }
}

pub fn mark_at(point: Point) {
  panel = editor.scenes.find_where(scene => scene.frame.has(point)) else return
  mark(Place { page: editor.page_index, panel }, layouts.spot_at(point, editor.scenes[panel].frame))
}

pub view FaceControls(face: Face) {
  fn rename(name: Str) {
    editor.change(
      it => structure.change_face(edit it, face.id, held => held.name = name),
      part_of: :naming(face.id),
    )
  }

  fn resize(radius: Radius) {
    editor.change(
      it => structure.change_face(edit it, face.id, held => held.radius = radius),
      part_of: :sizing(face.id),
    )
  }

  <h2 class="heading">"{names.display_name(face.name)}’s face"</h2>
  <p class="caption">
    "Their tails in this panel point here, and a balloon that covers it is flagged."
  </p>
  <h3 class="kicker">"Whose face"</h3>
  <NameField id="face-name" label="Whose face" name={face.name} on.rename={rename(value)}/>
  <h3 class="kicker">"Size"</h3>
  <input
    type="range"
    aria-label="Size"
    min={comics.least_radius}
    max={comics.most_radius}
    value={face.radius}
    on.input={resize(value)}
  />
  <p>
    <button class="small" on.click={editor.change(it => it.remove(face.id))}>
      <Icon name={icons.trash}/>"Remove face"
    </button>
  </p>
}
