// The proof of the page that's open.
import ../editor
import ../faces
import ../rules/layouts { page_height, page_width }
import ./annotations
import ./balloons { Balloons }
import ./grips
import ./panels { BlankPanel }
import ./thread
import ../rules/lettering

pub view Sheet(is_annotated: Bool) {
  live stops = thread.stops(editor.scenes)

  // This leaves out a drag in progress, so that the page holds still under the pointer.
  live extent = lettering.extent(editor.page)

  <svg
    id="sheet"
    viewBox="{@extent.left} {@extent.top} {@extent.width} {@extent.height}"
    width={@extent.width}
    height={@extent.height}
    role="group"
    aria-label="Lettered page"
  >
    <Paper/>
    for at, scene in editor.scenes { <BlankPanel scene={scene} number={at + 1}/> }
    if is_annotated { <annotations.Thread stops={@stops}/> }
    for scene in editor.scenes { <Balloons scene={scene}/> }
    <grips.Grips/>
    if is_annotated {
      <annotations.Callouts scenes={editor.scenes}/>
      <annotations.Pins stops={@stops}/>
    }
  </svg>
}

view Paper() {
  fn click(pointer: PointerEvent) {
    if not faces.is_marking { return editor.select(none) }
    if grips.on_paper(pointer.client_x, pointer.client_y) is some(point) { faces.mark_at(point) }
  }

  // While faces are being marked, a press doesn't pan or zoom.
  <rect
    id="paper"
    role="presentation"
    class.marking={faces.is_marking}
    width={page_width}
    height={page_height}
    on.pointerdown={if faces.is_marking { event.stop_propagation() }}
    on.dblclick={if faces.is_marking { event.stop_propagation() }}
    on.click={click(event)}
  />
}
