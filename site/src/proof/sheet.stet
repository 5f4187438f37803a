// The proof of the page that's open.
import ../editor
import ../rules/layouts { page_height, page_width }
import ./annotations
import ./balloons { Balloons }
import ./grips
import ./panels { BlankPanel }
import ./thread

pub view Sheet(is_annotated: Bool) {
  live stops = thread.stops(editor.scenes)

  <svg
    id="sheet"
    viewBox="0 0 {page_width} {page_height}"
    width={page_width}
    height={page_height}
    role="group"
    aria-label="Lettered page"
  >
    <rect id="paper" width={page_width} height={page_height} fill="white"/>
    for at, scene in editor.scenes { <BlankPanel scene={scene} number={at + 1}/> }
    if is_annotated { <annotations.Thread stops={@stops}/> }
    for scene in editor.scenes { <Balloons scene={scene}/> }
    <grips.Grips/>
    if is_annotated {
      for scene in editor.scenes { <annotations.Callouts scene={scene}/> }
      <annotations.Pins stops={@stops}/>
    }
  </svg>
}
