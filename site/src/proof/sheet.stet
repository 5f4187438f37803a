// The proof of the page that's open.
import ../editor
import ../rules/layouts { page_height, page_width }
import ./balloons { Balloons }
import ./panels { BlankPanel }

pub view Sheet() {
  <svg id="sheet" viewBox="0 0 {page_width} {page_height}" role="group" aria-label="Proof">
    for at, scene in editor.scenes { <BlankPanel scene={scene} number={at + 1}/> }
    for scene in editor.scenes { <Balloons scene={scene}/> }
  </svg>
}
