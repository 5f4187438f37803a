// Draws a blank panel, with a rough figure for each face that's marked on it.
import ../rules/geometry { Rect }
import ../rules/lettering { Head, Scene }
import ./balloons { Ellipse }
import ./outlines

pub view BlankPanel(scene: Scene, number: Int) {
  live frame = scene.frame

  // An inner <svg> crops the figures at the panel's border.
  <svg
    x={@frame.left}
    y={@frame.top}
    width={@frame.width}
    height={@frame.height}
    viewBox="{@frame.left} {@frame.top} {@frame.width} {@frame.height}"
  >
    <Rectangle class="ground" area={@frame}/>
    for head in scene.heads {
      <path class="shoulders" d={outlines.shoulders(head.oval)}/>
    }
    for head in scene.heads { <RoughHead head={head} frame={@frame}/> }
  </svg>
  <Rectangle class="border" area={@frame}/>
  <text class="panel-number" x={@frame.left + 14} y={@frame.bottom() - 14}>{number}</text>
}

view RoughHead(head: Head, frame: Rect) {
  // Everyone looks into the panel.
  live turn = if head.oval.center.x <= frame.center().x { 1 } else { -1 }
  live size = head.oval.half_width

  <Ellipse class="head" oval={head.oval}/>
  <path class="guides" d={outlines.face_guides(head.oval, @turn)}/>
  for tenths in [0, 6] {
    eye = head.oval.center.shifted(@turn * @size * tenths / 10, 0)
    <ellipse class="eye" cx={eye.x} cy={eye.y} rx={@size / 14} ry={@size / 8}/>
  }
  <text
    class="name"
    x={head.oval.center.x}
    y={min(head.oval.center.y + @size + 44, frame.bottom() - 14)}
  >
    {head.name}
  </text>
}

pub view Rectangle(area: Rect, ...rect) {
  <rect x={area.left} y={area.top} width={area.width} height={area.height} .../>
}
