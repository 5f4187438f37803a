// Draws a scene's balloons, tails and links.
import ../rules/geometry { Oval }
import ../rules/lettering { Lettered, Scene }
import ./letters
import ./outlines

// All the words go over all the shapes, so that no balloon can hide another's.
pub view Balloons(scene: Scene) {
  for at, balloon in scene.balloons key at {
    if at > 0 and scene.balloons[at - 1].speech == balloon.speech { continue }

    // Filling the shapes again over their strokes leaves one outline round them all.
    <g class="speech voice-{balloon.voice.name}">
      <g class="stroke"><Silhouette scene={scene} speech={balloon.speech}/></g>
      <g class="fill"><Silhouette scene={scene} speech={balloon.speech}/></g>
    </g>
  }
  for balloon in scene.balloons key (balloon.speech, balloon.part) {
    <g
      class="balloon-words"
      data-speech={balloon.speech}
      transform="translate({outlines.pair(balloon.oval.center)})"
    >
      <letters.Lines lines={balloon.lines}/>
    </g>
  }
}

view Silhouette(scene: Scene, speech: Int) {
  for (first, second) in scene.links() key (first.speech, first.part) {
    if first.speech == speech {
      <path class="neck" d={outlines.link(first.oval, second.oval)}/>
    }
  }
  for tail in scene.tails {
    if tail.speech != speech { continue }
    if tail.voice == :thought {
      for at, bubble in outlines.bubbles(tail.line) key at {
        <Ellipse class="bubble" oval={bubble}/>
      }
    } else {
      <path class="tail" d={outlines.tail(tail.line)}/>
    }
  }
  for at, balloon in scene.balloons key at {
    if balloon.speech == speech { <Ellipse class="oval" oval={balloon.oval}/> }
  }
}

pub view Ellipse(oval: Oval, ...ellipse) {
  <ellipse cx={oval.center.x} cy={oval.center.y} rx={oval.half_width} ry={oval.half_height} .../>
}
