// Draws the reading thread and the callouts.
import ../rules/callouts { Callout }
import ../rules/lettering { Scene }
import ./outlines { pair }
import ./thread { Stop }

pub view Thread(stops: List<Stop>) {
  <g class="thread">
    for stop in stops { <path d={stop.path} class.backward={stop.is_backward}/> }
  </g>
}

pub view Pins(stops: List<Stop>) {
  for stop in stops {
    <g
      class="pin"
      class.misplaced={stop.is_misplaced}
      data-speech={stop.speech}
      transform="translate({pair(stop.pin)})"
    >
      <circle r="19"/>
      <text y="8">{stop.number}</text>
    </g>
  }
}

pub view Callouts(scenes: List<Scene>) {
  live placed = callouts.place(scenes)

  for at, callout in @placed key at { <Label callout={callout}/> }
}

view Label(callout: Callout) {
  (label, start, target) = (callout.label, callout.leader.from, callout.leader.to)

  <g class="callout">
    <path d="M{pair(start)}L{pair(target.toward(start, 10.0))}"/>
    <circle cx={target.x} cy={target.y} r="10"/>
    <text class="title" x={label.center().x} y={label.top + 25}>{callout.flag.problem.title}</text>
    <text class="detail" x={label.center().x} y={label.top + 54}>{callout.flag.detail}</text>
  </g>
}
