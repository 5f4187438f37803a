// The layer of the proof that the pointer and the keys take hold of.
import page
import extra/sortable/dragging
import ../editor
import ../rules/geometry { Oval, Point, rounded }
import ../rules/handles { Handle }
import ../rules/layouts
import ../rules/words
import ../workspace
import ./balloons { Ellipse }

const tail_grip_radius = 17
const small_nudge = 4
const large_nudge = 40

// The point of the page that's at a place in the window, however the proof is zoomed.
pub fn on_paper(client_x: F64, client_y: F64) -> Point? {
  paper = try page.rect("#paper")
  scale = F64(layouts.page_width) / paper.width
  Point { x: rounded((client_x - paper.x) * scale), y: rounded((client_y - paper.y) * scale) }
}

pub view Grips() {
  // From the pointer to the middle of what it holds.
  var reach = Point { x: 0, y: 0 }

  live drag = dragging.drag<Handle>(
    on.lift: lift(value),
    on.follow: follow(),
    on.drop: editor.put_down(),
    on.cancel: editor.put_back(),
  )

  fn press(handle: Handle, pointer: PointerEvent) {
    // The proof would otherwise be panned too.
    pointer.stop_propagation()
    editor.select(handle)
    middle = handle.position(editor.scenes) else return
    pressed = on_paper(pointer.client_x, pointer.client_y) else return
    if @drag.begin(handle, pointer.handle, on_handle: true) {
      @reach = middle.shifted(-pressed.x, -pressed.y)
    }
  }

  fn lift(handle: Handle) {
    editor.pick_up(handle)
    follow()
  }

  fn follow() {
    point = on_paper(@drag.pointer.x, @drag.pointer.y) else return
    editor.carry_to(point.shifted(@reach.x, @reach.y))
  }

  for at, scene in editor.scenes {
    for head in scene.heads {
      handle = Handle.face(head.face)
      <Grip
        handle={handle}
        oval={head.oval}
        label="Face of {head.name} in panel {at + 1}"
        on.press={press(handle, value)}
      />
    }
    for balloon in scene.balloons key (balloon.speech, balloon.part) {
      handle = Handle.balloon(balloon.speech, balloon.part)
      <Grip
        handle={handle}
        oval={balloon.oval}
        label="{balloon.speaker}: {words.plain_text(balloon.words())}"
        on.press={press(handle, value)}
      />
    }
    for tail in scene.tails {
      handle = Handle.tail(tail.speech)
      <Grip
        handle={handle}
        oval={geometry.circle(tail.line.to, tail_grip_radius)}
        label="Tail of {tail.speaker} in panel {at + 1}"
        on.press={press(handle, value)}
      />
    }
  }
}

view Grip(handle: Handle, oval: Oval, label: Str, on.press: PointerEvent) {
  fn hear(key: KeyEvent) {
    // Tab would select every other grip on its way there.
    if key.key is "Enter" | " " {
      key.prevent_default()
      return workspace.go_to_inspector()
    }

    (dx, dy) = direction(key.key) else return
    key.prevent_default()
    key.stop_propagation()
    distance = if key.shift { large_nudge } else { small_nudge }
    editor.nudge(handle, dx * distance, dy * distance)
  }

  <Ellipse
    oval={oval}
    class="grip"
    class.tip={handle is :tail(_)}
    class.selected={editor.selected == handle}
    class.related={editor.selected?.owner() == handle.owner()}
    role="button"
    tabindex="0"
    aria-label={label}
    on.pointerdown={on.press(event)}
    on.dblclick={event.stop_propagation()}
    on.focus={editor.select(handle)}
    on.keydown={hear(event)}
  />
}

table direction(key: Str) -> (Int, Int)? {
  "ArrowLeft"  => (-1, 0)
  "ArrowRight" => (1, 0)
  "ArrowUp"    => (0, -1)
  "ArrowDown"  => (0, 1)
  else         => none
}
