import ./comics { Panel }
import ./sample
import ./staging { face_at, scene_of, speech_at, stage }

test "labels keep off the balloons, the faces and each other when there's room" {
  scene = scene_of(
    [speech_at(1, "Odo", "Who?", 600, 500), speech_at(2, "Wren", "Me.", 560, 500)],
    faces: [face_at(3, "Odo", 580, 570)],
  )

  labels = place([scene]).map(callout => callout.label)
  expect labels.size == 3
  for at, label in labels {
    expect stage.holds(label)
    expect (obstacles(scene) + labels[..at]).all(other => other.shared_area(label) == 0)
  }
}

test "no label or leader is on the words of the sample's crowded panels" {
  scenes = lettering.letter_page(sample.story().pages[each(0, 1)])
  for callout in place(scenes) {
    for scene in scenes {
      expect scene.balloons.all(balloon => balloon.oval.bounds().shared_area(callout.label) == 0)
      expect not boxes_along(callout.leader).any(box => is_on_words(box.center(), scene))
    }
  }
}

test "however many snags a panel has, each kind gets a few labels, and no more" {
  count = each(2, 6, 7, 8, 30)
  scene = scene_of(List.filled_by(count, id => speech_at(id, "{id}", "Who?", 20, 900 - 20 * id)))
  (found, placed) = (flags.find(scene, 1), place([scene]))
  for problem in flags.Problem.all {
    expect placed.count(callout => callout.flag.problem == problem)
      == min(found.count(flag => flag.problem == problem), 6)
  }
}

test "a label finds a clear place on the paper, whatever the names and the panel" {
  set_time_limit(120s)
  name = "MAN ".repeat(each(1, 4, 6, 8, 40))
  lines = [speech_at(1, "{name}A", "Go.", 700, 150), speech_at(2, "{name}B", "No.", 200, 150)]
  for frame in layouts.Layout.all.flat_map(layout => layout.frames()) {
    scene = lettering.letter_panel(Panel { id: 3, speeches: lines }, frame)
    label = place([scene])[0].label
    expect layouts.paper.holds(label)
    expect scene.balloons.all(balloon => balloon.oval.bounds().shared_area(label) == 0)
  }
}
