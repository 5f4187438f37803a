import test_tabs { css, open_tab, role }
import ./driving { answer, center_of, expect_shown, saved_comic }
import ./rules/comics { Comic }

with test_tabs

test "the proof letters every word of a page, with its emphasis" {
  tab = open_tab("/")
  tab.click("Page 3")
  expect tab.texts(css("#sheet .word")).join(" ")
    == "IT'S ON! IT'S ON! LOOK, IT'S ON! "
      + "SHE'S ONLY NINE THOUSAND. SHE'LL GROW OUT OF IT. I'LL HAVE THAT TEA NOW. "
      + "REPORT TO THE MINISTRY, CONCERNING THE LIGHT ON GANNET ROCK. "
      + "ESSENTIAL TO THE SAFETY OF SHIPPING. ZZZ…"
  expect tab.texts(css("#sheet tspan.bold")) == ["ON!", "ESSENTIAL"]
  expect tab.count(css("#sheet path.bold")) == "ON!ESSENTIAL".size
}

test "the thread numbers the balloons as they'd be read, and marks where that's wrong" {
  tab = open_tab("/")
  scripted = [113, 114, 123, 124, 133, 134, 142, 153, 154]
  expect scripted.flat_map(id => tab.texts(css(".pin[data-speech='{id}']"))).join(" ")
    == "1 2 3 5 4 6 7 8 9 10"
  expect tab.texts(css(".pin.misplaced")) == ["4", "5"]
  expect tab.count(css(".thread .backward")) == 1
}

test "each snag has a callout, and the headline counts them" {
  tab = open_tab("/")
  expect tab.texts(css("#headline")) == ["Page 1 has 4 snags for a reader"]
  expect tab.texts(css(".callout .title"))
    == ["Answer before question", "Crossed tails", "Covered face", "Crowded panel"]
  tab.click("Annotations")
  expect tab.count(css(".callout, .pin, .thread")) == 0
  tab.click("Page 3")
  expect tab.texts(css("#headline")) == ["Page 3 reads cleanly"]
}

test "on a phone, the proof stays in sight above whichever tool is open" {
  tab = open_tab("/")
  tab.resize(390, 800)
  tab.tap("WREN: When did a ship last come by?")
  for (tool, content) in [("Selection", ".shapes"), ("Crowding", ".chart"), ("Script", ".script")] {
    tab.click(role(:tab, tool))
    expect tab.is_visible(css(content)) and tab.is_visible(css("#sheet"))
    expect not tab.overflows_horizontally(css("html, .graphic"))
  }
}

test "a balloon's outline, words and tail are drawn where its grips are" {
  tab = open_tab("/")
  tab.press_in(answer, "shift+down")

  // That's 25% across and 20% down a frame of 588 by 540 at (40, 496), and then 40 lower.
  expect center_of(tab, answer) == (187, 644)
  expect tab.count(css(".fill .oval[cx='187'][cy='644']")) == 1
  expect tab.attribute(css(".balloon-words[data-speech='124']"), "transform")
    == "translate(187 644)"
  (x, y) = center_of(tab, "Tail of ODO in panel 2")
  expect tab.count(css(".fill .tail[d*=' {x} {y}Q']")) == 1
}

test "a balloon's words run left to right and top to bottom, inside its outline" {
  tab = open_tab("/")
  outline = tab.bounding_box(answer)
  strokes = tab.bounding_boxes(css("#sheet [data-speech='124'] path"))
  expect strokes.all(stroke => stroke.overlaps(outline))
  starts = tab.bounding_boxes(css("#sheet [data-speech='124'] path:first-child"))
  for at in 1..starts.size {
    (before, after) = (starts[at - 1], starts[at])
    expect after.y > before.y + before.height
      or (after.y.is_near(before.y, 1.0) and after.x > before.x)
  }
}

test "after being used at random, the page shows what's saved, and Redo retraces Undo" {
  set_time_limit(300s)
  tab = open_tab("/")
  var undone = 0
  for steps in [120, 15, 15, 15] {
    tab.run_random_steps(steps)

    // That may have left a menu or a dialog open.
    for _ in 0..2 { tab.press("escape") }
    expect_shown(tab, saved_comic(tab))
    var later = List<Comic>()
    while tab.is_enabled("Undo") {
      later.push(saved_comic(tab))
      tab.click("Undo")
      expect_shown(tab, saved_comic(tab))
    }

    for version in reverse later {
      tab.click("Redo")
      expect saved_comic(tab) == version
    }

    undone += later.size
  }

  // A reload empties the history, so this makes sure that there was something to check.
  expect undone >= 5
}

test "the thread runs from each number to the next" {
  tab = open_tab("/")
  pins = List.filled_by(10, at => {
    place = tab.attribute(css(".pin", text: "{at + 1}"), "transform") else ""
    place.replace("translate(", "").replace(")", "")
  })

  for at in 1..pins.size {
    expect tab.count(css(".thread path[d^='M{pins[at - 1]}Q'][d$=' {pins[at]}']")) == 1
  }
}

test "a callout's ring is on what it flags" {
  tab = open_tab("/")
  rings = tab.bounding_boxes(css(".callout circle"))
  expect rings[0].overlaps(tab.bounding_box(answer))
  expect rings[2].overlaps(tab.bounding_box("Face of ODO in panel 4"))
}

test "the sample's crowding callouts name their panels" {
  tab = open_tab("/")
  expect tab.texts(css(".callout .detail")).last() == "Balloons fill 39% of panel 4"
  tab.click("Page 2")
  expect tab.texts(css(".callout .detail")).last() == "Balloons fill 39% of panel 3"
}
