// The example in README.md, which has to change along with this.
import test_tabs { css, open_tab }
import ./driving { center_of, drag, letter, number_of, point_to, snags }

const script = """
  Low Tide
  PAGE 1
  PANEL 1. A jetty at dusk.
  WREN: Is this *Gannet Rock*?
  PANEL 2. Odo points at the water.
  ODO: The tide goes out at six. It is a long walk to the lighthouse, and the rocks are
  really very slippery. I fell twice this week. Follow me, and step exactly where I step.
  PANEL 3. They set off.
  WREN (whispering): Lovely.
  PANEL 4. A splash.
  """

const note = """
  Lettering note for “Low Tide”

  1 panel has more dialogue than the art has room for. I’d like to keep the balloons to 35% of a panel without shrinking the type. Would these cuts work for you?

  Page 1, panel 2 (34 words, 38% of the panel)
  - ODO: cut “really very”
    It would read: “The tide goes out at six. It is a long walk to the lighthouse, and the rocks are slippery. I fell twice this week. Follow me, and step exactly where I step.”
  That saves 2 words and brings it to 35%.
  """

const wrens_balloon = "WREN: Is this Gannet Rock?"

test "a newcomer letters a script, mends a snag, copies a note and makes its cuts" with test_tabs {
  set_time_limit(120s)
  tab = open_tab("/")
  letter(tab, script)
  expect tab.texts(css(".pin")) == ["1", "2", "3"] and snags(tab) == ["Crowded panel"]
  expect tab.texts(css("#headline")) == ["Page 1 has 1 snag for a reader"]

  tab.click("Mark faces")
  (x, y) = center_of(tab, wrens_balloon)
  point_to(tab, x + number_of(tab, wrens_balloon, "rx") + each(15, 45), y)
  tab.pointer_down()
  tab.pointer_up()
  tab.press("escape")
  expect tab.is_visible("Face of WREN in panel 1")
    and snags(tab) == ["Covered face", "Crowded panel"]

  drag(tab, wrens_balloon, 640, 292)
  expect snags(tab) == ["Crowded panel"]

  tab.click("Ask the writer for cuts")
  expect tab.texts(css(".markup [aria-pressed=true]")) == ["really", "very"]
  tab.click("Copy note")
  expect tab.copied() == note

  tab.click("Writer agreed: make the cuts")
  expect tab.texts(css("#headline")) == ["Page 1 reads cleanly"]
}
