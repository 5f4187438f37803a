import test_tabs { css, open_tab, role }

with test_tabs

test "the proof letters every word of a page, with its emphasis" {
  tab = open_tab("/")
  tab.click("Page 3")
  expect tab.texts(css("#sheet .word")).join(" ")
    == "IT'S ON! IT'S ON! LOOK, IT'S ON! "
      + "SHE'S ONLY NINE THOUSAND. SHE'LL GROW OUT OF IT. I'LL HAVE THAT TEA NOW. "
      + "REPORT TO THE MINISTRY, CONCERNING THE LIGHT ON GANNET ROCK. "
      + "ESSENTIAL TO THE SAFETY OF SHIPPING. ZZZ…"
  expect tab.texts(css("#sheet tspan.bold")) == ["ON!", "ESSENTIAL"]
  expect tab.count(css("#sheet path.bold")) == "ON!ESSENTIAL".size
}

test "the thread numbers the balloons as they'd be read, and marks where that's wrong" {
  tab = open_tab("/")
  scripted = [113, 114, 123, 124, 133, 134, 142, 153, 154]
  expect scripted.flat_map(id => tab.texts(css(".pin[data-speech='{id}']"))).join(" ")
    == "1 2 3 5 4 6 7 8 9 10"
  expect tab.texts(css(".pin.misplaced")) == ["4", "5"]
  expect tab.count(css(".thread .backward")) == 1
}

test "each snag has a callout, and the headline counts them" {
  tab = open_tab("/")
  expect tab.texts(css("#headline")) == ["Page 1 has 4 snags for a reader"]
  expect tab.texts(css(".callout .title"))
    == ["Answer before question", "Crossed tails", "Covered face", "Crowded panel"]
  tab.click("Annotations")
  expect tab.count(css(".callout, .pin, .thread")) == 0
  tab.click("Page 3")
  expect tab.texts(css("#headline")) == ["Page 3 reads cleanly"]
}

test "on a phone, the proof stays in sight above whichever tool is open" {
  tab = open_tab("/")
  tab.resize(390, 800)
  tab.tap("WREN: When did a ship last come by?")
  for (tool, content) in [("Selection", ".shapes"), ("Crowding", ".chart"), ("Script", ".script")] {
    tab.click(role(:tab, tool))
    expect tab.is_visible(css(content)) and tab.is_visible(css("#sheet"))
    expect not tab.overflows_horizontally(css("html, .graphic"))
  }
}
