import test_tabs { css, open_tab }

with test_tabs

test "the proof letters every word of a page, with its emphasis" {
  tab = open_tab("/")
  tab.click("Page 3")
  expect tab.texts(css("#sheet .word")).join(" ")
    == "IT'S ON! IT'S ON! LOOK, IT'S ON! "
      + "SHE'S ONLY NINE THOUSAND. SHE'LL GROW OUT OF IT. I'LL HAVE THAT TEA NOW. "
      + "REPORT TO THE MINISTRY, CONCERNING THE LIGHT ON GANNET ROCK. "
      + "ESSENTIAL TO THE SAFETY OF SHIPPING. ZZZ…"
  expect tab.texts(css("#sheet tspan.bold")) == ["ON!", "ESSENTIAL"]
  expect tab.count(css("#sheet path.bold")) == "ON!ESSENTIAL".size
}
