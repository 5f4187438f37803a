// The proofs are about the words as they're measured. These look at what Chromium draws.
import test_tabs { BoundingBox, css, open_tab, wait }
import ./driving { letter }

with test_tabs

fn is_inside(x: F64, y: F64, oval: BoundingBox) -> Bool {
  ((x - oval.x) / oval.width - 0.5).hypot((y - oval.y) / oval.height - 0.5) < 0.5
}

test "every stroke of the pen is drawn inside the oval" {
  set_time_limit(120s)
  tab = open_tab("/")
  for text in [
    "I",
    "*Åçé!*",
    "*{"W".repeat(40)}*",
    "The *quick* brown fox (aged 1234567890) jumps over “the lazy dog”; doesn't it? ¡Sí!",
  ] {
    tab.type("Words of line 1 of panel 2", text)
    oval = tab.bounding_box(css(".fill .oval[cx='469'][cy='615']"))
    strokes = tab.bounding_boxes(css("#sheet [data-speech='123'] path"))
    expect strokes.size >= text.replace("*", "").replace(" ", "").char_count()
    for stroke in strokes {
      for x in [stroke.x, stroke.x + stroke.width] {
        expect is_inside(x, stroke.y, oval) and is_inside(x, stroke.y + stroke.height, oval)
      }
    }
  }
}

test "a word in the device's font is drawn inside the oval, and apart from the next" {
  set_time_limit(120s)
  tab = open_tab("/")
  for text in [
    "Привет, мир!",
    "*Шшшшшшшшшшшш!* Жжжжжжжж!",
    "*Шшшш* *Жжжж* *Мышь* *шумно* *жужжащую* *муху* *ищет* *ночью*",
    "*Mmmmmmmmmmmmmmmmmm~*",
    "*Awwwwwwwwwwwwwwww♥*",
    "Schei{"ß".repeat(12)}e~",
  ] {
    tab.type("Words of line 1 of panel 2", text)
    oval = tab.bounding_box(css(".fill .oval[cx='469'][cy='615']"))
    drawn = tab.bounding_boxes(css("#sheet [data-speech='123'] .word text"))
    expect drawn.size == text.words().list().size
    for at, word in drawn {
      middle = word.y + word.height / 2.0
      expect (
        text,
        is_inside(word.x, middle, oval) and is_inside(word.x + word.width, middle, oval),
      ) == (text, true)
      if drawn.get(at + 1) is some(next) and next.y < middle { expect word.x + word.width < next.x }
    }
  }
}

test "a callout with two long names is drawn on the paper, and off the words" {
  set_time_limit(120s)
  tab = open_tab("/")
  letter(tab, "PANEL 1\n".repeat(9) + "MAN IN THE HAT: Go.\nVOICE ON THE RADIO: Run away now.")
  for _ in 0..8 { tab.press_in("MAN IN THE HAT: Go.", "shift+down") }
  (label, paper) = (tab.bounding_box(css(".callout .detail")), tab.bounding_box(css("#paper")))
  expect label.x + label.width <= paper.x + paper.width
  expect not tab.bounding_boxes(css("#sheet .word")).any(word => word.overlaps(label))
}

test "a printout has the whole page, however the proof is zoomed" {
  set_time_limit(120s)
  (width, zooms) = each((1280, 0), (1280, 1), (700, 2))
  tab = open_tab("/")
  tab.resize(width, 900)
  for _ in 0..zooms { tab.click("Zoom in") }
  tab.press_in(css(".desk [aria-label='Page 1']"), "right")
  wait(1s)
  tab.set_printing(true)
  paper = tab.bounding_box(css("#paper"))
  expect paper.x >= 0.0 and paper.x + paper.width <= F64(width)
  expect paper.y >= 0.0 and paper.y + paper.height <= 900.5 and paper.height > 800.0
}
