import ./edits
import ./handles
import ./sample

// These are in the sample's second crowded panel, whose suggested cuts are all WREN's.
const tilt = Place { page: 1, panel: 2 }
const wren = 233
const odo = 234

fn request_at(comic: Comic, place: Place) -> Request {
  requests(comic).first_where(request => request.place == place) else panic("it isn't crowded")
}

fn copied() -> Comic {
  var comic = sample.story()
  fix_cuts(edit comic, requests(sample.story()))
  comic
}

fn add_words(edit comic: Comic, id: Int, more: Str) {
  text = "{comic.speech(id)?.text else ""} {more}"
  edits.rewrite(edit comic, id, text)
}

test "a panel that loses its last fixed cut gets fresh suggestions" {
  var comic = copied()

  // Older saves have an empty list in a line that has no cuts.
  if each(false, true) { comic.panel_at(tilt).speeches[1].struck = [] }
  add_words(edit comic, wren, "Why?")
  expect request_at(comic, tilt).status() is :unasked
    and not request_at(comic, tilt).struck.is_empty()
}

test "words that she has spared aren't suggested again until she types in their line" {
  var comic = sample.story()
  for cut in request_at(sample.story(), tilt).struck {
    comic.panel_at(tilt) = request_at(comic, tilt).toggled(cut)
  }

  add_words(edit comic, odo, "No.")
  expect request_at(comic, tilt).status() is :nothing_struck
    and request_at(comic, tilt).struck.is_empty()
  add_words(edit comic, wren, "Why?")
  expect request_at(comic, tilt).status() is :unasked
    and not request_at(comic, tilt).struck.is_empty()
}

test "a panel with no cuts to offer has been asked about, until it's typed in" {
  var comic = sample.story()
  for id in [wren, odo] { edits.rewrite(edit comic, id, "Why? ".repeat(25)) }
  asked = requests(comic)
  fix_cuts(edit comic, asked)
  expect request_at(comic, tilt).status() is :nothing_struck
    and request_at(comic, tilt).struck.is_empty()
  add_words(edit comic, odo, "No.")
  expect request_at(comic, tilt).status() is :unasked
}

test "fixed cuts outlast staging and layouts, and wait while their panel isn't crowded" {
  var comic = copied()
  handles.move(edit comic.pages[1], :balloon(wren, 0), comic.frame_at(tilt).center())
  edits.split(edit comic, wren, 0, 6)
  edits.join(edit comic, wren, 0)
  comic.pages[1].chosen_layout = :quarters
  agreed = requests(comic)
  make_cuts(edit comic, agreed)
  expect comic.speech(wren)?.text == sample.story().speech(wren)?.text
  comic.pages[1].chosen_layout = :sandwich
  expect request_at(comic, tilt).status() is :has_cuts(_)
  expect request_at(comic, tilt).struck == request_at(sample.story(), tilt).struck
}

type Line = Int where 0 <= it < 3

type Step =
  | copy_note
  | toggle(Line, word: u8)
  | lengthen(Line)
  | send_to(Line, is_tilt: Bool)
  | change_layout
  | agree

// Keeps its own list of the words that she has asked for, and expects the cuts to take just those.
test "whatever is done meanwhile, the cuts take just the words that were asked for" (
  steps: [Step; 8],
) {
  set_time_limit(120s)
  var comic = Comic { title: "", pages: [sample.story().pages[1]] }
  var asked = Set<Cut>()
  for step in steps[..] + [Step.agree] {
    shown = requests(comic)
    lines = [wren, odo, 222]
    match step {
      :copy_note => {
        for cut in shown.flat_map(request => request.struck.keys()) { asked.add(cut) }
        fix_cuts(edit comic, shown)
      }
      :toggle(line, word) => {
        request = shown.first_where(it => it.place == comic.place_of(lines[line])) else continue
        count = comic.speech(lines[line])?.words().size else 0
        if count == 0 { continue }
        cut = Cut { speech: lines[line], word: Int(word) % count }
        for seen in request.struck { asked.add(seen) }
        if asked.has(cut) { _ = asked.swap_remove(cut) } else { asked.add(cut) }
        comic.panel_at(request.place) = request.toggled(cut)
      }
      :lengthen(line) => {
        add_words(edit comic, lines[line], "It is really very dark. Hold on.")
        asked.retain(cut => cut.speech != lines[line])
      }
      :send_to(line, is_tilt) => edits.move_speech(
        edit comic,
        lines[line],
        Place { page: 0, panel: if is_tilt { 2 } else { 1 } },
        0,
      )
      :change_layout => comic.pages[0].chosen_layout = if comic.pages[0].chosen_layout
          == :quarters {
        :sandwich
      } else {
        :quarters
      }
      :agree => {
        before = copy comic
        make_cuts(edit comic, shown)
        for id in lines {
          is_crowded = shown.any(request => request.place == before.place_of(id))
          taken = if is_crowded { copy asked } else { Set<Cut>() }
          expect comic.speech(id)?.words() == before.speech(id).map(it => cuts.remaining(it, taken))
          if is_crowded { asked.retain(cut => cut.speech != id) }
        }
      }
    }
  }
}

// A word as it may be typed in the script, and as the writer should read it.
table Quoted | typed: Str   | meant: Str {
  plain      | "sea"        | "sea"
  bleep      | "f**k"       | "f**k"
  escaped    | `sh\*t`      | "sh*t"
  curse      | "#@*%!"      | "#@*%!"
  all_stars  | "****"       | "****"
  lone_star  | `\*`         | "*"
  backslash  | `up\down`    | `up\down`
  both       | `\\\*\\`     | `\*\`
  bold       | "*no* sir"   | "*no* sir"
  half_bold  | "un*real*"   | "un*real*"
  bold_bleep | `*d\*mn* it` | "*d*mn* it"
}

test "the note quotes what's cut and what's left as it's lettered, with stars for emphasis" (
  lost: [Quoted; 3],
  kept: [Quoted; 3],
) {
  (opening, ending) =
    (lost.map(word => word.typed).join(" "), kept.map(word => word.typed).join(" "))
  request = Request {
    ..request_at(sample.story(), tilt),
    panel: Panel { id: 1, speeches: [Speech(2, "Odo", "{opening} {ending}")] },
    struck: Set.of(List.filled_by(words.parse(opening).size, word => Cut { speech: 2, word })),
  }

  lines = paragraph(request).lines()
  expect lines[1] == "- ODO: cut “{lost.map(word => word.meant).join(" ")}”"
  expect lines[2] == "  It would read: “{kept.map(word => word.meant).join(" ")}”"
}
