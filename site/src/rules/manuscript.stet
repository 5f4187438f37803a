// Reads a script as writers type them, with PAGE and PANEL headings and lines of NAME: words.
// Whatever isn't dialogue is kept as a panel's description. This follows the script's structure,
// and leaves single lines to headings.stet and cues.stet.
import unicode
import ./cues
import ./headings { Folio, Heading }
import ./layouts
import ./speeches { Speech, Voice }

// A script that has been read, and not yet lettered.
pub data Manuscript { title: Text = "", pages: List<List<Beat>> = [] }
pub data Beat { description: Text = "", lines: List<Line> = [] }
pub data Line { speaker: Text, voice: Voice, text: Text }

// `notes` is text that's waiting for a panel to describe, and `folio` heads the page being read.
type Reader {
  script: Manuscript = Manuscript {},
  notes: Text = "",
  folio: Folio? = none,
  is_in_speech: Bool = false,
}

// A file that starts with a brace is a downloaded copy, or a damaged one.
pub fn is_plain_text(contents: Str) -> Bool { not contents.trim().starts_with("\{") }

pub fn parse(text: Str) -> Manuscript {
  lines = text.lines()
    .flat_map(line => unicode.split_where(unicode.trim(line), ends_line))
    .map(line => unicode.trim(line))
  start = story_start(lines)
  var reader = Reader {}
  for line in lines[..start] { reader.take_prose(line) }
  for line in lines[start..] { reader.take_line(line) }
  reader.finish_page()
  reader.script
}

// These are Unicode's other line ends, which word processors and older files have.
fn ends_line(char: Char) -> Bool {
  char is '\r' | '\u{b}' | '\u{c}' | '\u{85}' | '\u{2028}' | '\u{2029}'
}

// Credits such as "Writer: Ann Lee" come before the first page, and aren't dialogue.
fn story_start(lines: [Str]) -> Int {
  for at, line in lines {
    folio = headings.parse(line)?.folio else continue

    // A writer who doesn't head page 1 still has to head the page that follows it.
    return if folio.number > 1 and is_story(lines[..at]) { 0 } else { at }
  }

  0
}

fn is_story(lines: [Str]) -> Bool {
  first = lines.first_where(line => not line.is_empty()) else return false
  dialogue(first) is not none or lines.any(line => headings.parse(line) is not none)
}

fn Reader.take_line(edit self, line: Str) {
  was_in_speech = replace(edit @is_in_speech, false)
  if line.is_empty() {
    // A blank line ends a speech, unless only its speaker has been given.
    @is_in_speech = was_in_speech and @last_line().text.is_empty()
  } else if headings.parse(line) is some(heading) {
    @take_heading(heading)
  } else if dialogue(line) is some(said) {
    if not @has_panel() { @start_panel() }
    @last_panel().lines.push(said)
    @is_in_speech = true
  } else if was_in_speech {
    append(edit @last_line().text, line)
    @is_in_speech = true
  } else {
    @take_prose(line)
  }
}

fn Reader.take_heading(edit self, heading: Heading) {
  if heading.folio is some(folio) {
    is_same_page = heading.starts_panel and @folio is some(earlier) and folio.repeats(earlier)
    if not is_same_page {
      @finish_page()
      @script.pages.push([])
    }

    // A page is a spread if any of its headings says so.
    if not is_same_page or folio.is_spread { @folio = folio }
  }

  append(edit @notes, heading.description)
  if heading.starts_panel { @start_panel() }
}

fn Reader.take_prose(edit self, line: Str) {
  if @has_panel() {
    append(edit @last_panel().description, line)
  } else if @script.pages.is_empty() and @script.title.is_empty() {
    @script.title = line
  } else {
    append(edit @notes, line)
  }
}

fn Reader.has_panel(self) -> Bool { @script.pages.last() is some(page) and not page.is_empty() }

fn Reader.start_panel(edit self) {
  if @script.pages.is_empty() { @script.pages.push([]) }
  description = replace(edit @notes, "")
  @script.pages[@script.pages.size - 1].push(Beat { description })
}

fn Reader.finish_page(edit self) {
  if not @script.pages.is_empty() and not @has_panel() { @start_panel() }

  // A spread's second page is blank, and is there so that later pages keep their numbers.
  if @folio is some(folio) and folio.is_spread { @script.pages.push([Beat {}]) }
}

fn Reader.last_panel(self) -> edit Beat {
  page = @script.pages.size - 1
  @script.pages[page][@script.pages[page].size - 1]
}

fn Reader.last_line(self) -> edit Line { @last_panel().lines[@last_panel().lines.size - 1] }

fn append(edit text: Text, more: Str) {
  if not text.is_empty() and not more.is_empty() { text.push(' ') }
  text.add(more)
}

fn dialogue(line: Str) -> Line? {
  (cue, said) = try cues.parse(line)
  Line { speaker: cue.speaker, voice: cue.voice, text: said }
}

pub fn Line.to_speech(self, id: Int) -> Speech {
  Speech { ..Speech(id, @speaker, @text), voice: @voice }
}

pub fn Manuscript.line_count(self) -> Int {
  @pages.sum(beats => beats.sum(beat => beat.lines.size))
}

// Why the script can't be lettered, if it can't.
pub fn Manuscript.fault(self) -> Text? {
  if @line_count() == 0 {
    return "There's no dialogue yet. Start each line with a name and a colon."
  }

  at = try @pages.find_where(beats => beats.size > layouts.most_panels)
  "Page {at + 1} has {@pages[at].size} panels, and a page holds up to {layouts.most_panels}."
}
