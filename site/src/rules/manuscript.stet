// Reads a script as writers type them, with PAGE and PANEL headings and lines of NAME: words.
// Whatever isn't dialogue is kept as a panel's description.
import unicode
import ./bare_text
import ./comics { Comic, Page, Panel }
import ./edits
import ./headings { Folio, Heading }
import ./layouts
import ./new_ids { Supply }
import ./speeches { Speech, Voice }

const longest_name = 3
const longest_name_in_capitals = 8

// A script that has been read, and not yet lettered.
pub data Manuscript { title: Text = "", pages: List<List<Beat>> = [] }
pub data Beat { description: Text = "", lines: List<Line> = [] }
pub data Line { speaker: Text, voice: Voice, text: Text }

// `notes` is text that's waiting for a panel to describe, and `folio` heads the page being read.
type Reader {
  script: Manuscript = Manuscript {},
  notes: Text = "",
  folio: Folio? = none,
  is_in_speech: Bool = false,
}

// A file that starts with a brace is a downloaded copy, or a damaged one.
pub fn is_plain_text(contents: Str) -> Bool { not contents.trim().starts_with("\{") }

pub fn parse(text: Str) -> Manuscript {
  lines = text.lines()
    .flat_map(line => unicode.split_where(unicode.trim(line), ends_line))
    .map(line => unicode.trim(line))
  start = story_start(lines)
  var reader = Reader {}
  for line in lines[..start] { reader.take_prose(line) }
  for line in lines[start..] { reader.take_line(line) }
  reader.finish_page()
  reader.script
}

// These are Unicode's other line ends, which word processors and older files have.
fn ends_line(char: Char) -> Bool {
  char is '\r' | '\u{b}' | '\u{c}' | '\u{85}' | '\u{2028}' | '\u{2029}'
}

// Credits such as "Writer: Ann Lee" come before the first page, and aren't dialogue.
fn story_start(lines: [Str]) -> Int {
  for at, line in lines {
    folio = headings.parse(line)?.folio else continue

    // A writer who doesn't head page 1 still has to head the page that follows it.
    return if folio.number > 1 and is_story(lines[..at]) { 0 } else { at }
  }

  0
}

fn is_story(lines: [Str]) -> Bool {
  first = lines.first_where(line => not line.is_empty()) else return false
  dialogue(first) is not none or lines.any(line => headings.parse(line) is not none)
}

fn Reader.take_line(edit self, line: Str) {
  was_in_speech = replace(edit @is_in_speech, false)
  if line.is_empty() {
    // A blank line ends a speech, unless only its speaker has been given.
    @is_in_speech = was_in_speech and @last_line().text.is_empty()
  } else if headings.parse(line) is some(heading) {
    @take_heading(heading)
  } else if dialogue(line) is some(said) {
    if not @has_panel() { @start_panel() }
    @last_panel().lines.push(said)
    @is_in_speech = true
  } else if was_in_speech {
    append(edit @last_line().text, line)
    @is_in_speech = true
  } else {
    @take_prose(line)
  }
}

fn Reader.take_heading(edit self, heading: Heading) {
  if heading.folio is some(folio) {
    is_same_page = heading.starts_panel and @folio is some(earlier) and folio.repeats(earlier)
    if not is_same_page {
      @finish_page()
      @script.pages.push([])
    }

    // A page is a spread if any of its headings says so.
    if not is_same_page or folio.is_spread { @folio = folio }
  }

  append(edit @notes, heading.description)
  if heading.starts_panel { @start_panel() }
}

fn Reader.take_prose(edit self, line: Str) {
  if @has_panel() {
    append(edit @last_panel().description, line)
  } else if @script.pages.is_empty() and @script.title.is_empty() {
    @script.title = line
  } else {
    append(edit @notes, line)
  }
}

fn Reader.has_panel(self) -> Bool { @script.pages.last() is some(page) and not page.is_empty() }

fn Reader.start_panel(edit self) {
  if @script.pages.is_empty() { @script.pages.push([]) }
  description = replace(edit @notes, "")
  @script.pages[@script.pages.size - 1].push(Beat { description })
}

fn Reader.finish_page(edit self) {
  if not @script.pages.is_empty() and not @has_panel() { @start_panel() }

  // A spread's second page is blank, and is there so that later pages keep their numbers.
  if @folio is some(folio) and folio.is_spread { @script.pages.push([Beat {}]) }
}

fn Reader.last_panel(self) -> edit Beat {
  page = @script.pages.size - 1
  @script.pages[page][@script.pages[page].size - 1]
}

fn Reader.last_line(self) -> edit Line { @last_panel().lines[@last_panel().lines.size - 1] }

fn append(edit text: Text, more: Str) {
  if not text.is_empty() and not more.is_empty() { text.push(' ') }
  text.add(more)
}

// Reads a line such as "2. ODO (whispering): She woke up."
fn dialogue(line: Str) -> Line? {
  (cue, some(said)) = line.cut(':') else return none
  (numbered_name, rest) = cue.cut('(')
  name = without_line_number(numbered_name)
  if name.is_empty() or is_time(cue, said) { return none }
  (directions, rest_of_name) = take_directions(rest else "")
  var speaker: Text = name
  append(edit speaker, rest_of_name)
  if not (is_short_name(name) or is_name_in_capitals(speaker)) { return none }
  Line { speaker, voice: voice_for(name, directions), text: said.trim() }
}

// Digits that run straight on, as in "1ST COP", belong to the name.
fn without_line_number(cue: Str) -> Str {
  (marks, rest) = unicode.split_prefix_where(cue, char => char.is_digit() or char is '.' | ')')
  gap = unicode.split_prefix_where(rest, char => char.is_space()).0
  closed = unicode.split_suffix_where(marks, char => char.is_digit()).0
  unicode.trim(if gap.is_empty() { cue[closed.size..] } else { rest })
}

// Given what follows the first parenthesis of a cue such as "ANN (off) AND BO (off, sadly)", this
// returns the parts of its directions, and the rest of its name.
fn take_directions(rest: Str) -> (List<Text>, Text) {
  var parts: List<Text> = [""], outside = "", depth = 1
  for char in rest.chars {
    if char == '(' { depth += 1 }
    outside.push_char(if depth == 0 { char } else { ' ' })
    if char is ',' | '(' | ')' {
      parts.push("")
    } else if depth > 0 {
      parts[parts.size - 1].push_char(char)
    }

    if char == ')' and depth > 0 { depth -= 1 }
  }

  has_name = outside.chars.list().any(unicode.is_word_char)
  (parts, if has_name { unicode.words(outside).join(" ") } else { "" })
}

// A few words, none of them in lower case, so that a colon in a sentence doesn't start a speech.
fn is_short_name(name: Str) -> Bool {
  parts = unicode.words(name)
  1 <= parts.size <= longest_name
    and not parts.any(part => unicode.is_lower(part.chars.list()[0]))
    and not is_figure_in_lower_case(name)
}

// That's such as "5pm" or "2nd", but not "2nd Cop".
fn is_figure_in_lower_case(name: Str) -> Bool {
  chars = name.chars.list()
  chars.first() is some('0'..='9')
    and chars.any(unicode.is_lower)
    and not chars.any(unicode.is_upper)
}

// Writing that has no capitals, such as Hebrew, doesn't count, or its sentences would be names.
fn is_name_in_capitals(name: Str) -> Bool {
  letters = name.chars.list().filter(unicode.is_letter)
  not letters.is_empty()
    and letters.all(unicode.is_upper)
    and unicode.words(name).size <= longest_name_in_capitals
}

fn is_time(before: Str, after: Str) -> Bool {
  before.bytes.last() is some('0'..='9') and after.bytes.first() is some('0'..='9')
}

fn voice_for(name: Str, directions: [Text]) -> Voice {
  if unicode.lower(name) is "cap" | "caption" | "narrator" | "narration" { return :narration }
  named = directions.flat_map(part => voices_in(part))
  [Voice.narration, :whisper, :thought].first_where(voice => named.has(voice)) else :spoken
}

fn voices_in(part: Str) -> List<Voice> {
  said = bare_text.parted_at_punctuation(part)
  if said is ["cap"] { return [:narration] }
  denial = said.find_where(word => word is "no" | "not" | "without") else said.size
  said[..denial].filter_map(word => voice_named(word))
}

table voice_named(word: Str) -> Voice? {
  "caption" or "captions" or "narration" => :narration
  "whisper" or "whispers" or "whispered" or "whispering" => :whisper
  "thought" or "thoughts" or "think" or "thinks" or "thinking" => :thought
  else                                   => none
}

pub fn Line.to_speech(self, id: Int) -> Speech {
  Speech { ..Speech(id, @speaker, @text), voice: @voice }
}

pub fn Manuscript.line_count(self) -> Int {
  @pages.sum(beats => beats.sum(beat => beat.lines.size))
}

// Why the script can't be lettered, if it can't.
pub fn Manuscript.fault(self) -> Text? {
  if @line_count() == 0 {
    return "There's no dialogue yet. Start each line with a name and a colon."
  }

  at = try @pages.find_where(beats => beats.size > layouts.most_panels)
  "Page {at + 1} has {@pages[at].size} panels, and a page holds up to {layouts.most_panels}."
}

// Letters the script, and finds a place for each balloon.
pub fn Manuscript.to_comic(self) -> Comic {
  require @fault() is none

  // The pages and panels come first, since a balloon needs its panel's frame to find a place.
  var ids = Supply([]), pages = List<Page>()
  for beats in @pages {
    id = ids.next()
    panels = beats.map(beat => Panel { id: ids.next(), description: beat.description })
    pages.push(Page { id, panels })
  }

  var comic = Comic { title: @title, pages }
  for page, beats in @pages {
    for panel, beat in beats {
      for line in beat.lines {
        id = ids.next()
        comic.pages[page].panels[panel].speeches.push(line.to_speech(id))
        edits.seat(edit comic, id, 0)
      }
    }
  }

  comic
}
