// Reads the cue that starts a line of dialogue in a pasted script, and tells it from prose.
import unicode
import ./speeches { Voice }
import ./voices

const longest_name = 3
const longest_name_in_capitals = 8

pub data Cue { speaker: Text, voice: Voice }

// Reads a line such as "2. ODO (whispering): She woke up." as its cue and what's said.
pub fn parse(line: Str) -> (Cue, Str)? {
  (cue, some(said)) = line.cut(':') else return none
  (numbered_name, rest) = cue.cut('(')
  name = without_line_number(numbered_name)
  if name.is_empty() or is_time(cue, said) { return none }
  (directions, rest_of_name) = take_directions(rest else "")
  speaker: Text = if rest_of_name.is_empty() { name } else { "{name} {rest_of_name}" }
  if not (is_short_name(name) or is_name_in_capitals(speaker)) { return none }
  (Cue { speaker, voice: voices.guess(name, directions) }, said.trim())
}

// Digits that run straight on, as in "1ST COP", belong to the name.
fn without_line_number(cue: Str) -> Str {
  (marks, rest) = unicode.split_prefix_where(cue, char => char.is_digit() or char is '.' | ')')
  gap = unicode.split_prefix_where(rest, char => char.is_space()).0
  closed = unicode.split_suffix_where(marks, char => char.is_digit()).0
  unicode.trim(if gap.is_empty() { cue[closed.size..] } else { rest })
}

// Given what follows the first parenthesis of a cue such as "ANN (off) AND BO (off, sadly)", this
// returns the parts of its directions, and the rest of its name.
fn take_directions(rest: Str) -> (List<Text>, Text) {
  var parts: List<Text> = [""], outside = "", depth = 1
  for char in rest.chars {
    if char == '(' { depth += 1 }
    outside.push_char(if depth == 0 { char } else { ' ' })
    if char is ',' | '(' | ')' {
      parts.push("")
    } else if depth > 0 {
      parts[parts.size - 1].push_char(char)
    }

    if char == ')' and depth > 0 { depth -= 1 }
  }

  has_name = outside.chars.list().any(unicode.is_word_char)
  (parts, if has_name { unicode.words(outside).join(" ") } else { "" })
}

// A few words, none of them in lower case, so that a colon in a sentence doesn't start a speech.
fn is_short_name(name: Str) -> Bool {
  parts = unicode.words(name)
  1 <= parts.size <= longest_name
    and not parts.any(part => unicode.is_lower(part.chars.list()[0]))
    and not is_figure_in_lower_case(name)
}

// That's such as "5pm" or "2nd", but not "2nd Cop".
fn is_figure_in_lower_case(name: Str) -> Bool {
  chars = name.chars.list()
  chars.first() is some('0'..='9')
    and chars.any(unicode.is_lower)
    and not chars.any(unicode.is_upper)
}

// Writing that has no capitals, such as Hebrew, doesn't count, or its sentences would be names.
fn is_name_in_capitals(name: Str) -> Bool {
  letters = name.chars.list().filter(unicode.is_letter)
  not letters.is_empty()
    and letters.all(unicode.is_upper)
    and unicode.words(name).size <= longest_name_in_capitals
}

fn is_time(before: Str, after: Str) -> Bool {
  before.bytes.last() is some('0'..='9') and after.bytes.first() is some('0'..='9')
}
