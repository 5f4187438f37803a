// Guesses a line's voice from its cue.
import unicode
import ./bare_text
import ./speeches { Voice }

// `directions` has what's in the cue's parentheses, parted at commas and parentheses.
pub fn guess(name: Str, directions: [Text]) -> Voice {
  if unicode.lower(name) is "cap" | "caption" | "narrator" | "narration" { return :narration }
  named = directions.flat_map(part => voices_in(part))
  [Voice.narration, :whisper, :thought].first_where(voice => named.has(voice)) else :spoken
}

fn voices_in(part: Str) -> List<Voice> {
  said = bare_text.parted_at_punctuation(part)
  if said is ["cap"] { return [:narration] }
  denial = said.find_where(word => word is "no" | "not" | "without") else said.size
  said[..denial].filter_map(word => voice_named(word))
}

table voice_named(word: Str) -> Voice? {
  "caption" or "captions" or "narration" => :narration
  "whisper" or "whispers" or "whispered" or "whispering" => :whisper
  "thought" or "thoughts" or "think" or "thinks" or "thinking" => :thought
  else                                   => none
}
