import ../rules/words { Word }

// A word in ordinary type, with its emphasis.
pub view Emphasized(word: Word) {
  for at, run in word.runs() key at {
    if run.has_emphasis() { <strong><em>{run.text()}</em></strong> } else { {run.text()} }
  }
}
