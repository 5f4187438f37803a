// The changes that the page makes to a comic's speeches. Each claims that it leaves every other
// balloon where it was, and says what becomes of its own speech.
import ./comics { Comic, Place }
import ./names
import ./seating
import ./speeches { Speech, Voice }
import ./typing { Run }

fn change_speech(edit comic: Comic, id: Int, change: fn(edit Speech)) {
  place = comic.place_of(id) else return
  var speech = comic.speech(id) else return
  change(edit speech)
  comic.put_speech(place, speech)
}

// Returns the run of typing that this is part of, to pass as `earlier` with the next key.
pub fn rewrite(
  edit comic: Comic,
  id: Int,
  text: Str,
  caret: Int? = none,
  earlier: Run? = none,
) -> ignorable Run? {
  claim comics.differs_only_in(id, old comic, comic)
  claim if old comic.speech(id) is some(before) {
    result is some(run)
      and typing.starts_fairly(run, before, earlier)
      and comic.speech(id) is some(after)
      and speeches.is_rewritten(run.start, after, text)
  }

  // A key that deletes brings no balloon back.
  claim if old comic.speech(id) is some(before) and text.size < before.text.size {
    comic.speech(id) is some(after) and speeches.is_rewritten(before, after, text)
  }

  run = typing.after_edit(try comic.speech(id), text, caret else text.size, earlier)
  change_speech(edit comic, id, speech => speech = run.typed)
  run
}

pub fn set_speaker(edit comic: Comic, id: Int, speaker: Text) {
  claim comics.differs_only_in(id, old comic, comic)
  claim if old comic.speech(id) is some(before) {
    comic.speech(id) is some(after) and after == Speech { ..before, speaker }
  }

  change_speech(edit comic, id, speech => speech.speaker = speaker)
}

pub fn set_voice(edit comic: Comic, id: Int, voice: Voice) {
  claim comics.differs_only_in(id, old comic, comic)
  claim if old comic.speech(id) is some(before) {
    comic.speech(id) is some(after) and after == Speech { ..before, voice }
  }

  change_speech(edit comic, id, speech => speech.voice = voice)
}

// Lets the tail follow the speaker's face again.
pub fn release_tail(edit comic: Comic, id: Int) {
  claim comics.differs_only_in(id, old comic, comic)
  claim if old comic.speech(id) is some(before) {
    comic.speech(id) is some(after) and after == Speech { ..before, tail: none }
  }

  change_speech(edit comic, id, speech => speech.tail = none)
}

pub fn restack(edit comic: Comic, id: Int, part: Int, breaks: [Int]) {
  claim comics.differs_only_in(id, old comic, comic)
  claim if old comic.speech(id) is some(before) {
    comic.speech(id) is some(after) and speeches.is_restacked(before, after, part, breaks)
  }

  change_speech(edit comic, id, speech => speech.restack(part, breaks))
}

// Moves one balloon to the best free place in its panel.
pub fn seat(edit comic: Comic, id: Int, part: Int) {
  claim comics.differs_only_in(id, old comic, comic)
  claim if old comic.speech(id) is some(before) {
    comic.speech(id) is some(after) and speeches.moves_only(before, after, part)
  }

  claim every at, page in old comic.pages {
    every number, panel in page.panels {
      every turn, speech in panel.speeches {
        comic.pages[at].panels[number].speeches[turn].text == speech.text
      }
    }
  }

  place = comic.place_of(id) else return
  spot = seating.find_room(comic.panel_at(place), comic.frame_at(place), id, part) else return
  change_speech(edit comic, id, speech => speech.balloons[part].spot = spot)
}

// Ends a balloon after `count` words, and finds room for a linked one that has the rest.
pub fn split(edit comic: Comic, id: Int, part: Int, count: Size) {
  claim comics.differs_only_in(id, old comic, comic)
  claim if old comic.speech(id) is some(before) {
    comic.speech(id) is some(after) and speeches.is_split(before, after, part, count)
  }

  change_speech(edit comic, id, speech => speech.split(part, count))
  seat(edit comic, id, part + 1)
}

pub fn join(edit comic: Comic, id: Int, part: Int) {
  claim comics.differs_only_in(id, old comic, comic)
  claim if old comic.speech(id) is some(before) {
    comic.speech(id) is some(after) and speeches.is_joined(before, after, part)
  }

  change_speech(edit comic, id, speech => speech.join(part))
}

// Adds an empty speech as number `turn` of a panel.
pub fn add_speech(edit comic: Comic, place: Place, turn: Int, id: Int) {
  claim comics.is_same_without(id, old comic, comic)
  claim comic.panel_at(place).speeches.get(turn) is some(added)
    and added.id == id
    and added.text == ""

  speaker = next_speaker(comic, place, turn)
  comic.panel_at(place).speeches.insert(turn, Speech { id, speaker })
}

// Most dialogue goes back and forth, so this is whoever spoke before the latest speaker.
fn next_speaker(comic: Comic, place: Place, turn: Int) -> Text {
  panels = comic.pages[place.page].panels
  earlier =
    panels[..place.panel].flat_map(panel => panel.speeches) + panels[place.panel].speeches[..turn]
  speakers = earlier.map(speech => speech.speaker).filter(name => not name.is_blank())
  latest = speakers.last() else return ""
  speakers.last_where(name => not names.is_same_in_comic(name, latest)) else latest
}

// Makes a speech number `turn` of a panel. Its balloons only move if that's another panel.
pub fn move_speech(edit comic: Comic, id: Int, to: Place, turn: Int) {
  claim comics.is_same_without(id, old comic, comic)
  claim if old comic.speech(id) is some(before) {
    comic.panel_at(to).speeches.get(turn) is some(after)
      and after.id == id
      and after.text == before.text
      and (old comic.place_of(id) != to or after == before)
  }

  claim if old comic.speech(id) is not none
      and old comic.place_of(id) is some(from)
      and from != to {
    every left in comic.panel_at(from).speeches { left.id != id }
  }

  spec start = comic.place_of(id)
  is_leaving = comic.place_of(id) != to
  speech = comic.speech(id) else return
  spec said = speech.text
  comic.remove_speech(id)
  comic.panel_at(to).speeches
    .insert(turn, if is_leaving { Speech { ..speech, tail: none } } else { speech })
  if not is_leaving { return }
  for part in 0..speech.balloons.size {
    invariant comics.is_same_without(id, old comic, comic)
    invariant comic.has_panel(to)
      and comic.pages[to.page].panels[to.panel].speeches.get(turn)?.id == id
    invariant comic.pages[to.page].panels[to.panel].speeches[turn].text == said
    invariant start is some(from)
      and comic.has_panel(from)
      and every left in comic.pages[from.page].panels[from.panel].speeches { left.id != id }

    spec unseated = comic
    seat(edit comic, id, part)
    proof comics.keeps_the_others(id, unseated, comic)
  }
}
