// One line of the script, with its speaker and its words.
import icons { Icon }
import unicode
import widgets/combobox { Combobox }
import ../editor
import ../rules/comics { Place }
import ../rules/edits
import ../rules/layouts { Spot }
import ../rules/names
import ../rules/speeches { Speech, Voice }
import ../rules/typing { Run }

pub fn add_line(place: Place, turn: Int) {
  id = editor.comic.unused_id()
  if not editor.change(it => edits.add_speech(edit it, place, turn, id)) { return }
  Window.focus(if editor.comic.speech(id)?.speaker == "" { "speaker-{id}" } else { "words-{id}" })
}

pub view SpeechRow(speech: Speech, place: Place, turn: Int) {
  // While a speech is first typed, its balloon keeps looking for room as it grows. This is the
  // place that it last found, until the field is left.
  var seat: Spot? = none
  var typing_run: Run? = none

  live name = "line {turn + 1} of panel {place.panel + 1}"
  live is_selected = editor.selected?.owner() == speech.id

  task stay_in_sight {
    run while @is_selected

    Window.scroll_into_view("speech-{speech.id}")
  }

  fn rewrite(text: Str, caret: Int?) {
    needs_seat = speech.is_unplaced() or @seat == speech.balloons[0].spot
    editor.change(it => {
      @typing_run = edits.rewrite(edit it, speech.id, text, caret: caret, earlier: @typing_run)
      if needs_seat { edits.seat(edit it, speech.id, 0) }
    }, part_of: :typing(speech.id))

    if needs_seat { @seat = editor.comic.speech(speech.id)?.balloons[0].spot }
  }

  fn rename(speaker: Str) {
    editor.change(it => edits.set_speaker(edit it, speech.id, speaker), part_of: :naming(speech.id))
  }

  fn set_voice(voice: Voice) {
    editor.change(it => edits.set_voice(edit it, speech.id, voice))
  }

  <div
    id="speech-{speech.id}"
    class="speech-row"
    class.selected={@is_selected}
    on.focusin={if not @is_selected { editor.select(:balloon(speech.id, 0)) }}
  >
    <form class="cue" on.submit={Window.focus("words-{speech.id}")}>
      <NameField
        id="speaker-{speech.id}"
        label="Speaker of {@name}"
        name={speech.speaker}
        on.rename={rename(value)}
      />
      if speech.is_revised { <span class="revised">"Revised"</span> }
      <select
        aria-label="Voice of {@name}"
        class.usual={speech.voice == :spoken}
        value={speech.voice}
        on.change={set_voice(value)}
      >
        for voice in Voice.all { <option value={voice.name}>{voice.label}</option> }
      </select>
    </form>
    <textarea
      id="words-{speech.id}"
      rows="1"
      aria-label="Words of {@name}"
      placeholder="What they say"
      value={speech.text}
      on.input={rewrite(value, event.selection?.1)}
      on.blur={(@seat, @typing_run) = (none, none)}
      on.keydown.enter.prevent={if not speech.text.is_blank() { add_line(place, turn + 1) }}
    ></textarea>
    <button
      class="ghost icon small delete"
      aria-label="Delete {@name}"
      data-tip="Delete this line"
      on.click={editor.change(it => it.remove_speech(speech.id))}
    >
      <Icon name={icons.x}/>
    </button>
  </div>
}

// A field for someone's name, which offers the rest of the cast.
pub view NameField(id: HtmlName, label: Str, name: Str, on.rename: Text) {
  var is_typing = false

  live others = editor.cast.filter(known => not names.is_same_in_comic(known, name))
  live matches = @others.filter(known => unicode.lower(known).starts_with(unicode.lower(name)))

  <Combobox
    id={id}
    aria-label={label}
    placeholder="Name"
    text={name}
    options={if @is_typing { @matches } else { @others }}
    on.focus={@is_typing = false}
    on.input={
      @is_typing = true
      on.rename(value)
    }
    on.pick={on.rename(value)}
  >
    view row(known) { {known} }
  </Combobox>
}
