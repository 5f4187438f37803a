// Chooses a balloon's line breaks, and splits or joins it.
import icons { Icon }
import ../editor
import ../proof/letters
import ../rules/edits
import ../rules/names
import ../rules/sentences
import ../rules/speeches { Speech }
import ../rules/stacks { Stack }
import ../rules/words { Word }
import ./emphasis { Emphasized }

pub view BalloonControls(speech: Speech, part: Int) {
  live said = speech.words_by_balloon()[part]
  live count = speech.balloons.size

  fn restack(breaks: [Int]) {
    editor.change(it => edits.restack(edit it, speech.id, part, breaks))
  }

  fn join(first: Int) {
    editor.change(it => edits.join(edit it, speech.id, first))
    editor.select(:balloon(speech.id, first))
  }

  fn release_tail() { editor.change(it => edits.release_tail(edit it, speech.id)) }

  <h2 class="heading">
    "{names.display_name(speech.speaker)}’s balloon"
    if @count > 1 { ", {part + 1} of {@count}" }
  </h2>
  if @said.is_empty() {
    <p class="caption">"It appears as soon as its line has a word."</p>
    return
  }
  <h3 class="kicker">"Line breaks"</h3>
  <Shapes said={@said} current={speech.balloons[part].stack(@said)} on.choose={restack(value)}/>
  if @said.size > 1 {
    <h3 class="kicker">"Split after a word"</h3>
    <Splitter
      said={@said}
      on.split={editor.change(it => edits.split(edit it, speech.id, part, value))}
    />
  }
  <div class="buttons">
    if part > 0 {
      <button class="small" on.click={join(part - 1)}>
        <Icon name={icons.merge}/>"Join to previous"
      </button>
    }
    if part + 1 < @count {
      <button class="small" on.click={join(part)}><Icon name={icons.merge}/>"Join to next"</button>
    }
    if speech.tail is not none and speech.voice.has_tail {
      <button class="small" on.click={release_tail()}>
        <Icon name={icons.locate}/>"Aim tail at speaker"
      </button>
    }
  </div>
}

// The shapes share one scale, so that their sizes can be compared.
view Shapes(said: List<Word>, current: Stack, on.choose: List<Int>) {
  live alternatives = stacks.alternatives(said)
  live offered = if @alternatives.has(current) { @alternatives } else { @alternatives + [current] }
  live across = max(@offered.map(stack => stack.half_width).max() else 0, 90) + 4
  live down = (@offered.map(stack => stack.half_height).max() else 0) + 4

  <div class="shapes">
    for at, stack in @offered key at {
      <button
        class="plain shape"
        aria-label={stack.lines.map(line => words.plain_text(line)).join(" / ")}
        aria-pressed={stack == current}
        on.click={on.choose(stack.breaks)}
      >
        <svg viewBox="{-@across} {-@down} {2 * @across} {2 * @down}" aria-hidden="true">
          <ellipse rx={stack.half_width} ry={stack.half_height}/>
          <letters.Lines lines={stack.lines}/>
        </svg>
        {stack.lines.size.with_noun("line", "lines")}
      </button>
    }
  </div>
}

view Splitter(said: List<Word>, on.split: Size) {
  <p class="splitter">
    for at, word in said key at {
      if at + 1 == said.size {
        <span><Emphasized word={word}/></span>
      } else {
        <button
          class="plain"
          class.pause={sentences.may_end_at(word)}
          aria-label="Split after word {at + 1}, {word.text()}"
          on.click={on.split(at + 1)}
        >
          <Emphasized word={word}/>
        </button>
      }
    }
  </p>
}
