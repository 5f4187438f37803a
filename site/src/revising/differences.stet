// Every difference that a revision makes, under its page and panel.
import ../rules/fixed_cuts
import ../rules/names
import ../rules/preview { Change, Fate, LineEntry, PageEntry, PanelEntry, Preview }
import ../rules/speeches { Speech }
import ../rules/words { Word }
import ../sidebar/emphasis { Emphasized }

// `on.toggle` sends the line that the script offers.
pub view Differences(shown: Preview, on.toggle: Speech) {
  if shown.title is some(title) {
    <section class="page">
      <h3>"Title"</h3>
      <p class="words"><MarkedText change={title}/></p>
    </section>
  }
  if shown.pages.any(page => page.fate is :reordered(_, _)) {
    <p class="note">"The pages are reordered."</p>
  }
  for page in shown.pages {
    <PageDifferences page={page} on.toggle={on.toggle(value)}/>
  }
}

view PageDifferences(page: PageEntry, on.toggle: Speech) {
  <section class="page">
    <h3>{heading("Page", page.fate)}</h3>
    if page.panels.any(panel => panel.fate is :reordered(_, _)) {
      <p class="note">"Page {number(page.fate)} is reordered."</p>
    }
    if page.layout is some(layout) {
      <p class="note">"Its layout goes from {layout.before.label} to {layout.after.label}."</p>
    }
    for panel in page.panels {
      <PanelDifferences panel={panel} page={number(page.fate)} on.toggle={on.toggle(value)}/>
    }
  </section>
}

view PanelDifferences(panel: PanelEntry, page: Int, on.toggle: Speech) {
  <section class="panel">
    <h4>{heading("Panel", panel.fate)}</h4>
    if panel.description is some(description) {
      <p class="description"><MarkedText change={description}/></p>
    }
    if panel.faces_lost > 0 {
      <p class="note">"{panel.faces_lost.with_noun("face", "faces")} would go with it."</p>
    }
    if panel.lines.any(line => line.fate is :reordered(_, _)) {
      <p class="note">"Panel {number(panel.fate)} is reordered."</p>
    }
    for line in panel.lines {
      if line.change() is some(change) {
        <label class="line" class.unticked={not line.is_ticked}>
          <span class="fate">
            <input
              type="checkbox"
              aria-label="Change line {number(line.fate)} of page {page}, panel {number(panel.fate)}"
              checked={line.is_ticked}
              on.change={on.toggle(change.after)}
            />
            {if line.is_ticked { "Changed" } else { "Kept" }}
          </span>
          <LineDifferences line={line}/>
        </label>
      } else {
        <div class="line">
          <span class="fate">{label_of(line.fate)}</span>
          <LineDifferences line={line}/>
        </div>
      }
    }
    // This comes last, so that no box moves when a tick makes it come or go.
    if panel.crowding is some(percent) {
      <p class="note">"Crowding goes from {percent.before}% to {percent.after}%."</p>
    }
  </section>
}

view LineDifferences(line: LineEntry) {
  <span>
    <span class="words">
      <span class="speaker">
        <Marked before={name_in(line.mine)} after={name_in(line.offered)}/>
      </span>
      <Marked before={line.mine?.words() else []} after={line.offered?.words() else []}/>
    </span>
    if voices(line) is some(change) {
      <span class="note">"Voice: "<MarkedText change={change}/></span>
    }
    for remark in remarks(line) { <span class="note">{remark}</span> }
  </span>
}

view MarkedText(change: Change<Text>) {
  <Marked before={preview.unlettered(change.before)} after={preview.unlettered(change.after)}/>
}

view Marked(before: [Word], after: [Word]) {
  for at, passage in preview.passages(before, after) key at {
    match passage.kind {
      :removed => <del><Phrase said={passage.said}/></del>
      :added => <ins><Phrase said={passage.said}/></ins>
      else => <Phrase said={passage.said}/>
    }
    " "
  }
}

view Phrase(said: [Word]) {
  for at, word in said key at {
    if at > 0 { " " }
    <Emphasized word={word}/>
  }
}

// What's removed goes by its old number, and all else by its new one.
fn number(fate: Fate) -> Int {
  match fate {
    :removed(at) | :added(at) | :stays(_, at) | :reordered(_, at) => at + 1
  }
}

fn heading(noun: Str, fate: Fate) -> Text {
  name = "{noun} {number(fate)}"
  match fate {
    :added(_) => "{name} is new"
    :removed(_) => "{name} would go"
    :stays(was, now) => if was == now {
      name
    } else {
      "{name}, which was {noun.lower_ascii()} {was + 1}"
    }
    :reordered(was, _) => "{name}, moved from {noun.lower_ascii()} {was + 1}"
  }
}

table label_of(fate: Fate) -> Str {
  :added(_)   => "New"
  :removed(_) => "Removed"
  else        => "Moved"
}

fn name_in(speech: Speech?) -> List<Word> {
  preview.unlettered(names.display_name((speech else return []).speaker))
}

// A new line's voice is only worth a mention if it isn't plain speech.
fn voices(line: LineEntry) -> Change<Text>? {
  voice = try line.offered?.voice
  if voice == (line.mine?.voice else :spoken) { return none }
  Change { before: line.mine?.voice.label else "", after: voice.label }
}

// What happens to a line's turn and its staging.
fn remarks(line: LineEntry) -> List<Text> {
  var found = List<Text>()
  if line.fate is :reordered(was, now) { found.push("Line {was + 1} becomes line {now + 1}.") }
  Change { before, after } = line.change() else return found
  if not line.is_ticked { return found + ["It stays as you have it."] }
  emptied = before.balloons.size - after.balloons.size
  if emptied > 0 {
    found.push("It loses {emptied.with_noun("balloon", "balloons")}.")
  }

  if before.tail != after.tail { found.push("Its tail is no longer aimed.") }
  if fixed_cuts.struck_in(before) != fixed_cuts.struck_in(after) {
    found.push("Its fixed cuts are dropped.")
  }

  found
}
