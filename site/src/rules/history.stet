// What Undo and Redo bring back. Each step is a whole comic, with its words and its positions.
import extra/undo
import ./comics { Comic }
import ./handles { Handle }

const most_steps = 200

// Small changes that follow each other closely, and that are undone together.
pub type Burst = nudging(Handle) | typing(id: Int) | naming(id: Int) | sizing(id: Int) | titling

pub type History { steps: undo.History<Comic>, burst: Burst? = none }
  claim @steps.max_steps == most_steps

  // A change that goes on with a burst adds no step, so the burst has to have one already.
  claim @burst is none or (@steps.can_undo() and not @steps.can_redo())

pub fn History.new() -> History {
  claim not result.can_undo() and not result.can_redo()

  History { steps: undo.History<Comic>.new(most_steps) }
}

pub fn History.can_undo(self) -> Bool { @steps.can_undo() }
pub fn History.can_redo(self) -> Bool { @steps.can_redo() }

// Notes that the comic is changing, and is `before` until then.
pub fn History.record(edit self, before: Comic, part_of: Burst?) {
  claim @can_undo() and not @can_redo()

  if part_of is none or part_of != @burst { @steps.record(before) }
  @burst = part_of
}

pub fn History.end_burst(edit self) { @burst = none }

pub fn History.undo(edit self, edit comic: Comic) -> Bool {
  claim result == old @can_undo() and (result or comic == old comic)

  @burst = none
  @steps.undo(edit comic)
}

pub fn History.redo(edit self, edit comic: Comic) -> Bool {
  claim result == old @can_redo() and (result or comic == old comic)

  @steps.redo(edit comic)
}

// Nothing calls the functions below. Each states a rule about several calls, for every history.

// Undo brings back the very comic that a change replaced, and Redo the one that it made.
pub fn a_change_is_undone(take history: History, before: Comic, after: Comic) -> Bool {
  claim result

  history.record(before, none)
  goes_back_and_forth(history, before, after)
}

// A burst is undone to where it began, however many changes it had.
pub fn a_burst_is_undone_whole(
  take history: History,
  burst: Burst,
  before: Comic,
  drafts: [Comic],
  after: Comic,
) -> Bool {
  claim result

  if history.burst == burst { history.end_burst() }
  history.record(before, burst)
  for draft in drafts { history.record(draft, burst) }

  goes_back_and_forth(history, before, after)
}

// A change doesn't disturb the step before it.
pub fn two_changes_are_undone_in_turn(
  take history: History,
  first: Comic,
  second: Comic,
  take comic: Comic,
) -> Bool {
  claim result

  history.record(first, none)
  history.record(second, none)
  history.undo(edit comic) and comic == second and history.undo(edit comic) and comic == first
}

// Redo reverses Undo, however far back that has gone.
pub fn redo_reverses_undo(take history: History, shown: Comic) -> Bool {
  claim result

  var comic = copy shown
  not history.undo(edit comic) or (history.redo(edit comic) and comic == shown)
}

fn goes_back_and_forth(take history: History, before: Comic, after: Comic) -> Bool {
  var comic = copy after
  history.undo(edit comic) and comic == before and history.redo(edit comic) and comic == after
}
