// The comic that's open, its history, and what's selected in it. Every change goes through
// `change`, which saves it and makes it a step that can be undone.
import storage
import widgets/toasts
import ./rules/comics { Comic, Page }
import ./rules/geometry { Point }
import ./rules/handles { Handle }
import ./rules/history { Burst, History }
import ./rules/lettering
import ./rules/sample

const burst_pause = 2s

live store = storage.slot(
  "comic",
  sample.story(),
  from_text: comics.from_json,
  on.outside_change: forget_history(),
)

var steps = History()
var wanted_page = 0

// Where the thing that's being dragged has got to. The comic doesn't change until it's dropped.
var carried: (Handle, Point)? = none

pub var selected: Handle? = none

pub live comic = @store.value
pub live cast = @comic.cast()
pub live is_save_unreadable = @store.is_unreadable
pub live can_undo = @steps.can_undo()
pub live can_redo = @steps.can_redo()
pub live page_index = min(@wanted_page, @comic.pages.size - 1)
pub live page = @comic.pages[@page_index]
pub live scenes = lettering.letter_page(with_carried(@page, @carried))

fn with_carried(take shown: Page, load: (Handle, Point)?) -> Page {
  if load is some((handle, point)) { handles.move(edit shown, handle, point) }
  shown
}

pub fn show_page(index: Int) {
  if index != @page_index { (@selected, @carried) = (none, none) }
  @wanted_page = index
}

pub fn select(handle: Handle?) { @selected = handle }

// A control takes its positions and ids from the comic on the screen. So if another tab has saved
// since, this shows that tab's comic, changes nothing and returns false.
pub fn change(make_change: fn(edit Comic), part_of: Burst? = none) -> ignorable Bool {
  var changed = copy @comic
  @store.read_again()
  if @comic != changed {
    toasts.show("Another tab had changed the comic. Look it over, and try again.", kind: :error)
    return false
  }

  make_change(edit changed)
  if changed == @comic { return true }
  if not changed.has_sound_ids() {
    panic("this comic couldn't be read again, so it isn't saved")
  }

  @steps.record(@comic, part_of)
  @carried = none
  @store.set(changed)
  end_burst_after_pause()
  true
}

action end_burst_after_pause() {
  restart if running

  await sleep(burst_pause)
  @steps.end_burst()
}

pub fn undo_step() {
  @store.read_again()
  var restored = copy @comic
  if @steps.undo(edit restored) { restore(restored) }
}

pub fn redo_step() {
  @store.read_again()
  var restored = copy @comic
  if @steps.redo(edit restored) { restore(restored) }
}

// This turns to the page that changes, so that nothing is undone out of sight.
fn restore(restored: Comic) {
  @carried = none
  if comics.first_changed_page(@comic, restored) is some(index) { show_page(index) }
  @store.set(restored)
}

// Undo would otherwise erase what another tab has just saved.
fn forget_history() {
  @steps = History()
  @carried = none
}

pub fn pick_up(handle: Handle) {
  @carried = handle.position(@scenes).map(point => (handle, point))
}

pub fn carry_to(point: Point) {
  if @carried is some((handle, _)) { @carried = (handle, point) }
}

pub fn put_back() { @carried = none }

pub fn put_down() {
  if @carried.take() is some((handle, point)) { move(handle, point, none) }
}

pub fn nudge(handle: Handle, dx: Int, dy: Int) {
  from = handle.position(@scenes) else return
  move(handle, from.shifted(dx, dy), :nudging(handle))
}

fn move(handle: Handle, to: Point, part_of: Burst?) {
  index = @page_index
  change(it => handles.move(edit it.pages[index], handle, to), part_of: part_of)
}
