// The room, which is kept in this browser, and the board that follows from it.
import json { Json }
import storage
import extra/undo
import ./calendar
import ./rules/board { Board }
import ./rules/checks { Refusal }
import ./rules/logbook { Entry }
import ./rules/room { Room }
import ./rules/sample
import ./unread

pub const key = "quarantine"

pub data Saved { room: Room, is_sample: Bool = false }
pub Saved is Json

// After another tab has saved, Undo would erase its work, so the history is dropped.
live slot = storage.slot(key, sample_saved(), on.outside_change: @history.clear())
var history = undo.History<Saved>.new(max_steps: 100)

pub live room = @slot.value.room
pub live board = Board(@room, calendar.today)
pub live is_sample = @slot.value.is_sample
pub live is_unreadable = @slot.is_unreadable
pub live is_untouched = @slot.found is none and not @slot.is_unreadable
pub live can_undo = @history.can_undo()
pub live can_redo = @history.can_redo()

// A tab that was frozen has missed the other tabs' saves. So this comes before anything that goes
// by the whole room, or saves it.
pub fn catch_up() {
  @slot.read_again()
  unread.gather()
}

task catch_up_when_shown {
  loop {
    catch_up()
    await Window.wait_for(["visibilitychange", "pageshow"])
  }
}

// Changes the newest saved room, as one step that can be undone.
pub fn change<E>(make_change: pure fn(edit Room) fails E) fails E {
  catch_up()
  before = @slot.change(saved => {
    was = copy saved
    make_change(edit saved.room)
    was
  })

  if before != @slot.value { @history.record(before) }
}

pub fn replace_with(saved: Saved) {
  catch_up()
  @history.record(@slot.value)
  @slot.set(saved)
}

// Saves the room that's shown, and keeps no copy of what was there.
pub fn save_afresh() {
  shown = copy @slot.value
  _ = Storage.set(:local, key, none)
  @slot.set(shown)
}

// These return false if there's no step to take.
pub fn step_back() -> Bool {
  catch_up()
  var saved = copy @slot.value
  if not @history.undo(edit saved) { return false }
  @slot.set(saved)
  true
}

pub fn step_forward() -> Bool {
  catch_up()
  var saved = copy @slot.value
  if not @history.redo(edit saved) { return false }
  @slot.set(saved)
  true
}

pub fn write(entry: Entry) fails Refusal {
  today = calendar.today
  change(it => checks.write(edit it, entry, today))
}

pub fn sample_saved() -> Saved {
  Saved { room: sample.sample_room(calendar.today), is_sample: true }
}
