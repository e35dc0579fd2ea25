// The room, which is kept in this browser, and the board that follows from it.
import json { Json }
import storage
import ./calendar
import ./rules/board { Board }
import ./rules/checks { Refusal }
import ./rules/logbook { Entry }
import ./rules/room { Room }
import ./rules/sample

pub data Saved { room: Room, is_sample: Bool = false }
pub Saved is Json

live slot = storage.slot("quarantine", sample_saved())

pub live room = @slot.value.room
pub live board = Board(@room, calendar.today)

// Every change to the room goes through here.
pub fn change<E>(make_change: pure fn(edit Room) fails E) fails E {
  @slot.change(saved => make_change(edit saved.room))
}

pub fn write(entry: Entry) fails Refusal {
  today = calendar.today
  change(it => checks.write(edit it, entry, today))
}

fn sample_saved() -> Saved {
  Saved { room: sample.sample_room(calendar.today), is_sample: true }
}
