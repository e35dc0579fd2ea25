// The room, which is kept in this browser, and the board that follows from it.
import json { Json }
import storage
import ./calendar
import ./rules/board { Board }
import ./rules/room { Room }
import ./rules/sample

pub data Saved { room: Room, is_sample: Bool = false }
pub Saved is Json

live slot = storage.slot("quarantine", sample_saved())

pub live room = @slot.value.room
pub live board = Board(@room, calendar.today)

fn sample_saved() -> Saved {
  Saved { room: sample.sample_room(calendar.today), is_sample: true }
}
