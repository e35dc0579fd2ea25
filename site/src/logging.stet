// Writes a line in the logbook for the person, from a form, a button or a drag.
import widgets/toasts
import ./dialogs/dialogs
import ./rules/logbook { Entry }
import ./store
import ./words

// The entry is checked again as it's written, since another tab may have changed the room.
pub fn save(entry: Entry) {
  store.write(entry) catch refusal { return toasts.show(words.refusal(refusal), kind: :error) }
  dialogs.close()
  toasts.show("{words.event(entry.event)}.", kind: :success)
}
