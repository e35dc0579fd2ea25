// The button that strikes out a line or restores it, wherever that line is shown.
import ../dialogs/dialogs
import ../store
import ../words

pub view CorrectButton(position: Size) {
  line = store.room.lines.get(position) else return
  verb = if line.is_struck { "Restore" } else { "Strike out" }

  <button
    type="button"
    class="small ghost"
    aria-label="{verb}: {words.dated(line.entry)}"
    on.click={dialogs.open(:correct(position, line))}
  >
    {verb}
  </button>
}
