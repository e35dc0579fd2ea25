// Changes how long the room's water stays suspect, after showing what that would do.
import ../rules/preview
import ../rules/room { Days }
import ../store
import ../views/effects { Effects }
import ./dialogs
import ./parts { Buttons, FormDialog, Problem }

// `seen` is the number as it was when this opened.
pub view SuspectDaysForm(seen: Days) {
  var typed: Int? = seen

  live days = if @typed is some(number) { Days.of(number) } else { none }
  live effects = if @days is some(days) {
    preview.of_suspect_days(store.room, store.board, seen, days)
  } else {
    none
  }

  live problem: Text? = if @days is none {
    "Water stays suspect for 1 to {room.max_days} days."
  } else if @effects is none {
    "Another tab has changed this number. Cancel to see how it stands now."
  } else {
    none
  }

  <FormDialog
    title="How long water stays suspect"
    intro="The day that water turns suspect is its day 0. The whole logbook is judged by this number, and changing it writes no line."
    on.submit={if @days is some(days) { save(seen, days) }}
  >
    <label>"Days that water stays suspect" <input inputmode="numeric" value={edit @typed}/></label>
    <Problem text={@problem}/>
    if @effects is some(effects) { <Effects preview={effects}/> }
    <Buttons accept="Save" is_ready={@effects is not none}/>
  </FormDialog>
}

// A change that's overtaken has read the newer room, so the form then says why it's refused.
fn save(seen: Days, days: Days) {
  store.change(it => it.set_suspect_days(seen, days)) catch room.Overtaken(_) { return }
  dialogs.close()
}
