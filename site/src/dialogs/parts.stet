// The pieces that the forms have in common.
import time
import widgets/dialog
import ../calendar
import ../rules/logbook { GroupId, TankId }
import ../store
import ../words
import ./dialogs

// A stray click outside doesn't close it, so that a half-filled form isn't lost.
pub view FormDialog(title: Str, intro: Str, on.submit, children: view()) {
  <dialog.AlertDialog class="form-dialog" aria-label={title} on.close={dialogs.close()}>
    <form on.submit={on.submit()}>
      <hgroup>
        <h2>{title}</h2>
        <p>{intro}</p>
      </hgroup>
      children()
    </form>
  </dialog.AlertDialog>
}

pub view Buttons(accept: Str, is_ready: Bool, children: view()) {
  <footer>
    children()
    <button type="button" on.click={dialogs.close()}>"Cancel"</button>
    <button class="primary" disabled={not is_ready}>{accept}</button>
  </footer>
}

pub view Problem(text: Str?) {
  if text is some(problem) { <p class="alert danger" role="alert">{problem}</p> }
}

pub const no_date = "Enter a full date, in the year 2000 or later."

pub const out_of_ids =
  "This room has run out of numbers for new groups and tanks, so no more can be added."

pub fn overtaken(thing: Str) -> Text {
  "Another tab has changed or removed this {thing}. Cancel to see how it stands now."
}

pub view DateField(label: Str, edit date: time.Date?) {
  <label>
    {label}
    <input type="date" max="{calendar.date_of(calendar.today)}" value={edit @date}/>
  </label>
}

pub view TankField(label: Str, edit tank: TankId?) {
  <label>
    {label}
    <select value={@tank.map(id => Int(id))} on.change={@tank = value.map(id => TankId(id))}>
      <option value="">"Choose a tank"</option>
      for it in store.room.tanks {
        <option value={Int(it.id)}>{words.tank_with_groups(it.id)}</option>
      }
    </select>
  </label>
}

pub view GroupField(edit group: GroupId?) {
  <label>
    "Group"
    <select value={@group.map(id => Int(id))} on.change={@group = value.map(id => GroupId(id))}>
      <option value="">"Choose a group"</option>
      for it in store.board.statuses
          .sorted_by(status => not status.is_in_quarantine())
          .map(status => status.group) {
        <option value={Int(it.id)}>
          "{it.details.name} (arrived {calendar.short(it.details.arrived)})"
        </option>
      }
    </select>
  </label>
}
