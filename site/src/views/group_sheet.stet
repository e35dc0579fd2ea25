// All about one group: its clock, the chain of contacts that set it, and its lines in the logbook.
import icons { Icon }
import widgets/dialog
import ../calendar
import ../dialogs/dialogs
import ../moves
import ../rules/board { Status }
import ../rules/logbook { GroupId, Line }
import ../rules/reasons
import ../store
import ../words
import ./card { Badge, Clock, Portrait }
import ./chain { Chain }
import ./correct_button { CorrectButton }

var inspected: GroupId? = none

pub fn inspect(id: GroupId) { @inspected = id }

// If its group is removed, the sheet stays shut even when Undo brings the group back.
task forget_removed_group {
  run while @inspected is some(id) and store.room.group(id) is none

  @inspected = none
}

pub view GroupSheet() {
  status = store.board.status(@inspected else return) else return
  details = status.group.details

  <dialog.Sheet class="sheet" side={:right} aria-label={details.name} on.close={@inspected = none}>
    <header>
      <Portrait kind={details.kind}/>
      <hgroup>
        <h2>{details.name} " " <Badge status={status}/></h2>
        <p>
          "×{details.count} · {words.place(status)} · arrived {calendar.short(details.arrived)}"
        </p>
      </hgroup>
      <button class="icon ghost" aria-label="Close" on.click={@inspected = none}>
        <Icon name={icons.x}/>
      </button>
    </header>
    if reasons.warning(store.board.record, status) is some(warning) {
      <p class="alert danger">
        if status.has_left_a_risk {
          <span><strong>{words.at_risk}</strong> ". {words.warning(warning)}"</span>
        } else {
          {words.warning(warning)}
        }
      </p>
    }
    if status.is_in_quarantine() { <Clock status={status}/> }
    <Actions status={status}/>
    if reasons.latest_cause(store.board.record, status.group.id) is some(cause) {
      <Chain last={cause}>
        if status.standing is :recalled(_) {
          "Why they're recalled"
        } else {
          "Why their clock runs from {calendar.short(cause.time.day)}"
        }
      </Chain>
    }
    <History id={status.group.id}/>
  </dialog.Sheet>
}

view Actions(status: Status) {
  live id = status.group.id

  <div class="toolbar">
    if status.can_be_cleared(calendar.today) {
      <button class="primary" on.click={moves.clear(@id)}>"Clear them"</button>
    }
    if status.standing is :observed(_) {
      <button on.click={dialogs.open(:clearance(@id))}>"Log an earlier clearance"</button>
    }
    // Even a lost group may have an earlier move that comes to light.
    <button on.click={dialogs.open(:choose_tank(@id, none))}>"Move to a tank"</button>
    if not status.is_sick {
      <button on.click={dialogs.open(:illness(@id))}>"They fell sick"</button>
    }
    if store.board.record.spells.any(spell => spell.group == @id) {
      <button on.click={dialogs.open(:recovery(@id))}>"Log a recovery"</button>
    }
    <button class="ghost" on.click={dialogs.open(:group(status.group))}>"Edit"</button>
    if not store.room.mentions_group(@id) {
      <button class="ghost" on.click={remove(@id)}>"Remove"</button>
    } else if status.standing is not :gone(_) {
      <button class="ghost" on.click={dialogs.open(:loss(@id))}>"Lost or sent away"</button>
    }
  </div>
}

fn remove(id: GroupId) { store.change(room => room.remove_group(id)) }

view History(id: GroupId) {
  live positions = lines_about(store.room.lines, id)

  if @positions.is_empty() { return }
  <section class="listing">
    <h3>"In the logbook"</h3>
    <ul class="history">
      for position in @positions {
        line = store.room.lines[position]
        <li>
          <div>
            if line.is_struck {
              <del>{words.dated(line.entry)}</del>
            } else {
              <span>{words.dated(line.entry)}</span>
            }
            if not line.entry.note.is_empty() { <small>{line.entry.note}</small> }
          </div>
          <CorrectButton position={position}/>
        </li>
      }
    </ul>
  </section>
}

fn lines_about(lines: [Line], id: GroupId) -> List<Size> {
  var positions = List<Size>()
  for position, line in lines {
    if line.entry.event.group() == id { positions.push(position) }
  }

  positions.sorted_by(position => lines[position].entry.day)
}
