// What happens when a card is dragged somewhere, or its button is pressed.
import widgets/toasts
import ./calendar
import ./dialogs/dialogs
import ./logging
import ./rules/board { Stage }
import ./rules/logbook { Entry, GroupId, TankId }
import ./store
import ./words

// `before` is the card that it was dropped just ahead of.
pub fn drop_in_stage(id: GroupId, stage: Stage, before: GroupId?) {
  status = store.board.status(id) else return
  if status.stage() == stage { return store.change(room => room.reorder(id, before)) }
  match stage {
    :arrival => toasts.show(
      "They've been in a tank already. If that was a mistake, strike it out in the logbook.",
      kind: :warning,
    )
    :observation => dialogs.open(:choose_tank(id, none))
    :cleared => clear(id)
  }
}

// The move still has to be confirmed, which is also the chance to date it back.
pub fn drop_in_tank(id: GroupId, tank: TankId) {
  if store.board.layout.tanks.get(id) != tank { dialogs.open(:choose_tank(id, tank)) }
}

// The next card moves up under the pointer, where the second half of a double click would clear it.
pub action clear_by_button(id: GroupId) {
  skip if running

  clear(id)
  await sleep(500ms)
}

pub fn clear(id: GroupId) {
  calendar.refresh()
  status = store.board.status(id) else return
  if not status.can_be_cleared(calendar.today) {
    return toasts.show(words.why_not_cleared(status), kind: :warning)
  }

  logging.save(Entry { day: calendar.today, event: :cleared(id) })
}
