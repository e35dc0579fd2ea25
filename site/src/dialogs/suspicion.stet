// Shows until when a tank's water is suspect, and the chain of contacts that made it so.
import widgets/dialog
import ../calendar
import ../rules/logbook { TankId }
import ../rules/telling
import ../rules/water_reasons
import ../store
import ../views/chain { Chain }
import ../words
import ./dialogs

pub view Suspicion(tank: TankId) {
  live water = store.board.layout.water_in(tank)
  live title = words.host(:tank(tank))
  live has_sick_group = store.board.statuses.any(
    it => it.is_sick and store.board.layout.water_of(it.group.id) == @water
  )

  <dialog.Dialog class="form-dialog" aria-label={@title} on.close={dialogs.close()}>
    <form on.submit={dialogs.open(:disinfection(@water))}>
      <hgroup>
        <h2 tabindex="-1" autofocus>{@title}</h2>
        <p class="outlook">
          match store.board.clean_day(tank) {
            none => "It's clean."
            some(day)
              if @has_sick_group => "Suspect. {words.clean_on(day)} at the earliest, since a sick group restarts its count each day."
            some(
              day
            ) => "Suspect. {words.clean_on(day)}, or once it's disinfected with no animals on it."
          }
        </p>
      </hgroup>
      if water_reasons.latest_cause(store.board.record, tank) is some(cause) {
        <Chain last={cause}>"Why its count runs from {calendar.short(cause.time.day)}"</Chain>
        if telling.water_of(store.board.record, cause) is some(then) and then != @water {
          <p class="muted">"{words.tank(tank)} kept that count when its plumbing changed."</p>
        }
      }
      <footer>
        <button type="button" on.click={dialogs.close()}>"Close"</button>
        <button class="primary">"Log a disinfection"</button>
      </footer>
    </form>
  </dialog.Dialog>
}
