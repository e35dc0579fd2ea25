// The rules, in a technician's words.
import widgets/dialog
import widgets/shortcuts
import ../views/masthead
import ./dialogs

const rules: List<(Str, Str)> = [
  (
    "A clock starts in a tank.",
    "A group can be cleared once its full days have passed since its latest exposure. The day of the exposure is day 0.",
  ),
  (
    "New company restarts it.",
    "When two groups begin to share a tank or a loop, both start again, even if nobody is sick. So do any tankmates that either one rejoins that day.",
  ),
  (
    "Illness travels forward.",
    "A sick group exposes everyone on its water each day. Until an exposed group has served its days, it passes that on by any net or new company.",
  ),
  (
    "A net goes one way.",
    "It links all the water of one tank to all the water of the other, for the whole of that day, and carries nothing while they share water. Moves and disinfections on one day count in the order that they were logged.",
  ),
  (
    "Illness outlasts its animals.",
    "A loop, or a tank on its own, turns suspect when a group on it is sick or exposed, a carrier comes to it, a net comes from suspect water or a carrier, or it's joined to suspect water. That's its day 0. It's clean on day 21, or on the day that you set in the ⋯ menu. A tank that leaves a loop keeps the loop's count.",
  ),
  (
    "Suspect water exposes whoever meets it.",
    "That's a group that comes onto it, or whose water is joined to it or gets a net from it. Groups that stay on it aren't exposed again, and can be cleared. A move within one loop exposes nobody.",
  ),
  (
    "Disinfecting makes it clean.",
    "Log that from the menu under a tank's name, for a whole loop or a tank on its own water, with no animals on it. It undoes no earlier exposure. If later news shows animals there, or that tank on a loop, it doesn't count.",
  ),
  (
    "Late news counts.",
    "Give an entry the day that it really happened. If it shows that a group was cleared too soon, that group is recalled. Its clock starts again when it's back in a tank.",
  ),
  (
    "A clearance can be logged late.",
    "Press the group's name, and then Log an earlier clearance. They leave their tank after that day's other moves, so nothing that reached it since counts against them. They must have no later move. If their days weren't complete by then, they're recalled, and the form says so first. To mend the date, strike the line out and log it again.",
  ),
  (
    "Clearing today needs the days complete.",
    "That goes for the buttons, the form and dragging. A dragged card is only cleared if you let go over the Cleared column.",
  ),
  (
    "A recovery ends any illness dated before it.",
    "The form warns you if one would. Report a new illness from the day of that recovery on.",
  ),
  (
    "Mistakes leave no trace.",
    "Strike a line out in the logbook, and the board is as if it had never been entered.",
  ),
]

pub view Help() {
  <dialog.Dialog class="form-dialog" aria-label="How the clocks work" on.close={dialogs.close()}>
    <form on.submit={dialogs.close()}>
      <h2 tabindex="-1" autofocus>"How the clocks work"</h2>
      for _, (rule, detail) in rules key rule { <p><strong>{rule}</strong> " {detail}"</p> }
      <h3>"Keys"</h3>
      <shortcuts.Sheet commands={masthead.commands}/>
      <footer><button class="primary">"Close"</button></footer>
    </form>
  </dialog.Dialog>
}
