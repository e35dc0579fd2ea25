// The page's title, and the buttons and keys that work on every screen.
import icons { Icon }
import locale
import widgets/menus
import widgets/shortcuts { Command }
import widgets/toasts
import ../calendar
import ../dialogs/backups
import ../dialogs/dialogs
import ../store
import ../unread
import ./card { Portrait }

pub type Action = arrival | illness | net | water | undo | redo

pub const commands: List<Command<Action>> = [
  Command { id: :arrival, label: "New arrival", keys: "a" },
  Command { id: :illness, label: "Report illness", keys: "i" },
  Command { id: :net, label: "Borrowed net", keys: "n" },
  Command { id: :water, label: "Shared water", keys: "w" },
  Command { id: :undo, label: "Undo", keys: "mod+z" },
  Command { id: :redo, label: "Redo", keys: "mod+shift+z" },
]

pub fn run(action: Action) {
  match action {
    :arrival => dialogs.open(:group(none))
    :illness => dialogs.open(:illness(none))
    :net => dialogs.open(:net(none))
    :water => dialogs.open(:plumbing(none))
    :undo => if store.step_back() { toasts.show("The last change was undone.") }
    :redo => if store.step_forward() { toasts.show("The change was made again.") }
  }
}

pub view Masthead() {
  <header class="masthead">
    <Portrait kind={:fish}/>
    <hgroup>
      <h1>"Quarantine Board"</h1>
      <p>{locale.date(calendar.date_of(calendar.today), :full)}</p>
    </hgroup>
    <div class="tools">
      <button
        class="icon ghost"
        aria-label="Undo"
        data-tip="Undo"
        disabled={not store.can_undo}
        on.click={run(:undo)}
      >
        <Icon name={icons.undo_2}/>
      </button>
      <button
        class="icon ghost"
        aria-label="Redo"
        data-tip="Redo"
        disabled={not store.can_redo}
        on.click={run(:redo)}
      >
        <Icon name={icons.redo_2}/>
      </button>
      <menus.Menu class="icon ghost" aria-label="More">
        view label() { <Icon name={icons.ellipsis}/> }
        <menus.MenuItem on.click={dialogs.open(:help)}>"How the clocks work"</menus.MenuItem>
        <menus.MenuItem on.click={dialogs.open(:suspect_days(store.room.suspect_days))}>
          "How long water stays suspect"
        </menus.MenuItem>
        <menus.MenuItem on.click={backups.download()}>"Save a copy"</menus.MenuItem>
        <menus.MenuItem on.click={dialogs.open(:open_file)}>"Open a saved copy"</menus.MenuItem>
        <menus.MenuItem on.click={backups.start_over(false)}>"Start an empty room"</menus.MenuItem>
        <menus.MenuItem on.click={backups.start_over(true)}>"Load the sample room"</menus.MenuItem>
      </menus.Menu>
    </div>
    <div class="entries">
      <button on.click={run(:water)}><Icon name={icons.droplets}/>"Shared water"</button>
      <button on.click={run(:net)}><Icon name={icons.arrow_right_left}/>"Borrowed net"</button>
      <button on.click={run(:illness)}><Icon name={icons.thermometer}/>"Report illness"</button>
      <button class="primary" on.click={run(:arrival)}>
        <Icon name={icons.plus}/>"New arrival"
      </button>
    </div>
  </header>
}

pub view Notice() {
  if not unread.texts.is_empty() {
    <UnreadWarning/>
  } else if store.is_sample {
    <p class="sample">
      "This is a sample room. "
      <button class="link" on.click={dialogs.open(:help)}>"See how it works"</button>
      " or "
      <button class="link" on.click={backups.start_over(false)}>"start your own"</button>
      "."
    </p>
  }
}

view UnreadWarning() {
  <div class="alert danger" role="alert">
    <p>
      if store.is_sample {
        "A room that was saved in this browser can't be read, and this is the sample room. Open a saved copy if you have one."
      } else {
        "A room that was saved in this browser before this one can't be read."
      }
    </p>
    <div class="toolbar">
      for at, text in unread.texts key at {
        <button class="small" on.click={backups.download_unread(text)}>
          if unread.texts.size == 1 { "Save the unread text" } else { "Save unread text {at + 1}" }
        </button>
      }
      <button class="small" on.click={backups.dismiss_unread()}>"Dismiss the warning"</button>
    </div>
  </div>
}
