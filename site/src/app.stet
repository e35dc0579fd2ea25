// A board that moves sea creatures toward release from quarantine.
import icons { Icon }
import locale
import widgets/tabs
import widgets/toasts
import widgets/tooltips
import ./calendar
import ./dialogs/dialogs
import ./views/board_screen { BoardScreen }
import ./views/card { Portrait }
import ./views/group_sheet { GroupSheet }
import ./views/log_table { LogTable }
import ./views/timeline_screen { TimelineScreen }

table Screen | label: Str {
  board      | "Board"
  timeline   | "Timeline"
  logbook    | "Logbook"
}

var screen = Screen.board

view Page() {
  <div class="app">
    <header class="masthead">
      <Portrait kind={:fish}/>
      <hgroup>
        <h1>"Quarantine Board"</h1>
        <p>{locale.date(calendar.date_of(calendar.today), :full)}</p>
      </hgroup>
      <div class="toolbar">
        <button on.click={dialogs.open(:plumbing(none))}>
          <Icon name={icons.droplets}/>"Shared water"
        </button>
        <button on.click={dialogs.open(:net(none))}>
          <Icon name={icons.arrow_right_left}/>"Borrowed net"
        </button>
        <button on.click={dialogs.open(:illness(none))}>
          <Icon name={icons.thermometer}/>"Report illness"
        </button>
        <button class="primary" on.click={dialogs.open(:group(none))}>
          <Icon name={icons.plus}/>"New arrival"
        </button>
      </div>
    </header>
    <main>
      <tabs.Tabs
        id="screens"
        aria-label="Screens"
        items={Screen.all}
        selected={@screen}
        on.select={@screen = value}
      >
        view label(it) { {it.label} }
      </tabs.Tabs>
      <tabs.Panel id="screens">
        match @screen {
          :board => <BoardScreen/>
          :timeline => <TimelineScreen/>
          :logbook => <LogTable/>
        }
      </tabs.Panel>
    </main>
    <GroupSheet/>
    <dialogs.Dialogs/>
    <toasts.ToastList/>
    <tooltips.Tooltips/>
  </div>
}
