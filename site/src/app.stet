// A board that moves sea creatures toward release from quarantine.
import widgets/dialog
import widgets/shortcuts
import widgets/tabs
import widgets/toasts
import widgets/tooltips
import ./dialogs/dialogs
import ./views/board_screen { BoardScreen }
import ./views/group_sheet { GroupSheet }
import ./views/log_table { LogTable }
import ./views/masthead
import ./views/timeline_screen { TimelineScreen }

table Screen | label: Str {
  board      | "Board"
  timeline   | "Timeline"
  logbook    | "Logbook"
}

var screen = Screen.board

view Page() {
  var keys = shortcuts.Listener()

  <div
    class="app"
    on.keydown={if @keys.press(event, masthead.commands) is some(action) { masthead.run(action) }}
  >
    <masthead.Masthead/>
    <main>
      <masthead.Notice/>
      <tabs.Tabs
        id="screens"
        aria-label="Screens"
        items={Screen.all}
        selected={@screen}
        on.select={@screen = value}
      >
        view label(it) { {it.label} }
      </tabs.Tabs>
      <tabs.Panel id="screens">
        match @screen {
          :board => <BoardScreen/>
          :timeline => <TimelineScreen/>
          :logbook => <LogTable/>
        }
      </tabs.Panel>
    </main>
    <GroupSheet/>
    <dialogs.Dialogs/>
    <dialog.ConfirmDialog/>
    <toasts.ToastList/>
    <tooltips.Tooltips/>
  </div>
}
